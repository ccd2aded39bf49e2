// Works out how far a sweater can be climbed, so that the preview can show it.
import ./cloth { Cloth, Spot }
import ./game { Game, landing }
import ./grub { Grub, jump_height, moves_in_air }

// `footholds` are the woolly stitches that the grub can get to after it lands.
pub data Reach { footholds: Set<Spot>, rows_climbed: Int, rows: Size }

pub fn Reach.of(sweater: Cloth) -> Reach {
  claim has_every_foothold(result.footholds, sweater) and result.rows == sweater.height()
  claim every spot in result.footholds {
    sweater.is_woolly_at(spot) and spot.row < result.rows_climbed
  }

  claim result.rows_climbed <= result.rows

  // Even if it lands on silk, the grub has its moves in the air.
  var unexplored = wool_at_or_below(landing(sweater), sweater)
  var footholds = Set.of(unexplored), rows_climbed = 0
  while unexplored.pop() is some(from) {
    invariant has_landing(footholds, sweater) and rows_climbed <= sweater.height()
    invariant every spot in unexplored { footholds.has(spot) }
    invariant every spot in footholds { sweater.is_woolly_at(spot) }
    invariant every spot in footholds {
      unexplored.has(spot) or (spot.row < rows_climbed and has_every_leap(footholds, spot, sweater))
    }

    rows_climbed = max(rows_climbed, from.row + 1)

    // Nothing blocks a jump, and the grub can drop through any wool that's in the way of a fall.
    found =
      wool_at_or_below(from.moved(0, jump_height), sweater).filter(to => not footholds.has(to))
    footholds.extend(found)
    unexplored.extend(found)
  }

  Reach { footholds, rows_climbed, rows: sweater.height() }
}

// Returns the wool that a grub could steer to as it falls from just above this spot.
fn wool_at_or_below(top: Spot, sweater: Cloth) -> List<Spot> {
  claim every spot: Spot {
    result.has(spot) == (sweater.is_woolly_at(spot) and is_at_or_below(top, spot))
  }

  var wool = List<Spot>()
  for row in 0..top.row + 1 {
    for column in top.column - moves_in_air..top.column + moves_in_air + 1 {
      invariant every spot: Spot {
        wool.has(spot)
          == (sweater.is_woolly_at(spot)
            and is_at_or_below(top, spot)
            and (spot.row, spot.column) < (row, column))
      }

      if sweater.is_woolly_at(Spot { column, row }) { wool.push(Spot { column, row }) }
    }
  }

  wool
}

spec fn is_at_or_below(top: Spot, spot: Spot) -> Bool {
  spot.row <= top.row and (spot.column - top.column).abs() <= 2
}

pub fn Reach.is_climbable(self) -> Bool { @rows_climbed == @rows }

// When the preview says that the grub is stuck, it is. It never stands on wool that's shown as out
// of reach, and it can't win.
pub proof fn a_win_needs_an_open_way(game: Game) {
  require game.phase is :climbing | :won
  claim if Reach.of(game.new_sweater()) returns reach and game.grub.motion is :standing {
    reach.footholds.has(game.grub.underfoot())
  }

  claim if Reach.of(game.new_sweater()) returns reach and game.phase is :won {
    reach.is_climbable()
  }
}

spec fn is_leap(from: Spot, to: Spot) -> Bool {
  to.row <= from.row + 2 and (to.column - from.column).abs() <= 2
}

spec fn has_every_leap(footholds: Set<Spot>, from: Spot, sweater: Cloth) -> Bool {
  every to: Spot {
    if sweater.is_woolly_at(to) and is_leap(from, to) { footholds.has(to) }
  }
}

spec fn has_landing(footholds: Set<Spot>, sweater: Cloth) -> Bool {
  every to: Spot {
    if sweater.is_woolly_at(to) and to.row == 0 and to.column >= sweater.width - 3 {
      footholds.has(to)
    }
  }
}

// They include the wool where the ride ends, and no leap leads from them to any other wool.
pub spec fn has_every_foothold(footholds: Set<Spot>, sweater: Cloth) -> Bool {
  has_landing(footholds, sweater)
    and every from in footholds { has_every_leap(footholds, from, sweater) }
}

// They include all the wool that the grub could land on next.
pub spec fn is_confined(grub: Grub, footholds: Set<Spot>, sweater: Cloth) -> Bool {
  every to: Spot {
    if sweater.is_woolly_at(to)
        and to.row < grub.peak()
        and (to.column - grub.spot.column).abs() <= grub.moves_left {
      footholds.has(to)
    }
  }
}
