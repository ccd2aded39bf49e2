// Works out how far a sweater can be climbed, so that the preview can show it.
import ./cloth { Cloth, Spot }
import ./game { landing }
import ./grub { jump_height, moves_in_air }

// `footholds` are the woolly stitches that the grub can get to after it lands.
pub data Reach { footholds: Set<Spot>, rows_climbed: Int, rows: Size }

pub fn Reach.of(sweater: Cloth) -> Reach {
  var footholds = Set<Spot>()
  var unexplored = List<Spot>(), rows_climbed = 0

  // Even if it lands on silk, the grub has its moves in the air.
  for columns in 0..=moves_in_air {
    to = landing(sweater).moved(-columns, 0)
    if sweater.is_woolly_at(to) {
      footholds.add(to)
      unexplored.push(to)
    }
  }

  while unexplored.pop() is some(from) {
    rows_climbed = max(rows_climbed, from.row + 1)

    // Nothing blocks a jump, and the grub can drop through any wool that's in the way of a fall.
    for row in 0..=from.row + jump_height {
      for column in from.column - moves_in_air..=from.column + moves_in_air {
        to = Spot { column, row }
        if sweater.is_woolly_at(to) and not footholds.has(to) {
          footholds.add(to)
          unexplored.push(to)
        }
      }
    }
  }

  Reach { footholds, rows_climbed, rows: sweater.height() }
}

pub fn Reach.is_climbable(self) -> Bool { @rows_climbed == @rows }
