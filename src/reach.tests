import random
import ./bot
import ./color { Color }
import ./grub { Grub }
import ./helpers { cloth_of }

test "a leap spans two rows and two columns, and no more" {
  expect Reach.of(cloth_of(["nCnn", "nnnn", "nnnC"])).is_climbable()
  expect Reach.of(cloth_of(["Cnnn", "nnnn", "nnnC"])).rows_climbed == 1
  expect Reach.of(cloth_of(["nnnC", "nnnn", "nnnn", "nnnC"])).rows_climbed == 1
}

test "the way up may lead down first" {
  chart = ["Cnnnnnn", "nnnnnnn", "Cnnnnnn", "nnnnnnC", "nnCnnnn", "nnnnCnC"]
  expect Reach.of(cloth_of(chart)).is_climbable()
}

test "a grub that lands on silk can only save itself on wool within two columns" {
  expect Reach.of(cloth_of(["CCCC", "nCnn"])).is_climbable()
  reach = Reach.of(cloth_of(["CCCC", "Cnnn"]))
  expect reach.footholds.is_empty() and not reach.is_climbable()
}

// Tries every move, with `pace` ticks after each, and returns all the stitches that the real grub
// stands on. At a pace of 0, any number of moves can come at any tick.
fn explore(sweater: Cloth, pace: Size) -> Set<Spot> {
  start = Grub.above(landing(sweater), sweater)
  var seen = Set.of([start]), unexplored: List<Grub> = [start], footholds = Set<Spot>()
  while unexplored.pop() is some(grub) {
    if grub.is_standing() { footholds.add(grub.underfoot()) }
    for move in 0..5 {
      var next = grub
      match move {
        0 => next.step(:left, sweater)
        1 => next.step(:right, sweater)
        2 => next.jump(sweater)
        3 => next.drop(sweater)
        else => if pace == 0 { next.tick(sweater) }
      }

      for _ in 0..pace { next.tick(sweater) }

      if not next.has_fallen_off() and not seen.has(next) {
        seen.add(next)
        unexplored.push(next)
      }
    }
  }

  footholds
}

test "the footholds are exactly those that the grub can get to" {
  sweater = random_sweater(each(0..300), is_landing_woolly: each(true, false))
  expect Reach.of(sweater).footholds == explore(sweater, 0)
}

// Every real sweater has a woolly hem to land on.
test "at any human pace, the grub can get to all the footholds and no other wool" {
  sweater = random_sweater(each(0..100), is_landing_woolly: true)
  expect Reach.of(sweater).footholds == explore(sweater, each(1..=bot.slowest_pace))
}

fn random_sweater(seed: Int, is_landing_woolly: Bool) -> Cloth {
  var rng = random.new(seed)
  stitches = List.filled_by(rng.between(1, 140), index => {
    is_woolly = if index == 0 { is_landing_woolly } else { rng.chance(0.25) }
    some(if is_woolly { Color.gold } else { Color.navy })
  })

  Cloth { stitches, width: rng.between(1, 10), starts_at: :hem }
}
