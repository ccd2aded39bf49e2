import ./cloth { unravel_chart }
import ./helpers { chart_of, knit_by_hand }

fn sample() -> Yarn { Yarn.new(unravel_chart(["CCCC", "nGtp", "wmRn"])) }

test "the new sweater has the old stitches at its own width" {
  expect chart_of(sample().new_sweater(3)) == ["Rmw", "npt", "CnG", "CCC"]
}

test "a bite leaves a hole in the old sweater, and shifts the later colors in the new one" {
  var yarn = sample()
  yarn.bite(4)
  expect chart_of(yarn.old_sweater(4)) == ["CCCC", " Gtp", "wmRn"]
  expect chart_of(yarn.new_sweater(3)) == ["mw ", "Rnp", "CGt", "CCC"]
  expect yarn.bites() == 1 and not yarn.has(4)
}

test "a pulled stitch leaves the old sweater, and is knitted unless it was eaten" {
  var yarn = sample()
  yarn.bite(4)
  for _ in 0..6 { yarn.pull() }
  expect chart_of(yarn.old_sweater(4)) == ["    ", "  tp", "wmRn"]
  expect yarn.knitted() == 5 and not yarn.has(5) and yarn.has(6)
}

type SmallWidth = Int where 1 <= it <= 5

test "the new sweater is what a knitter would make of the leftovers" (
  meal: List<(Color, Bool)>,
  width: SmallWidth,
) {
  var yarn = Yarn.new(meal.map(((color, _)) => color)), leftovers = List<Color>()
  for index, (color, is_eaten) in meal {
    if is_eaten { yarn.bite(index) } else { leftovers.push(color) }
  }

  expect chart_of(yarn.new_sweater(width)) == knit_by_hand(leftovers, width)
}
