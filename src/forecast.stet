// What the preview shows: the baby's sweater to come, and the stitch that's marked with ><.
import ./chalk { Chalk }
import ./cloth { Cloth, Spot }
import ./game { Game }

// `marked` is counted along the sweater's yarn.
pub data Forecast { sweater: Cloth, marked: Size? }

// Returns the forecast for the real bites, which marks the stitch that the grub could eat now.
pub fn Forecast.of(game: Game) -> Forecast {
  Forecast { sweater: game.new_sweater(), marked: game.marked_stitch() }
}

// Returns the forecast for a plan, which marks the stitch under the cursor if it could be chalked.
pub fn Forecast.of_plan(game: Game, chalk: Chalk, cursor: Spot) -> Forecast {
  claim result.sweater == chalk.planned_yarn(game).new_sweater(game.rules.new_width)

  yarn = chalk.planned_yarn(game)
  marked = if game.old_sweater().index_at(cursor) is some(index) and chalk.can_mark(index, game) {
    some(yarn.new_index(index))
  } else {
    none
  }

  Forecast { sweater: yarn.new_sweater(game.rules.new_width), marked }
}

// Returns the sweater as it would be if the marked stitch were eaten too.
pub fn Forecast.without_marked(self) -> Cloth? {
  // This is what Game.act claims that a nibble does.
  claim if @marked is some(place) {
    result is some(sweater)
      and sweater.stitches == @sweater.stitches[..place] + @sweater.stitches[place + 1..]
  }

  place = try @marked
  var sweater = @sweater
  _ = sweater.stitches.remove(place)
  sweater
}
