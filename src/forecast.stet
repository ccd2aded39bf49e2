// What the preview shows: the baby's sweater to come, and the stitch that's marked with ><.
import ./cloth { Cloth }
import ./game { Game }

// `marked` is counted along the sweater's yarn.
pub data Forecast { sweater: Cloth, marked: Size? }

// Returns the forecast for the real bites, which marks the stitch that the grub could eat now.
pub fn Forecast.of(game: Game) -> Forecast {
  Forecast { sweater: game.new_sweater(), marked: game.marked_stitch() }
}

// Returns the sweater as it would be if the marked stitch were eaten too.
pub fn Forecast.without_marked(self) -> Cloth? {
  place = try @marked
  var sweater = @sweater
  _ = sweater.stitches.remove(place)
  sweater
}
