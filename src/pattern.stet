// The hand-me-downs, in the order that they're played.
import ./cloth { Width, unravel_chart }
import ./game { Game, Rules }

// Every chart has this size, which is what fits on the screen beside the baby's sweater.
pub const chart_width = 15
pub const chart_height = 9

pub table Pattern | title: Str          | new_width: Width {
  stripes         | "Grandpa's Stripes" | 8
}

pub fn Pattern.new_game(self) -> Game {
  rules = Rules { old_width: chart_width, new_width: @new_width, appetite: 3, ticks_per_stitch: 12 }
  Game.new(unravel_chart(@chart()), rules)
}

// The letters are those of Color, so the capitals are woolly.
pub fn Pattern.chart(self) -> [Str; chart_height] {
  match self {
    :stripes => [
      "CCCCCCCCCCCCCCC",
      "GnnnnnGnGnnnnnG",
      "ttRRRtttttRRRtt",
      "nnnnnnnnnnnnnnn",
      "GGttttGGGttttGG",
      "nnnnnnnnnnnnnnn",
      "ttRRRtttttRRRtt",
      "nnnnnnnnnnnnnnn",
      "CCCCCCCCCCCCCCC",
    ]
  }
}

test "every chart is a rectangle" {
  expect each(Pattern.all).chart().all(line => line.size == chart_width)
}
