// Helpers that several modules' tests share.
import ./cloth { Cloth, Spot, Width, unravel_chart }
import ./color { Color }

pub fn cloth_of(chart: [Str]) -> Cloth {
  Cloth {
    stitches: unravel_chart(chart).map(color => some(color)),
    width: chart[0].size,
    starts_at: :collar,
  }
}

// Returns the cloth's rows from the top down, with a space wherever there's no stitch.
pub fn chart_of(cloth: Cloth) -> List<Text> {
  var chart = List<Text>()
  for row in reverse 0..cloth.height() {
    var line = ""
    for column in 0..cloth.width {
      line.push_char(
        if cloth.color_at(Spot { column, row }) is some(color) { color.letter } else { ' ' }
      )
    }

    chart.push(line)
  }

  chart
}

// Knits by hand: fills a row, and turns around for the next.
pub fn knit_by_hand(colors: [Color], width: Width) -> List<Text> {
  var chart = List<Text>(), is_leftward = true
  for row in colors.chunks(width) {
    var line = ""
    for color in row {
      line.insert(if is_leftward { 0 } else { line.size }, "{color.letter}")
    }

    chart.insert(0, if is_leftward { line.pad_start(width) } else { line.pad_end(width) })
    is_leftward = not is_leftward
  }

  chart
}
