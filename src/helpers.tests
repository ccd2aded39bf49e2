// Helpers that several modules' tests share.
import ./cloth { Cloth, Spot, unravel_chart }

pub fn cloth_of(chart: [Str]) -> Cloth {
  Cloth {
    stitches: unravel_chart(chart).map(color => some(color)),
    width: chart[0].size,
    starts_at: :collar,
  }
}

// Returns the cloth's rows from the top down, with a space wherever there's no stitch.
pub fn chart_of(cloth: Cloth) -> List<Text> {
  var chart = List<Text>()
  for row in reverse 0..cloth.height() {
    var line = ""
    for column in 0..cloth.width {
      line.push_char(
        if cloth.color_at(Spot { column, row }) is some(color) { color.letter } else { ' ' }
      )
    }

    chart.push(line)
  }

  chart
}
