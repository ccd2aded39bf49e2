// Draws the baby's sweater as it will be, with what the grub could climb and what a bite would
// move.
import colors { ColorSupport }
import extra/tui { Frame }
import ./cloth { Cloth, Spot }
import ./fabric { Placement, draw_sleeves, draw_stitch }
import ./forecast { Forecast }
import ./palette { Look, mark_blue, night, stitch_style }
import ./reach { Reach }

pub fn draw_preview(
  edit frame: Frame,
  placement: Placement,
  forecast: Forecast,
  knitted: Size,
  reach: Reach,
  support: ColorSupport,
) {
  sweater = forecast.sweater
  bite = forecast.marked
  draw_sleeves(edit frame, placement, sweater, support)
  for index, stitch in sweater.stitches {
    color = stitch else continue
    spot = sweater.spot_of(index)
    if index == bite {
      placement.put(edit frame, spot, ["><"], night.on(mark_blue, bold: true))
    } else if color.is_woolly {
      is_in_reach = reach.footholds.has(spot)
      (fill, look) = if is_in_reach { ("▓▓", Look.bright) } else { ("░░", Look.dull) }
      placement.put(edit frame, spot, [fill], stitch_style(color, look, support))

      // Wool that slides onto wool changes no footing, so it has no arrow.
      is_sliding = bite is some(eaten) and eaten < index
      if is_sliding and not sweater.is_woolly_at(sweater.spot_of(index - 1)) {
        arrow = slide_arrow(spot, sweater.spot_of(index - 1))
        style = stitch_style(color, if is_in_reach { :bright_arrow } else { :dull_arrow }, support)
        placement.put(edit frame, spot, [arrow], style)
      }
    } else if index < knitted {
      draw_stitch(edit frame, placement, spot, color, support)
    } else {
      placement.put(edit frame, spot, [" ·"], stitch_style(color, :unknitted, support))
    }
  }
}

// A stitch only ever slides along its row, or around the bend to the row below.
fn slide_arrow(from: Spot, to: Spot) -> Str {
  if to.row < from.row { "↓" } else if to.column < from.column { "←" } else { "→" }
}
