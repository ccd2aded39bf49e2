// Draws the baby's sweater as it will be, with what the grub could climb and what a bite would
// move.
import extra/tui { Frame }
import ./cloth { Cloth, Spot }
import ./fabric { Placement, draw_sleeves, draw_stitch }
import ./game { Game }
import ./palette { dye, mark_blue, night }
import ./reach { Reach }

pub fn draw_preview(edit frame: Frame, placement: Placement, game: Game, reach: Reach) {
  sweater = game.new_sweater()
  knitted = game.yarn.knitted()
  bite = game.marked_stitch()
  draw_sleeves(edit frame, placement, sweater)
  for index, stitch in sweater.stitches {
    color = stitch else continue
    spot = sweater.spot_of(index)
    hue = dye(color)
    if index == bite {
      placement.put(edit frame, spot, ["><"], night.on(mark_blue, bold: true))
    } else if color.is_woolly {
      is_in_reach = reach.footholds.has(spot)

      // Dull wool keeps its pale ink. In 16 colors, a darker one would merge with its background.
      (fill, darkness) = if is_in_reach { ("▓▓", 30) } else { ("░░", 68) }
      placement.put(edit frame, spot, [fill], hue.on(hue.toward(night, darkness)))
      if bite is some(eaten) and eaten < index {
        arrow = slide_arrow(spot, sweater.spot_of(index - 1))
        backing = if is_in_reach { hue.toward(night, 8) } else { hue.toward(night, 53) }
        placement.put(edit frame, spot, [arrow], night.on(backing))
      }
    } else if index < knitted {
      draw_stitch(edit frame, placement, spot, color)
    } else {
      placement.put(edit frame, spot, [" ·"], hue.on(hue.toward(night, 55)))
    }
  }
}

// A stitch only ever slides along its row, or around the bend to the row below.
fn slide_arrow(from: Spot, to: Spot) -> Str {
  if to.row < from.row { "↓" } else if to.column < from.column { "←" } else { "→" }
}
