// Draws a game: the old sweater on the left, the new one on the right, and the yarn between them.
import extra/tui { Frame }
import ./cloth { Cloth, Width }
import ./color { Color }
import ./fabric { Placement, draw_sleeves, draw_stitch }
import ./game { Game }
import ./grub { Grub, Side }
import ./palette { alarm, dye, grub_green, night, white }

// Both hems are on this row of the screen.
const hem_row = 20

// The yarn runs up or down this column, between the sleeves.
const strand_column = 55

// This many stitches ahead of the unraveling are drawn coming loose, as a warning.
const loose_stitches = 3

const old_placement = Placement { left: 5, bottom: hem_row, gauge: :chunky }

fn new_placement(width: Width) -> Placement {
  Placement { left: 68 - width, bottom: hem_row, gauge: :fine }
}

pub fn draw_game(edit frame: Frame, game: Game) {
  draw_old_sweater(edit frame, game)
  draw_preview(edit frame, game)
  draw_strand(edit frame, game)
  draw_grub(edit frame, old_placement, game.grub)
}

fn draw_old_sweater(edit frame: Frame, game: Game) {
  sweater = game.old_sweater()
  draw_sleeves(edit frame, old_placement, sweater, game.yarn.pulled, sweater.stitches.size)
  for index, stitch in sweater.stitches {
    color = stitch else continue
    spot = sweater.spot_of(index)
    if game.phase is not :waiting and index < game.yarn.pulled + loose_stitches {
      style = alarm.on(dye(color).toward(night, 30), bold: true)
      old_placement.put(edit frame, spot, ["≈≈≈", "≈≈≈"], style)
    } else {
      draw_stitch(edit frame, old_placement, spot, color)
    }
  }
}

// Draws all of the new sweater. Silk that isn't knitted yet is faint.
fn draw_preview(edit frame: Frame, game: Game) {
  sweater = game.new_sweater()
  placement = new_placement(sweater.width)
  knitted = game.yarn.knitted()
  draw_sleeves(edit frame, placement, sweater, 0, knitted)
  for index, stitch in sweater.stitches {
    color = stitch else continue
    spot = sweater.spot_of(index)
    if index < knitted or color.is_woolly {
      draw_stitch(edit frame, placement, spot, color)
    } else {
      placement.put(edit frame, spot, [" ·"], dye(color).on(dye(color).toward(night, 55)))
    }
  }
}

// Draws the yarn on its way from the next stitch to be pulled to the row that's being knitted.
fn draw_strand(edit frame: Frame, game: Game) {
  if game.yarn.is_unraveled() { return }
  (from_column, from_top) = old_placement.corner(game.old_sweater().spot_of(game.yarn.pulled))
  sweater = game.new_sweater()
  placement = new_placement(sweater.width)
  to_row = hem_row - game.yarn.knitted() / sweater.width
  cells = strand_cells((from_column + 1, from_top - 1), (placement.left - 1, to_row))

  // The colors that were pulled last are strung along it, so it seems to flow.
  colors = sweater.stitches[..max(game.yarn.knitted(), 1)].filter_map(stitch => stitch)
  for distance, (column, row, mark) in cells {
    color: Color = colors[max(colors.size - 1 - distance / 3, 0)]
    frame.put(column, row, mark, dye(color).toward(white, 25).on(night))
  }
}

// Returns the column, row and mark of each cell of a strand, in order.
fn strand_cells(from: (Int, Int), to: (Int, Int)) -> List<(Int, Int, Str)> {
  var cells: List<(Int, Int, Str)> = [(from.0, from.1, "╭")]
  for column in from.0 + 1..strand_column { cells.push((column, from.1, "~")) }
  down = (to.1 - from.1).sign()
  (first_bend, last_bend) = if down > 0 {
    ("╮", "╰")
  } else if down < 0 {
    ("╯", "╭")
  } else {
    ("~", "~")
  }

  cells.push((strand_column, from.1, first_bend))
  for rows in 1..(to.1 - from.1).abs() { cells.push((strand_column, from.1 + rows * down, "│")) }
  cells.push((strand_column, to.1, last_bend))
  for column in strand_column + 1..=to.0 { cells.push((column, to.1, "~")) }
  cells
}

table grub_body(facing: Side) -> Str {
  :left  => ":))"
  :right => "((:"
}

// The grub takes half of a stitch's height, so the color that it would eat shows beside it.
fn draw_grub(edit frame: Frame, placement: Placement, grub: Grub) {
  (column, top) = placement.corner(grub.spot)
  is_high = not grub.is_standing() and grub.motion is not :falling(1) and top > 0
  row = if is_high { top } else { top + 1 }
  frame.put(column, row, grub_body(grub.facing), night.on(grub_green, bold: true))
}
