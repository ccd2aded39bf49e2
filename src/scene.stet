// Draws a game: the old sweater on the left, the new one on the right, and the yarn between them.
import colors { ColorSupport }
import extra/tui { Frame }
import ./app { App }
import ./camera { Camera }
import ./chalk { Chalk }
import ./cloth { Cloth, Spot, Width }
import ./color { Color }
import ./fabric { Gauge, Placement, draw_sleeves, draw_stitch }
import ./forecast { Forecast }
import ./game { Game, landing, swing_ticks }
import ./grub { Grub, Side }
import ./palette {
  chalk_violet, cursor_blue, dark_frame, dye, grub_green, muted, night, stitch_style, white,
}
import ./preview { draw_preview }
import ./reach { Reach }

// Both hems are on this row of the screen.
const hem_row = 20

// The yarn runs up or down this column, between the sleeves.
const strand_column = 55

// This many stitches ahead of the unraveling are drawn coming loose, as a warning.
const loose_stitches = 3

const old_placement = Placement { left: 5, bottom: hem_row, gauge: :chunky }

// The baby's sweater is centered on this column, halfway between the strand and the right edge
// of the stage, which is 80 columns wide.
pub const preview_center = 68

fn new_placement(width: Width) -> Placement {
  Placement { left: preview_center - width * Gauge.fine.columns / 2, bottom: hem_row, gauge: :fine }
}

pub fn draw_game(
  edit frame: Frame,
  app: App,
  forecast: Forecast,
  reach: Reach,
  support: ColorSupport,
) {
  game = app.game
  placement = new_placement(game.rules.new_width)
  draw_preview(edit frame, placement, forecast, game.yarn.knitted(), reach, support)

  // A loss is always in the flight, since every baby's sweater has a solid hem to catch the grub.
  match game.phase {
    :waiting | :fleeing(_) | :holding_on | :lost(_) => draw_flight(edit frame, app, support)
    :swinging(ticks) => draw_swing(edit frame, game, ticks)
    :climbing | :won => draw_climb(edit frame, game, app.camera, support)
  }
}

fn draw_flight(edit frame: Frame, app: App, support: ColorSupport) {
  game = app.game
  draw_old_sweater(edit frame, game, support)
  draw_strand(edit frame, game)
  draw_loose_end(edit frame, game)
  draw_chalk(edit frame, app.chalk(), game)
  if app.plan is some(plan) { draw_cursor(edit frame, plan.cursor, app.chalk(), game) }
  if not game.grub.has_fallen_off() { draw_grub(edit frame, old_placement, game.grub) }
}

// A mark takes one cell, so that its stitch still shows as wool or silk, and keeps clear of the
// grub.
fn draw_chalk(edit frame: Frame, chalk: Chalk, game: Game) {
  sweater = game.old_sweater()
  for index in chalk.counted_marks(game) {
    spot = sweater.spot_of(index)
    (column, top) = old_placement.corner(spot)
    row = if spot == game.grub.spot and is_drawn_high(game.grub) { top + 1 } else { top }
    frame.put(column + 1, row, "X", night.on(chalk_violet, bold: true))
  }
}

// The cursor takes only a stitch's corners, so that its texture still shows.
fn draw_cursor(edit frame: Frame, spot: Spot, chalk: Chalk, game: Game) {
  // With the grub and a mark there too, the corner at the right is all that's left of the stitch.
  is_crowded = spot == game.grub.spot
    and game.old_sweater().index_at(spot) is some(index)
    and chalk.counts(index, game)
  (column, top) = old_placement.corner(spot)
  for (across, below, corner) in [(0, 0, "┏"), (2, 0, "┓"), (0, 1, "┗"), (2, 1, "┛")] {
    if is_crowded and across > 0 { continue }
    frame.put(column + across, top + below, corner, white.on(cursor_blue, bold: true))
  }
}

// Hangs a tail from the last stitch, which is where the ride starts.
fn draw_loose_end(edit frame: Frame, game: Game) {
  if game.yarn.is_unraveled() { return }
  sweater = game.old_sweater()
  (column, _) = old_placement.corner(sweater.spot_of(sweater.stitches.size - 1))
  frame.put(column + 1, hem_row + 1, "╰~~", dye(:cream).on(night))
  frame.put(column + 5, hem_row + 1, "loose end", muted.on(night))
}

// The yarn's end hangs from the new collar, and the grub swings across on it.
fn draw_swing(edit frame: Frame, game: Game, ticks: Size) {
  sweater = game.new_sweater()
  placement = new_placement(sweater.width)
  (from_column, from_top) = old_placement.corner(game.grub.spot)
  (to_column, to_row) = placement.corner(landing(sweater).moved(0, 1))
  ticks_left = swing_ticks - ticks

  // It's yanked up in an arc, whose top is this many rows above a straight line.
  arc_height = 9
  lift = 4 * arc_height * ticks * ticks_left / (swing_ticks * swing_ticks)
  column = from_column + (to_column - 1 - from_column) * ticks / swing_ticks
  row = from_top + 1 + (to_row - from_top - 1) * ticks / swing_ticks - lift

  collar = placement.corner(sweater.spot_of(sweater.stitches.size - 1))
  draw_taut_yarn(edit frame, (column + 2, row), collar)
  frame.put(column, row, grub_body(:chunky, :right), grub_style)
}

// Draws a straight line between two cells, without its ends.
fn draw_taut_yarn(edit frame: Frame, from: (Int, Int), to: (Int, Int)) {
  (columns, rows) = (to.0 - from.0, to.1 - from.1)
  steps = max(columns.abs(), rows.abs())
  mark = if columns.abs() > rows.abs() { "~" } else { "(" }
  for step in 1..steps {
    frame.put(
      from.0 + columns * step / steps,
      from.1 + rows * step / steps,
      mark,
      dye(:cream).on(night),
    )
  }
}

// A close-up of the new sweater takes the old one's place, and the preview becomes a map.
fn draw_climb(edit frame: Frame, game: Game, camera: Camera, support: ColorSupport) {
  sweater = game.new_sweater()
  left = (strand_column - sweater.width * Gauge.chunky.columns) / 2
  placement = Placement { left, bottom: hem_row - 1 + camera.scroll, gauge: :chunky }

  // It has a frame of its own, which cuts off the rows that are out of sight.
  var close_up = dark_frame(strand_column, hem_row)
  draw_sleeves(edit close_up, placement, sweater, support)
  for index, stitch in sweater.stitches {
    if stitch is some(color) {
      draw_stitch(edit close_up, placement, sweater.spot_of(index), color, support)
    }
  }

  draw_grub(edit close_up, placement, game.grub)
  frame.put_frame(0, 1, close_up)
  draw_grub(edit frame, new_placement(sweater.width), game.grub)
}

fn draw_old_sweater(edit frame: Frame, game: Game, support: ColorSupport) {
  sweater = game.old_sweater()
  draw_sleeves(edit frame, old_placement, sweater, support)
  for index, stitch in sweater.stitches {
    color = stitch else continue
    spot = sweater.spot_of(index)
    if game.phase is not :waiting and index < game.yarn.pulled + loose_stitches {
      style = stitch_style(color, :loose, support)
      old_placement.put(
        edit frame,
        spot,
        ["≈≈≈", if color.is_woolly { "≈▒≈" } else { " ≈ " }],
        style,
      )
    } else {
      draw_stitch(edit frame, old_placement, spot, color, support)
    }
  }
}

// Draws the yarn on its way from the next stitch to be pulled to the row that's being knitted.
fn draw_strand(edit frame: Frame, game: Game) {
  if game.yarn.is_unraveled() { return }
  (from_column, from_top) = old_placement.corner(game.old_sweater().spot_of(game.yarn.pulled))
  sweater = game.new_sweater()
  placement = new_placement(sweater.width)
  to_row = hem_row - game.yarn.knitted() / sweater.width
  cells = strand_cells((from_column + 1, from_top - 1), (placement.left - 1, to_row))

  // The colors that were pulled last are strung along it, so it seems to flow.
  colors = sweater.stitches[..max(game.yarn.knitted(), 1)].filter_map(stitch => stitch)
  for distance, (column, row, mark) in cells {
    color: Color = colors[max(colors.size - 1 - distance / 3, 0)]
    frame.put(column, row, mark, dye(color).toward(white, 25).on(night))
  }
}

// Returns the column, row and mark of each cell of a strand, in order.
fn strand_cells(from: (Int, Int), to: (Int, Int)) -> List<(Int, Int, Str)> {
  var cells: List<(Int, Int, Str)> = [(from.0, from.1, "╭")]
  for column in from.0 + 1..strand_column { cells.push((column, from.1, "~")) }
  down = (to.1 - from.1).sign()
  (first_bend, last_bend) = if down > 0 {
    ("╮", "╰")
  } else if down < 0 {
    ("╯", "╭")
  } else {
    ("~", "~")
  }

  cells.push((strand_column, from.1, first_bend))
  for rows in 1..(to.1 - from.1).abs() { cells.push((strand_column, from.1 + rows * down, "│")) }
  cells.push((strand_column, to.1, last_bend))
  for column in strand_column + 1..=to.0 { cells.push((column, to.1, "~")) }
  cells
}

table grub_body(gauge: Gauge, facing: Side) -> Str {
  :chunky | :left  => ":))"
  :chunky | :right => "((:"
  :fine   | :left  => ":)"
  :fine   | :right => "(:"
}

const grub_style = night.on(grub_green, bold: true)

// The grub takes half of a chunky stitch's height, so the color that it would eat shows beside it.
fn draw_grub(edit frame: Frame, placement: Placement, grub: Grub) {
  (column, top) = placement.corner(grub.spot)
  row = if is_drawn_high(grub) { top } else { top + placement.gauge.rows - 1 }

  // A jump above a collar is drawn short, since the heading is in the way.
  frame.put(column, max(row, 1), grub_body(placement.gauge, grub.facing), grub_style)
}

fn is_drawn_high(grub: Grub) -> Bool { not grub.is_standing() and grub.motion is not :falling(1) }
