// What the screen shows, and what each key does.
import extra/term_ui as ui
import extra/tui { Frame }
import ./cloth { Cloth, Width, unravel_chart }
import ./fabric { Placement, draw_cloth, draw_sleeves }
import ./palette { muted, night, white }
import ./pattern { Pattern, chart_width }
import ./yarn { Yarn }

// The game is drawn on a stage of this size, in the middle of the terminal.
const stage_columns = 80
const stage_rows = 24

const old_placement = Placement { left: 5, bottom: 20, gauge: :chunky }

fn new_placement(width: Width) -> Placement {
  Placement { left: 67 - width, bottom: 20, gauge: :fine }
}

// This runs again after every key or timer, so the state changes only inside a handler.
pub fn show(edit pattern: Pattern) {
  if ui.is_pressed(:char('q')) { ui.quit() }
  ui.canvas((edit frame) => draw(edit frame, pattern))
}

fn draw(edit frame: Frame, pattern: Pattern) {
  darken(edit frame)
  var stage = Frame.new((stage_columns, stage_rows))
  darken(edit stage)
  stage.put(1, 0, pattern.title, white.on(night, bold: true))
  yarn = Yarn.new(unravel_chart(pattern.chart()))
  draw_sweater(edit stage, old_placement, yarn.old_sweater(chart_width))
  draw_sweater(edit stage, new_placement(pattern.new_width), yarn.new_sweater(pattern.new_width))
  stage.put(1, stage_rows - 1, "q quit", muted.on(night))
  frame.put_frame(
    max(frame.columns - stage_columns, 0) / 2,
    max(frame.rows - stage_rows, 0) / 2,
    stage,
  )
}

fn draw_sweater(edit stage: Frame, placement: Placement, sweater: Cloth) {
  draw_sleeves(edit stage, placement, sweater)
  draw_cloth(edit stage, placement, sweater)
}

// The colors of the yarn need a dark background, whatever the terminal's is.
fn darken(edit frame: Frame) {
  blank = " ".repeat(frame.columns)
  for row in 0..frame.rows { frame.put(0, row, blank, muted.on(night)) }
}
