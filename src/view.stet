// What the screen shows, and what each key does.
import extra/term_ui as ui
import extra/tui { Frame, Key }
import ./app { App }
import ./game { Action, tick_time }
import ./palette { dark_frame, muted, night, white }
import ./reach { Reach }
import ./scene { draw_game }
import ./status { advice, draw_header }

// The game is drawn on a stage of this size, in the middle of the terminal.
const stage_columns = 80
const stage_rows = 24

const key_help = "←→ crawl   ↑ jump   ↓ drop   Space nibble   Enter ride   q quit"

const actions: List<(Key, Action)> = [
  (:left, :step(:left)),
  (:char('a'), :step(:left)),
  (:right, :step(:right)),
  (:char('d'), :step(:right)),
  (:up, :jump),
  (:char('w'), :jump),
  (:down, :drop),
  (:char('s'), :drop),
  (:char(' '), :nibble),
  (:enter, :ride),
]

// This runs again after every key or timer, so the state changes only inside a handler.
pub fn show(edit app: App) {
  for (key, action) in actions {
    if ui.is_pressed(key) { app.act(action) }
  }

  if ui.is_pressed(:char('q')) { ui.quit() }
  if ui.every("tick", tick_time) { app.tick() }
  ui.canvas((edit frame) => draw(edit frame, app))
}

fn draw(edit frame: Frame, app: App) {
  game = app.game
  frame = dark_frame(frame.columns, frame.rows)
  var stage = dark_frame(stage_columns, stage_rows)
  reach = Reach.of(game.new_sweater())
  draw_header(edit stage, game, reach)
  draw_game(edit stage, game, reach, app.camera)
  stage.put(1, stage_rows - 2, advice(game, reach), white.on(night))
  stage.put(1, stage_rows - 1, key_help, muted.on(night))
  frame.put_frame(
    max(frame.columns - stage_columns, 0) / 2,
    max(frame.rows - stage_rows, 0) / 2,
    stage,
  )
}
