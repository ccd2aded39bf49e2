// What the screen shows, and what each key does.
import extra/term_ui as ui
import extra/tui { Frame, Key }
import ./app { App }
import ./game { Action, Game, tick_time }
import ./palette { dark_frame, grub_green, muted, night, white }
import ./scene { draw_game }

// The game is drawn on a stage of this size, in the middle of the terminal.
const stage_columns = 80
const stage_rows = 24

const key_help = "←→ crawl   ↑ jump   ↓ drop   Space nibble   Enter ride   q quit"

const actions: List<(Key, Action)> = [
  (:left, :step(:left)),
  (:char('a'), :step(:left)),
  (:right, :step(:right)),
  (:char('d'), :step(:right)),
  (:up, :jump),
  (:char('w'), :jump),
  (:down, :drop),
  (:char('s'), :drop),
  (:char(' '), :nibble),
  (:enter, :ride),
]

// This runs again after every key or timer, so the state changes only inside a handler.
pub fn show(edit app: App) {
  for (key, action) in actions {
    if ui.is_pressed(key) { app.act(action) }
  }

  if ui.is_pressed(:char('q')) { ui.quit() }
  if ui.every("tick", tick_time) { app.tick() }
  ui.canvas((edit frame) => draw(edit frame, app))
}

fn draw(edit frame: Frame, app: App) {
  game = app.game
  frame = dark_frame(frame.columns, frame.rows)
  var stage = dark_frame(stage_columns, stage_rows)
  bites_left = game.rules.appetite - game.yarn.bites()
  stage.put(34, 0, "Bites", muted.on(night))
  stage.put(40, 0, "●".repeat(bites_left) + "○".repeat(game.yarn.bites()), grub_green.on(night))
  draw_game(edit stage, game, app.camera)
  stage.put(1, stage_rows - 2, advice(game), white.on(night))
  stage.put(1, stage_rows - 1, key_help, muted.on(night))
  frame.put_frame(
    max(frame.columns - stage_columns, 0) / 2,
    max(frame.rows - stage_rows, 0) / 2,
    stage,
  )
}

fn advice(game: Game) -> Str {
  match game.phase {
    :waiting => "Take your time. The unraveling starts when you move."
    :fleeing(_) => "Keep ahead of the unraveling."
    :holding_on | :swinging(_) => "Hold on!"
    :climbing => "Climb to the collar."
    :won => "You made it."
    :lost(:unraveled) => "The stitch was pulled out from under you."
    :lost(:fell) => "You fell off the sweater."
  }
}
