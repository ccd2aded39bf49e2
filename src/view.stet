// What the screen shows, and what each key does.
import colors { ColorSupport }
import extra/term_ui as ui
import extra/tui { Frame, Key }
import ./app { App }
import ./beat { is_tick_due }
import ./cards { draw_loss, draw_quit_question, draw_rules, draw_win, quit_question }
import ./game { Action, tick_time }
import ./palette { dark_frame }
import ./reach { Reach }
import ./scene { draw_game }
import ./status { draw_footer, draw_header }

// The game is drawn on a stage of this size, in the middle of the terminal.
const stage_columns = 80
const stage_rows = 24

const wingbeat = 300ms

const actions: List<(Key, Action)> = [
  (:left, :step(:left)),
  (:char('a'), :step(:left)),
  (:right, :step(:right)),
  (:char('d'), :step(:right)),
  (:up, :jump),
  (:char('w'), :jump),
  (:down, :drop),
  (:char('s'), :drop),
  (:char(' '), :nibble),
]

// This runs again after every key or timer, so the state changes only inside a handler.
pub fn show(edit app: App, support: ColorSupport) {
  ui.with_size((columns, rows) => {
    if columns < stage_columns or rows < stage_rows { return show_too_small(edit app) }
    if app.is_asking_to_quit { handle_answer(edit app) } else { handle_keys(edit app) }
    if app.is_mid_attempt() and is_tick_due(app.is_running()) { app.tick() }
    if app.game.phase is :won and ui.every("moth", tick_time) { app.tick() }
    are_wings_up = ui.elapsed().ms() / wingbeat.ms() % 2 == 0
    ui.canvas((edit frame) => draw(edit frame, app, are_wings_up, support))
  })
}

// No time passes here, since the player can't see the game.
fn show_too_small(edit app: App) {
  if app.is_asking_to_quit {
    ui.text(quit_question)
    handle_answer(edit app)
  } else {
    ui.text(
      "Please make the terminal at least {stage_columns} by {stage_rows}, or press q to quit."
    )
    if is_pressed(:char('q')) { quit_or_ask(edit app) }
  }
}

// A capital counts as its small letter, so that Caps Lock does no harm.
fn is_pressed(key: Key) -> Bool {
  ui.is_pressed(key) or (key is :char(letter) and ui.is_pressed(:char(letter.upper_ascii())))
}

// Esc and [ or O begin a terminal's codes. If no code follows, they arrive as Alt and that key,
// which has no use of its own here.
fn is_escape_pressed() -> Bool {
  ui.is_pressed(:escape)
    or ui.is_pressed(:char('['), mods: :alt)
    or ui.is_pressed(:char('O'), mods: :alt)
}

fn handle_keys(edit app: App) {
  // Only the first handler that asks for a key gets it, so the plan's keys come first.
  if app.is_planning() { handle_plan_keys(edit app) }
  for (key, action) in actions {
    if is_pressed(key) { app.act(action) }
  }

  if is_pressed(:char('u')) { app.take_back() }
  if is_pressed(:char('c')) { app.toggle_plan() }
  if is_pressed(:enter) { app.go_on() }
  if is_pressed(:char('r')) { app.restart() }
  if is_pressed(:char('p')) or is_pressed(:char('?')) or is_escape_pressed() {
    if app.is_paused { app.resume() } else { app.pause() }
  }

  if is_pressed(:char('n')) { app.change_sweater(1) }
  if is_pressed(:char('b')) { app.change_sweater(-1) }
  if is_pressed(:char('q')) {
    if app.is_paused { quit_or_ask(edit app) } else { app.pause() }
  }
}

fn quit_or_ask(edit app: App) {
  if app.has_something_to_lose() { app.ask_to_quit() } else { ui.quit() }
}

// q is no answer, since it may still be held.
fn handle_answer(edit app: App) {
  if is_pressed(:char('y')) { ui.quit() }
  if is_pressed(:char('n')) or is_pressed(:enter) or is_escape_pressed() { app.stay() }
}

// The keys that move the grub move the cursor instead, and the one that nibbles chalks.
fn handle_plan_keys(edit app: App) {
  for (key, action) in actions {
    if not is_pressed(key) { continue }
    match action {
      :step(side) => app.move_cursor(side.step, 0)
      :jump => app.move_cursor(0, 1)
      :drop => app.move_cursor(0, -1)
      :nibble => app.toggle_mark()
      :ride => {}
    }
  }

  // Some terminals send Ctrl-H for Backspace.
  if is_pressed(:backspace) or ui.is_pressed(:char('h'), mods: :ctrl) { app.wipe_chalk() }
  if is_pressed(:char('h')) { app.ask_for_hint() }
  if is_escape_pressed() { app.toggle_plan() }
}

fn draw(edit frame: Frame, app: App, are_wings_up: Bool, support: ColorSupport) {
  var stage = dark_frame(stage_columns, stage_rows)
  forecast = app.forecast()
  reach = Reach.of(forecast.sweater)
  draw_header(edit stage, app, reach)
  draw_game(edit stage, app, forecast, reach, support)
  draw_footer(edit stage, app, forecast, reach)
  match app.game.phase {
    _ if app.is_asking_to_quit => draw_quit_question(edit stage)
    _ if app.is_paused => draw_rules(edit stage, support)
    :won => draw_win(edit stage, app, are_wings_up)
    :lost(loss) => draw_loss(edit stage, loss, app.game.grub)
    else => {}
  }

  frame = dark_frame(frame.columns, frame.rows)
  frame.put_frame(
    max(frame.columns - stage_columns, 0) / 2,
    max(frame.rows - stage_rows, 0) / 2,
    stage,
  )
}
