// What the screen shows, and what each key does.
import colors { ColorSupport }
import extra/term_ui as ui
import extra/tui { Frame, Key }
import ./app { App }
import ./beat { is_tick_due }
import ./cards { draw_loss, draw_quit_question, draw_rules, draw_win, quit_question }
import ./game { Action, tick_time }
import ./palette { dark_frame }
import ./reach { Reach }
import ./scene { draw_game }
import ./status { draw_footer, draw_header }

// The game is drawn on a stage of this size, in the middle of the terminal.
const stage_columns = 80
const stage_rows = 24

const wingbeat = 300ms

// An arrow and its letter of WASD give the grub an action, or move the plan's cursor by `columns`
// to the right and `rows` up.
table Arrow | key: Key | letter: Char | action: Action | columns: Int | rows: Int {
  left      | :left    | 'a'          | :step(:left)   | -1           | 0
  right     | :right   | 'd'          | :step(:right)  | 1            | 0
  up        | :up      | 'w'          | :jump          | 0            | 1
  down      | :down    | 's'          | :drop          | 0            | -1
}

// This runs again after every key or timer, so the state changes only inside a handler.
pub fn show(edit app: App, support: ColorSupport) {
  ui.with_size((columns, rows) => {
    if columns < stage_columns or rows < stage_rows { return show_too_small(edit app) }
    match app.front() {
      :question => handle_question_keys(edit app)
      :rules => handle_rules_keys(edit app)
      :plan => handle_plan_keys(edit app)
      :game => handle_game_keys(edit app)
    }

    if app.is_mid_attempt() and is_tick_due(app.is_running()) { app.tick() }

    // The beat ends with the attempt, but two things still move after a win. The moth's wings need
    // the redraws that a timer causes, and the close-up needs ticks to finish its glide.
    if app.game.phase is :won and ui.every("after the win", tick_time) { app.tick() }
    are_wings_up = ui.elapsed().ms() / wingbeat.ms() % 2 == 0
    ui.canvas((edit frame) => draw(edit frame, app, are_wings_up, support))
  })
}

// No time passes here, since the player can't see the game.
fn show_too_small(edit app: App) {
  if app.front() is :question {
    ui.text(quit_question)
    handle_question_keys(edit app)
  } else {
    ui.text(
      "Please make the terminal at least {stage_columns} by {stage_rows}, or press q to quit."
    )
    if is_pressed(:char('q')) { quit_or_ask(edit app) }
  }
}

// A capital counts as its small letter, so that Caps Lock does no harm.
fn is_pressed(key: Key) -> Bool {
  ui.is_pressed(key) or (key is :char(letter) and ui.is_pressed(:char(letter.upper_ascii())))
}

// main turns Alt off, so Esc and a quick second key arrive as two keys. But Esc and [ or O begin a
// terminal's codes, and if no code follows, those two still arrive as Alt and that key. The player
// meant Esc, since [ and O have no use of their own here.
fn is_escape_pressed() -> Bool {
  ui.is_pressed(:escape)
    or ui.is_pressed(:char('['), mods: :alt)
    or ui.is_pressed(:char('O'), mods: :alt)
}

fn Arrow.is_pressed(self) -> Bool { is_pressed(@key) or is_pressed(:char(@letter)) }

fn is_pause_pressed() -> Bool { is_pressed(:char('p')) or is_pressed(:char('?')) }

// q is no answer, since it may still be held.
fn handle_question_keys(edit app: App) {
  if is_pressed(:char('y')) { ui.quit() }
  if is_pressed(:char('n')) or is_pressed(:enter) or is_escape_pressed() { app.stay() }
}

fn handle_rules_keys(edit app: App) {
  if is_pause_pressed() or is_escape_pressed() { app.resume() }
  if is_pressed(:char('q')) { quit_or_ask(edit app) }
  handle_shared_keys(edit app)
}

fn handle_plan_keys(edit app: App) {
  for arrow in Arrow.all {
    if arrow.is_pressed() { app.move_cursor(arrow.columns, arrow.rows) }
  }

  if is_pressed(:char(' ')) { app.toggle_mark() }

  // Some terminals send Ctrl-H for Backspace.
  if is_pressed(:backspace) or ui.is_pressed(:char('h'), mods: :ctrl) { app.wipe_chalk() }
  if is_pressed(:char('h')) { app.ask_for_hint() }
  if is_pressed(:char('c')) or is_escape_pressed() { app.toggle_plan() }
  if is_pause_pressed() or is_pressed(:char('q')) { app.pause() }
  handle_shared_keys(edit app)
}

fn handle_game_keys(edit app: App) {
  for arrow in Arrow.all {
    if arrow.is_pressed() { app.act(arrow.action) }
  }

  if is_pressed(:char(' ')) { app.act(:nibble) }
  if is_pressed(:char('u')) { app.take_back() }
  if is_pressed(:char('c')) { app.toggle_plan() }
  if is_pause_pressed() or is_pressed(:char('q')) or is_escape_pressed() { app.pause() }
  handle_shared_keys(edit app)
}

// These work in the game, in the plan and on the rules card.
fn handle_shared_keys(edit app: App) {
  if is_pressed(:enter) { app.go_on() }
  if is_pressed(:char('r')) { app.restart() }
  if is_pressed(:char('n')) { app.change_sweater(1) }
  if is_pressed(:char('b')) { app.change_sweater(-1) }
}

fn quit_or_ask(edit app: App) {
  if app.has_something_to_lose() { app.ask_to_quit() } else { ui.quit() }
}

fn draw(edit frame: Frame, app: App, are_wings_up: Bool, support: ColorSupport) {
  var stage = dark_frame(stage_columns, stage_rows)
  forecast = app.forecast()
  reach = Reach.of(forecast.sweater)
  draw_header(edit stage, app, reach)
  draw_game(edit stage, app, forecast, reach, support)
  draw_footer(edit stage, app, forecast, reach)
  match (app.front(), app.game.phase) {
    (:question, _) => draw_quit_question(edit stage)
    (:rules, _) => draw_rules(edit stage, support)
    (:game, :won) => draw_win(edit stage, app, are_wings_up)
    (:game, :lost(loss)) => draw_loss(edit stage, loss, app.game.grub)
    (:game | :plan, _) => {}
  }

  frame = dark_frame(frame.columns, frame.rows)
  frame.put_frame(
    max(frame.columns - stage_columns, 0) / 2,
    max(frame.rows - stage_rows, 0) / 2,
    stage,
  )
}
