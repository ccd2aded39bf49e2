// Plays the game through its real view, which a Session runs with no terminal.
import colors { ColorSupport }
import extra/term_ui as ui
import extra/tui { Frame }
import ./app { App }
import ./bot
import ./game { Game, tick_time }
import ./pattern { answer }
import ./screen { Screen }
import ./view { show }

pub data Player { app: App, session: ui.Session, support: ColorSupport = :true_color }

// Starts at the first sweater, with the rules put away.
pub fn Player.new() -> Player {
  var player = Player { app: App.new(), session: ui.Session.new((80, 24)) }
  player.press("\r")
  player
}

pub fn Player.frame(edit self) -> Frame {
  @session.render((edit provider) => with ui.View = edit provider { show(edit @app, @support) })
}

// Returns the screen as it's drawn for a terminal that has only these colors, and as it arrives.
pub fn Player.on_terminal(self, support: ColorSupport) -> Screen {
  var player = Player { ..self, support }
  Screen.on_terminal(player.frame(), support)
}

pub fn Player.screen(edit self) -> Text { @frame().text() }

pub fn Player.advice(edit self) -> Text { @screen().lines()[22].trim() }

pub fn Player.wait(edit self, time: Duration) {
  for _ in 0..time.ms() / tick_time.ms() { @pass(tick_time) }
}

// Moves the clock on in one step, which needn't be a whole tick.
pub fn Player.pass(edit self, time: Duration) {
  @session.advance(time)
  _ = @frame()
}

pub fn Player.press(edit self, keys: Str) {
  @session.send_keys(keys)
  _ = @frame()
}

// Returns the player as it would be after these keys.
pub fn Player.after(self, keys: Str) -> Player {
  var player = self
  player.press(keys)
  player
}

// Presses these keys one at a time, and waits after each.
pub fn Player.tap(edit self, keys: Str, pace: Duration) {
  for key in keys.chars {
    @press("{key}")
    @wait(pace)
  }
}

// Returns these columns of one row of the screen.
pub fn Player.cells(edit self, row: Size, from: Size, to: Size) -> Text {
  var cells = ""
  for char in @screen().lines()[row].char_list()[from..to] { cells.push_char(char) }
  cells
}

// Presses the keys of a win that eats these stitches, and stops early if `until` is true.
pub fn Player.play(edit self, meal: [Size], until: fn(Game) -> Bool) {
  for press in bot.play(@app.game, meal) else panic("that meal can't win") {
    if until(@app.game) { return }
    if press is some(action) { @press(bot.key_for(action)) }
    @wait(tick_time * bot.ticks_per_press)
  }
}

// Returns a player in each of a game's seven phases, in order. All of them have won a star.
pub fn players_in_every_phase() -> List<Player> {
  var player = Player.new()
  player.play(answer(:stripes), until: _ => false)
  player.press("r")
  var players: List<Player> = [player]
  player.press("s ")
  players.push(player)
  player.tap("ss", 1s)
  player.press("\r")
  players.push(player)
  while player.app.game.phase is :holding_on { player.wait(tick_time) }
  players.push(player)
  while player.app.game.phase is :swinging(_) { player.wait(tick_time) }
  players.push(player)
  player.play([], until: _ => false)
  players.push(player)
  player.press("ra")
  player.wait(12s)
  players.push(player)

  expect players.map(each => each.app.game.phase)
    is [:waiting, :fleeing(_), :holding_on, :swinging(_), :climbing, :won, :lost(_)]
  players
}
