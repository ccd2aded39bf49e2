// Plays the game through its real view, which a Session runs with no terminal.
import colors { ColorSupport }
import extra/term_ui as ui
import extra/tui { Frame }
import ./app { App }
import ./bot
import ./cloth { Spot }
import ./game { Game, tick_time }
import ./pattern { Pattern }
import ./screen { Screen, old_area, preview_area }
import ./view { show }

pub data Player { app: App, session: ui.Session, support: ColorSupport = :true_color }

// Starts at the first sweater, with the rules put away.
pub fn Player.new() -> Player {
  var player = Player { app: App.new(), session: ui.Session.new((80, 24)) }
  player.press("\r")
  player
}

// Starts at this sweater, which it gets to by pressing n.
pub fn Player.on(pattern: Pattern) -> Player { Player.new().after("n".repeat(Int(pattern))) }

pub fn Player.frame(edit self) -> Frame {
  @session.render((edit provider) => with ui.View = edit provider { show(edit @app, @support) })
}

// Returns the screen as it's drawn for a terminal that has only these colors, and as it arrives.
pub fn Player.on_terminal(self, support: ColorSupport) -> Screen {
  var player = Player { ..self, support }
  Screen.on_terminal(player.frame(), support)
}

pub fn Player.screen(edit self) -> Text { @frame().text() }

pub fn Player.advice(edit self) -> Text { @screen().lines()[22].trim() }

pub fn Player.wait(edit self, time: Duration) {
  for _ in 0..time.ms() / tick_time.ms() { @pass(tick_time) }
}

// Moves the clock on in one step, which needn't be a whole tick.
pub fn Player.pass(edit self, time: Duration) {
  @session.advance(time)
  _ = @frame()
}

pub fn Player.press(edit self, keys: Str) {
  @session.send_keys(keys, uses_alt: false)  // as main reads them
  _ = @frame()
}

// Returns the player as it would be after these keys.
pub fn Player.after(self, keys: Str) -> Player {
  var player = self
  player.press(keys)
  player
}

// Presses these keys one at a time, and waits after each.
pub fn Player.tap(edit self, keys: Str, pace: Duration) {
  for key in keys.chars {
    @press("{key}")
    @wait(pace)
  }
}

// Returns these columns of one row of the screen.
pub fn Player.cells(edit self, row: Size, from: Size, to: Size) -> Text {
  var cells = ""
  for char in @screen().lines()[row].char_list()[from..to] { cells.push_char(char) }
  cells
}

// Rows and columns count from 1 here, as they do for a player.
pub fn at(row: Int, column: Int) -> Spot { Spot { column: column - 1, row: row - 1 } }

pub fn Player.cursor(self) -> Spot? { @app.plan?.cursor }

// Moves the cursor to a spot, and presses Space.
pub fn Player.chalk(edit self, row: Int, column: Int) {
  @press("a".repeat(14) + "w".repeat(8) + "d".repeat(column - 1) + "s".repeat(9 - row) + " ")
}

fn all_spots() -> List<Spot> { List.filled_by(135, i => at(9 - i / 15, 1 + i % 15)) }

// Returns where chalk shows on the screen, from the top left.
pub fn Player.marks(edit self) -> List<Spot> {
  screen = Screen.of(@frame())
  all_spots().filter(spot => screen.marks(old_area, spot).contains("X"))
}

// Returns what the heading says after the bites.
pub fn Player.heading(edit self) -> Text {
  var heading = ""
  for char in @screen().lines()[0].char_list()[51..] { heading.push_char(char) }
  heading.trim()
}

// Returns how each of the preview's stitches looks.
pub fn Player.preview(edit self) -> List<Text> {
  (screen, area) = (Screen.of(@frame()), preview_area(@app.pattern))
  List.filled_by(area.height * area.width, i => {
    screen.look(area, Spot { column: i % area.width, row: i / area.width })
  })
}

// Two ways to win the first sweater, whose par is 1. Both eat row 7, column 13, and the second
// then eats row 2, column 6.
pub const meal_at_par: List<Size> = [32]
pub const meal_over_par: List<Size> = [32, 110]

// Presses the keys of a win that eats these stitches, with `pace` ticks after each, and stops early
// if `until` is true. A test can watch on the way, by `before_press` or `before_tick`.
pub fn Player.play(
  edit self,
  meal: [Size],
  pace: Size = bot.ticks_per_press,
  until: fn(Game) -> Bool = is_won,
  before_press: fn(edit Player) = look_away,
  before_tick: fn(edit Player) = look_away,
) {
  for press in bot.play(@app.game, meal, pace) else panic("that meal can't win") {
    if until(@app.game) { return }
    before_press(edit self)
    if press is some(action) { @press(bot.key_for(action)) }
    for _ in 0..pace {
      before_tick(edit self)
      @pass(tick_time)
    }
  }
}

pub fn is_won(game: Game) -> Bool { game.phase is :won }

pub fn look_away(edit _player: Player) {}

// Returns a player in each of a game's seven phases, in order. All of them have won a star.
pub fn players_in_every_phase() -> List<Player> {
  var player = Player.new()
  player.play(meal_at_par)
  player.press("r")
  var players: List<Player> = [player]
  player.press("s ")
  players.push(player)
  player.tap("ss", 1s)
  player.press("\r")
  players.push(player)
  while player.app.game.phase is :holding_on { player.wait(tick_time) }
  players.push(player)
  while player.app.game.phase is :swinging(_) { player.wait(tick_time) }
  players.push(player)
  player.play([])
  players.push(player)
  player.press("ra")
  player.wait(12s)
  players.push(player)

  expect players.map(each => each.app.game.phase)
    is [:waiting, :fleeing(_), :holding_on, :swinging(_), :climbing, :won, :lost(_)]
  players
}
