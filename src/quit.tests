// Quits, or is asked and stays, through the real view.
import random
import ./pattern { answer }
import ./player { Player, at, players_in_every_phase }

const pace = 200ms
const question = "Quit? Nothing is saved. Press y to quit, or n to stay."

fn Player.is_asked(edit self) -> Bool { not @session.has_quit() and @screen().contains(question) }

test "a held q in mid-flight only asks, and n goes back to the rules and the flight" {
  var player = Player.new()
  player.tap("s", pace)
  for _ in 0..30 {
    player.press("q")
    player.pass(30ms)
  }

  expect player.is_asked()
  player.tap(" rd", pace)
  player.wait(15s)
  expect player.is_asked()
  player.tap("n", pace)
  expect not player.is_asked() and player.screen().contains("HAND-ME-DOWN")
  player.tap("\r", pace)
  game = player.app.game
  expect not player.screen().contains("HAND-ME-DOWN") and game.phase is :fleeing(_)
  expect game.grub.spot == at(9, 1) and player.screen().contains("●●●") and game.yarn.pulled == 0
}

test "with a star, q asks on the rules card and on a small terminal, until Y quits" {
  var player = Player.new()
  player.play(answer(:stripes), until: _ => false)
  player.tap("q", pace)
  expect player.screen().contains("HAND-ME-DOWN")
  player.tap("q", pace)
  expect player.is_asked()
  player.tap("N", pace)
  expect player.screen().contains("HAND-ME-DOWN")
  player.tap("\r", pace)
  expect player.screen().contains("1/7") and player.screen().contains("Sweaters  ★ · ·")
  player.session.resize((60, 20))
  player.tap("q", pace)
  expect player.is_asked()
  player.session.resize((80, 24))
  expect player.is_asked() and player.after("Y").session.has_quit()
}

type Step = press(Text) | pass(Duration) | resize(Int, Int)

// Draws any key but y, a wait or a new size. It's q a third of the time.
fn draw_step(edit rng: random.Rng) -> Step {
  keys = "\r\x1b\x7f ?abcdhnNprsuw"
  match rng.below(12) {
    0..=3 => :press(["q", "Q"][rng.below(2)])
    4..=7 => :press("{Char(keys[rng.below(keys.size)])}")
    8 => :press("{Char(u8(32 + rng.below(95)))}".replace("y", "n").replace("Y", "N"))
    9 | 10 => :pass([1ms, 10ms, 30ms, 1s][rng.below(4)])
    else => [Step.resize(60, 20), :resize(80, 24), :resize(120, 40)][rng.below(3)]
  }
}

fn Player.follow(edit self, step: Step) {
  match step {
    :press(key) => @press(key)
    :pass(time) => @pass(time)
    :resize(columns, rows) => {
      @session.resize((columns, rows))
      _ = @frame()
    }
  }
}

// Returns a player in each phase with a star, and ones with none who flee, ride and climb.
fn players_with_something_to_lose() -> List<Player> {
  var players = players_in_every_phase(), player = Player.new()
  player.tap("sss", 1s)
  players.push(player)
  player.press("\r")
  players.push(player)
  player.wait(4s)
  expect player.app.game.phase is :climbing
  players + [player]
}

fn Player.has_something_to_lose(self) -> Bool {
  @app.stars.size > 0 or @app.game.phase is :fleeing(_) | :holding_on | :swinging(_) | :climbing
}

test "without a y, no keys, waits or resizes quit while I have a star or an attempt" {
  set_time_limit(120s)
  var rng = random.new(1)
  for start in players_with_something_to_lose() {
    var player = copy start
    for _ in 0..150 {
      if not player.has_something_to_lose() { player = copy start }
      (before, step) = (player.app, draw_step(edit rng))
      player.follow(step)
      expect not player.session.has_quit()
      if step is :press("q" | "Q") {
        expect player.app.game == before.game and player.app.stars == before.stars
      }
    }
  }
}
