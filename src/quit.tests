// Quits, or is asked and stays, through the real view.
import random
import ./player { Player, at, meal_at_par, players_in_every_phase }

const pace = 200ms
const question = "Quit? Nothing is saved. Press y to quit, or n to stay."

fn Player.is_asked(edit self) -> Bool { not @session.has_quit() and @screen().contains(question) }

test "a held q in mid-flight only asks, and n goes back to the rules and the flight" {
  var player = Player.new()
  player.tap("s", pace)
  expect player.after("q").app.front() is :rules and player.after("qqy").session.has_quit()
  for _ in 0..30 {
    player.press("q")
    player.pass(30ms)
  }

  expect player.is_asked()
  player.tap(" rd", pace)
  player.wait(15s)
  expect player.is_asked()
  player.tap("n", pace)
  expect not player.is_asked() and player.screen().contains("HAND-ME-DOWN")
  player.tap("\r", pace)
  game = player.app.game
  expect not player.screen().contains("HAND-ME-DOWN") and game.phase is :fleeing(_)
  expect game.grub.spot == at(9, 1) and player.screen().contains("●●●") and game.yarn.pulled == 0
}

test "with a star, q asks on the rules card and on a small terminal, until Y quits" {
  var player = Player.new()
  player.play(meal_at_par)
  player.tap("q", pace)
  expect player.screen().contains("HAND-ME-DOWN")
  player.tap("q", pace)
  expect player.is_asked()
  player.tap("N", pace)
  expect player.screen().contains("HAND-ME-DOWN")
  player.tap("\r", pace)
  expect player.screen().contains("1/7") and player.screen().contains("Sweaters  ★ · ·")
  player.session.resize((60, 20))
  player.tap("q", pace)
  expect player.is_asked()
  player.session.resize((80, 24))
  expect player.is_asked() and player.after("Y").session.has_quit()
}

test "a narrow terminal wraps the request and the question, and staying resumes the flight" {
  var player = Player.new()
  player.tap("s", pace)
  player.session.resize((30, 10))
  request = player.screen().trim().lines().map(line => copy line)
  expect request.size == 3
  expect request.join(" ") == "Please make the terminal at least 80 by 24, or press q to quit."
  player.tap("q", pace)
  asked = player.screen().trim().lines().map(line => copy line)
  expect asked.size == 2 and asked.join(" ") == question
  player.session.resize((80, 24))
  player.press("n")
  expect not player.is_asked() and not player.screen().contains("HAND-ME-DOWN")
  player.wait(1s)
  expect player.app.game.yarn.pulled == 1
}

test "q after a win shows the rules and keeps the star, and only a second q and y quit" {
  var player = Player.new()
  player.play(meal_at_par)
  player.press("q")
  expect not player.session.has_quit()
  expect player.screen().contains("HAND-ME-DOWN")
  player.press("\r")
  expect player.screen().contains("Sweaters  ★ · ·")
  expect not player.after("qy").session.has_quit() and player.after("qqy").session.has_quit()
}

test "no one key quits while the sweaters are in sight, and q and y on the rules card always do" {
  set_time_limit(120s)
  for player in players_in_every_phase() {
    quitting = List
      .filled_by(95, code => Char(u8(32 + code)))
      .filter(key => { player.after("{key}").session.has_quit() })

    expect quitting == []
    var paused = player.after("q")
    expect paused.screen().contains("HAND-ME-DOWN") and paused.after("qy").session.has_quit()
    expect paused.after("\r").app == player.app
  }
}

type Step = press(Text) | pass(Duration) | resize(Int, Int)

// Draws any key but y, a wait or a new size. It's q a third of the time.
fn draw_step(edit rng: random.Rng) -> Step {
  keys = "\r\x1b\x7f ?abcdhnNprsuw"
  match rng.below(12) {
    0..=3 => :press(["q", "Q"][rng.below(2)])
    4..=7 => :press("{Char(keys[rng.below(keys.size)])}")
    8 => :press("{Char(u8(32 + rng.below(95)))}".replace("y", "n").replace("Y", "N"))
    9 | 10 => :pass([1ms, 10ms, 30ms, 1s][rng.below(4)])
    else => [Step.resize(60, 20), :resize(80, 24), :resize(120, 40)][rng.below(3)]
  }
}

fn Player.follow(edit self, step: Step) {
  match step {
    :press(key) => @press(key)
    :pass(time) => @pass(time)
    :resize(columns, rows) => {
      @session.resize((columns, rows))
      _ = @frame()
    }
  }
}

// Returns a player in each phase with a star, and ones with none who flee, ride and climb.
fn players_with_something_to_lose() -> List<Player> {
  var players = players_in_every_phase(), player = Player.new()
  player.tap("sss", 1s)
  players.push(player)
  player.press("\r")
  players.push(player)
  player.wait(4s)
  expect player.app.game.phase is :climbing
  players + [player]
}

fn Player.has_something_to_lose(self) -> Bool {
  @app.stars.size > 0 or @app.game.phase is :fleeing(_) | :holding_on | :swinging(_) | :climbing
}

test "without a y, no keys, waits or resizes quit while I have a star or an attempt" {
  set_time_limit(120s)
  var rng = random.new(1)
  for start in players_with_something_to_lose() {
    var player = copy start
    for _ in 0..150 {
      if not player.has_something_to_lose() { player = copy start }
      (before, step) = (player.app, draw_step(edit rng))
      player.follow(step)
      expect not player.session.has_quit()
      if step is :press("q" | "Q") {
        expect player.app.game == before.game and player.app.stars == before.stars
      }
    }
  }
}

// The twin takes the same steps, but for those that ask the question or pass under it.
test "being asked and staying changes nothing, whatever is pressed and however long I take" {
  set_time_limit(120s)
  var rng = random.new(2), stays = 0
  for start in players_with_something_to_lose() + [Player.new().after("sc ")] {
    var player = copy start, twin = copy start, is_asked = false, is_too_small = false
    for _ in 0..150 {
      step = draw_step(edit rng)
      if step is :resize(columns, _) {
        is_too_small = columns < 80
        twin.follow(step)
      } else if is_asked {
        is_asked = step is not :press("n" | "N" | "\r" | "\x1b")
        if not is_asked { stays += 1 }
      } else if step is :press("q" | "Q") and (is_too_small or twin.app.front() is :rules) {
        if not twin.has_something_to_lose() { continue }
        is_asked = true
      } else {
        twin.follow(step)
      }

      player.follow(step)
      expect player.is_asked() == is_asked and player.app.game == twin.app.game
      if not is_asked { expect player.app == twin.app }
    }
  }

  expect stays >= 50
}

test "after the question, the game goes on from the very moment that it stopped" {
  var steady = Player.new().after("sw"), asked = Player.new().after("sw")
  for _ in 0..90 {
    steady.pass(10ms)
    asked.pass(10ms)
    asked.press("qq")
    asked.pass(30ms)
    asked.press("n\r")
    expect asked.app == steady.app
  }

  expect asked.app.game.yarn.pulled == 1
}

test "the question takes the place of the rules, and the bottom line has just its answers" {
  var player = Player.new().after("sqq")
  expect not player.screen().contains("HAND-ME-DOWN")
  expect player.screen().lines()[23].trim() == "y quit  n stay"
}

test "with no star and no attempt under way, q quits without asking" {
  var loser = Player.new().after("a")
  loser.wait(12s)
  expect loser.app.game.phase is :lost(_)
  for player in [Player.new(), Player.new().after("sr"), Player.new().after("ch "), loser] {
    expect not player.after("q").session.has_quit() and player.after("qq").session.has_quit()
    var cramped = copy player
    cramped.session.resize((60, 20))
    expect cramped.after("q").session.has_quit()
  }
}
