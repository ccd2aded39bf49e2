// Quits, or is asked and stays, through the real view.
import ./pattern { answer }
import ./player { Player, at }

const pace = 200ms
const question = "Quit? Nothing is saved. Press y to quit, or n to stay."

fn Player.is_asked(edit self) -> Bool { not @session.has_quit() and @screen().contains(question) }

test "a held q in mid-flight only asks, and n goes back to the rules and the flight" {
  var player = Player.new()
  player.tap("s", pace)
  for _ in 0..30 {
    player.press("q")
    player.pass(30ms)
  }

  expect player.is_asked()
  player.tap(" rd", pace)
  player.wait(15s)
  expect player.is_asked()
  player.tap("n", pace)
  expect not player.is_asked() and player.screen().contains("HAND-ME-DOWN")
  player.tap("\r", pace)
  game = player.app.game
  expect not player.screen().contains("HAND-ME-DOWN") and game.phase is :fleeing(_)
  expect game.grub.spot == at(9, 1) and player.screen().contains("●●●") and game.yarn.pulled == 0
}

test "with a star, q asks on the rules card and on a small terminal, until Y quits" {
  var player = Player.new()
  player.play(answer(:stripes), until: _ => false)
  player.tap("q", pace)
  expect player.screen().contains("HAND-ME-DOWN")
  player.tap("q", pace)
  expect player.is_asked()
  player.tap("N", pace)
  expect player.screen().contains("HAND-ME-DOWN")
  player.tap("\r", pace)
  expect player.screen().contains("1/7") and player.screen().contains("Sweaters  ★ · ·")
  player.session.resize((60, 20))
  player.tap("q", pace)
  expect player.is_asked()
  player.session.resize((80, 24))
  expect player.is_asked() and player.after("Y").session.has_quit()
}
