// Plans through the real view. Rows and columns count from 1 here, as they do for a player.
import ./game { tick_time }
import ./player { Player, players_in_every_phase }

fn at(row: Int, column: Int) -> Spot { Spot { column: column - 1, row: row - 1 } }

fn Player.cursor(self) -> Spot? { @app.plan?.cursor }

test "c opens the plan only before the first move or in the flight, and not under a card" {
  for player in players_in_every_phase() {
    can_plan = player.app.game.phase is :waiting | :fleeing(_)
    expect (player.after("c").app.plan is not none) == can_plan
    expect can_plan or player.after("c").app == player.app
    expect player.after("pc").app == player.after("p").app
  }
}

test "c, Enter and Esc close the plan and do nothing else, and none of it is a first move" {
  var player = Player.new().after(each("", "s"))
  before = player.app
  player.press("cdsw")
  player.wait(20s)
  player.press(each("c", "C", "\r", "\x1b"))
  expect player.app == before
}

test "on the loose end, Enter closes the plan, and only a second Enter rides" {
  var player = Player.new()
  player.tap("sss", 1s)
  player.press("c\r")
  expect player.app.plan is none and player.app.game.can_ride()
  expect player.after("\r").app.game.phase is :holding_on
}

test "the cursor starts at the grub, or on the top row if the grub is above that" {
  expect Player.new().after("c").cursor() == at(9, 1)
  var player = Player.new()
  player.press("ddw")
  player.wait(tick_time * 4)
  expect player.app.game.grub.spot == at(11, 3) and player.after("c").cursor() == at(9, 3)
  player.press("r")
  player.tap("sss", 1s)
  expect player.after("c").cursor() == at(2, 1)
}

test "the arrows and WASD move the cursor one spot, over gaps too, and within the chart" {
  (right, down, up, left) = each(("d", "s", "w", "a"), ("\x1b[C", "\x1b[B", "\x1b[A", "\x1b[D"))
  var player = Player.new().after("ds ")
  player.wait(2s)
  player.press("c" + up.repeat(9) + left.repeat(3))
  expect player.cursor() == at(9, 1)
  expect player.after(right).cursor() == at(9, 2) and player.after(down).cursor() == at(8, 1)
  expect player.after(right.repeat(20)).cursor() == at(9, 15)
  expect player.after(right.repeat(20) + down.repeat(20) + left + up).cursor() == at(2, 14)
}

test "the cursor frames its stitch, and leaves the grub in sight" {
  var player = Player.new().after("c")
  expect player.cells(3, 5, 11) == "┏▓┓▓▓▓" and player.cells(4, 5, 11) == "┗▓┛▒▓▒"
  player.press("csc")
  expect player.cells(3, 5, 8) == "┏▓┓" and player.cells(4, 5, 8) == ":))"
  player.press("c")
  expect not player.screen().contains("┏")
}

test "p, ? and q show the rules over the plan, and leaving them returns to it as it was" {
  planner = Player.new().after("scdds")
  var player = planner.after(each("p", "?", "q"))
  expect player.screen().contains("HAND-ME-DOWN") and not player.session.has_quit()
  player.press("cds \x7fh")
  player.press(each("\r", "p", "?", "\x1b"))
  player.wait(20s)
  expect player.app == planner.app and player.cursor() == at(8, 3)
}

test "r, n and b keep their rules, and leave the plan open" {
  planner = Player.new().after("s cd")
  expect planner.after(each("n", "b")).app == planner.app
  for (keys, pattern) in [("r", "stripes"), ("rn", "heart"), ("rb", "snow")] {
    player = planner.after(keys)
    expect player.app.pattern.name == pattern and player.app.game == player.app.pattern.new_game()
    expect player.cursor() == at(9, 2)
  }
}

test "however often and long I plan, the game goes on from the very moment that it stopped" {
  (between_plans, in_plan) = (each(1, 3, 7), each(0ms, 30ms, 1s))
  var steady = Player.new().after("sw"), planner = Player.new().after("sw")
  for step in 1..=90 {
    steady.pass(10ms)
    planner.pass(10ms)
    if step % between_plans == 0 {
      planner.press("c")
      planner.pass(in_plan)
      if step % 2 == 0 { planner.tap("pp", tick_time) }
      planner.press("c")
    }

    expect planner.app.game == steady.app.game
  }

  expect planner.app.game.yarn.pulled == 1
}
