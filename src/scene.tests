// Plays through the real view, and compares the sweaters on the screen with ones worked out by
// hand.
import random
import ./bot
import ./by_hand { check_screen }
import ./game { tick_time }
import ./pattern { Pattern, par_meal }
import ./player { Player, meal_at_par }

test "whatever is pressed, the screen has the colors that the bites leave" {
  pattern = each(Pattern.all)
  var rng = random.new(Int(pattern)), player = Player.on(pattern), most_bites = 0
  for _ in 0..150 {
    player.press(["a", "d", "d", "w", "s", " ", " ", "\r"][rng.below(8)])
    check_screen(edit player)
    player.wait(tick_time * rng.below(5))
    check_screen(edit player)
    most_bites = max(most_bites, player.app.game.yarn.bites())
    if player.app.game.phase is :lost(_) | :climbing { player.press("r") }
  }

  expect most_bites >= 2
}

test "the screen shows what holds the grub, all the way from the collar to a win" {
  pattern = each(Pattern.all)
  var player = Player.on(pattern)
  player.play(par_meal(pattern), before_tick: check_screen)
  expect player.app.game.phase is :won
}

test "the close-up follows the grub back down, even with the key held" {
  ticks_per_press = each(bot.ticks_per_press, 1)
  var player = Player.new()
  player.play(meal_at_par, until: game => game.phase is :climbing and game.grub.spot.row >= 14)
  for _ in 0..40 {
    player.press("s")
    player.wait(tick_time * ticks_per_press)
    check_screen(edit player)
  }

  expect player.app.game.grub.spot.row == 1 and player.app.camera.scroll == 0
}

test "the grub stays in the close-up when a held key repeats between two ticks" {
  var player = Player.new()
  player.play(meal_at_par, until: game => game.phase is :climbing and game.grub.spot.row >= 15)
  player.wait(1s)
  for _ in 0..40 {
    player.press("s")
    check_screen(edit player)
    player.session.advance(33ms)
    check_screen(edit player)
  }

  expect player.app.game.grub.spot.row == 1
}

test "the yarn runs from the next stitch to be pulled to the row that's being knitted" {
  var player = Player.new()
  expect player.cells(2, 47, 56) == " ╭~~~~~~╮" and player.cells(20, 55, 60) == "╰~~~~"
  for row in 3..20 { expect player.cells(row, 55, 56) == "│" }
  player.tap("s", 6800ms)
  expect player.app.game.yarn.pulled == 8
  expect player.cells(2, 23, 56) == " ╭{"~".repeat(30)}╮" and player.cells(19, 55, 60) == "╰~~~~"
  for row in 3..19 { expect player.cells(row, 55, 56) == "│" }
  expect player.cells(20, 55, 60).is_blank()
}

test "the close-up goes on gliding after a win, if the climb was quicker than it" {
  var player = Player.on(:snow)
  player.play(par_meal(:snow), until: game => game.phase is :climbing)
  for leap in ["w", "wa", "awaa", "wdd", "w", "waa", "wdd", "waa", "w"] {
    player.press(leap)
    player.wait(150ms)
  }

  expect player.app.game.phase is :won
  at_the_win = player.app.camera.scroll
  player.wait(1s)
  expect at_the_win < player.app.camera.scroll
  check_screen(edit player)
}
