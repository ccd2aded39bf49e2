// Asks for hints through the real view. Rows and columns count from 1, as they do for a player.
import ./bot
import ./pattern { Pattern, par_meal }
import ./player { Player, at, meal_at_par, meal_over_par }

test "h goes round the par meal and chalks nothing, and a win after that earns ☆, even after r" {
  var player = Player.on(:snow).after("C")
  for number, spot in [at(8, 9), at(6, 2), at(4, 4), at(3, 1)] {
    player.press("H")
    expect player.cursor() == spot and player.marks().size == number
    expect player.advice().starts_with("Hint {number + 1} of 4   Without the >< stitch: ")
    player.press(" ")
    expect player.advice() == "Hint {number + 1} of 4"
  }

  expect player.heading() == "Plan: the way up is open"
  player.press("h")
  expect player.advice() == "Hint 1 of 4" and player.cursor() == at(8, 9)
  player.press("csr")
  player.play(par_meal(:snow))
  screen = player.screen()
  expect screen.contains("Sweaters  · · · · · · ☆") and screen.contains("You had a hint")

  // That costs no other sweater its ★.
  player.press("\r")
  player.play(meal_at_par)
  expect player.screen().contains("Sweaters  ★ · · · · · ☆")
    and not player.screen().contains("hint")
}

test "chalk costs no ★, and a hint takes none away, but stops a ☆ from becoming one" {
  (first_meal, star) = each((meal_at_par, "★"), (meal_over_par, "☆"))
  var player = Player.new().after("c")
  player.chalk(7, 13)
  player.press("c")
  player.play(first_meal)
  expect player.screen().contains("Sweaters  {star} ·")
  player.press("rchc")
  player.play(meal_at_par)
  expect player.screen().contains("Sweaters  {star} ·") and player.screen().contains("had a hint")
}

test "after a hint, the card of a win over par gives both the bites and the hint" {
  var player = Player.new()
  player.tap("chc", 200ms)
  player.play(meal_over_par)
  expect player.screen().contains("It took 2 bites, and par is 1.")
  expect player.screen().contains("You had a hint, so this win earns ☆.")
}

test "h after the first move only says to press r, and costs nothing, as it does outside the plan" {
  var player = Player.new().after("hdhc")
  cursor = player.cursor()
  player.press("h")
  expect player.cursor() == cursor and player.advice().contains("press r first")
  player.press("r")
  expect not player.advice().contains("press r first")
  player.press("phpc")
  player.play(meal_at_par)
  expect player.screen().contains("Sweaters  ★ ·")
}

test "the hints start again with the plan, a retry or another sweater, and not with other keys" {
  planner = Player.on(:snow).after("chhh")
  for (keys, hint) in [
    ("cch", "Hint 1 of 4"),
    ("rh", "Hint 1 of 4"),
    ("nh", "Hint 1 of 1"),
    ("a \x7fpph", "Hint 4 of 4"),
  ] {
    var player = planner.after(keys)
    expect player.advice().starts_with(hint)
  }

  expect not planner.after("n").screen().contains("Hint")
}

test "each sweater's hints can be eaten in their order, to win the very sweater that was planned" {
  set_time_limit(120s)
  (pattern, pace) = (each(Pattern.all), each(bot.ticks_per_press, bot.slowest_pace))
  var player = Player.on(pattern).after("c"), meal = List<Size>()
  for _ in 0..pattern.par {
    player.press("h ")
    cursor = player.cursor() else panic("the plan closed")
    meal.push(player.app.game.old_sweater().index_at(cursor) else panic("that's no stitch"))
  }

  planned = player.app.forecast().sweater
  expect player.heading() == "Plan: the way up is open"
  player.press("c")
  player.play(meal, pace)
  expect player.app.game.phase is :won and player.app.game.new_sweater() == planned
}
