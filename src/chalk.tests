// Chalks stitches through the real view. Rows and columns count from 1, as they do for a player.
import colors { ColorSupport }
import ./game { tick_time }
import ./pattern { Pattern }
import ./player { Player, at, meal_at_par }
import ./screen { Area, old_area }

test "Space chalks a stitch or rubs it out, and refuses more marks than there are bites left" {
  var player = Player.new().after("c")
  for column in 1..=4 { player.chalk(9, column) }
  expect player.marks() == [at(9, 1), at(9, 2), at(9, 3)]
  expect player.advice().contains("no bite left")
  expect not player.after("a").screen().contains("no bite left")
  player.press("a d ")
  expect player.marks() == [at(9, 1), at(9, 2), at(9, 4)]
  expect player.app.game == Pattern.stripes.new_game()

  // A real bite leaves one fewer for the plan.
  player = Player.new().after("s c")
  for column in 1..=3 { player.chalk(5, column) }
  expect player.marks() == [at(5, 1), at(5, 2)] and player.advice().contains("no bite left")
}

test "chalk on an eaten or a pulled stitch is out of play until the next attempt" {
  var player = Player.new().after("c")
  for column in [1, 15] { player.chalk(9, column) }
  player.press("cs ")
  player.wait(1s)
  player.press("c")
  expect player.marks() == []

  // Space ignores the gaps, and their marks take up none of the two bites that are left.
  for column in [1, 15] { player.chalk(9, column) }
  for column in [1, 2] { player.chalk(5, column) }
  expect player.marks() == [at(5, 1), at(5, 2)]
  expect player.after("r").marks() == [at(9, 1), at(9, 15), at(5, 1), at(5, 2)]
}

test "Backspace rubs out all of this sweater's chalk and no other's, and only in the plan" {
  backspace = each("\x7f", "\x08")
  var player = Player.new().after("c ndd d b")
  player.chalk(5, 5)
  player.press("c" + backspace)
  expect player.marks() == [at(9, 1), at(5, 5)]
  player.press("s c" + backspace + "r")
  expect player.marks() == [] and player.after("n").marks() == [at(9, 3), at(9, 4)]
}

test "each sweater keeps its chalk through a loss, a win and a change of sweater" {
  var player = Player.new().after("c")
  player.chalk(8, 3)
  player.press("ca")
  player.wait(12s)
  expect player.app.game.phase is :lost(_)
  player.press("\r")
  expect player.marks() == [at(8, 3)]
  player.play(meal_at_par)
  player.press("\r")
  expect player.app.pattern == :heart and player.marks() == []
  expect player.after("b").marks() == [at(8, 3)]
}

test "chalk holds nothing up, and shows beside the grub as it falls past" {
  var chalked = Player.new().after("c"), plain = Player.new()
  for row in [8, 7, 6] { chalked.chalk(row, 1) }
  chalked.press("c")
  for key in "ss".chars {
    chalked.press("{key}")
    plain.press("{key}")
    for _ in 0..20 {
      chalked.wait(tick_time)
      plain.wait(tick_time)
      expect chalked.app.game == plain.app.game and chalked.marks().size == 3
    }
  }

  expect chalked.app.game.grub.spot == at(6, 1)
}

test "chalk and the cursor look like nothing else, on any terminal" {
  support = each(ColorSupport.all)
  var player = Player.on(each(Pattern.all)).after("sc")
  player.chalk(5, 5)
  player.press("dd")
  expect player.screen().count("X") == 1 and player.screen().count("┏") == 1
  screen = player.on_terminal(support)
  expect screen.marks(old_area, at(5, 5)).contains("X")
  expect screen.marks(old_area, at(5, 7)).starts_with("┏")
  if support is :ansi16 | :ansi256 | :true_color {
    middle_cells = Area { ..old_area, left: old_area.left + 1 }
    expect screen.marks_backed_like(middle_cells, at(5, 5)) == "X"
    expect screen.marks_backed_like(old_area, at(5, 7)) == "┏┓┗┛"
  }
}

test "chalked wool and chalked silk differ in texture, also when loose or under the cursor" {
  var player = Player.new().after("c")
  for column in [1, 2] { player.chalk(8, column) }
  expect player.cells(5, 5, 11) == "▓X▓┏X┓" and player.cells(6, 5, 11) == "▒▓▒┗v┛"
  player.press("a")
  expect player.cells(5, 5, 11) == `┏X┓\X/` and player.cells(6, 5, 11) == "┗▓┛ v "
  player.press("c")
  player.tap("sss", 1s)
  while player.app.game.yarn.pulled < 15 { player.wait(tick_time) }
  expect player.cells(5, 5, 11) == "≈X≈≈X≈" and player.cells(6, 5, 11) == "≈▒≈ ≈ "
}

test "a chalked stitch shows its texture even with the grub and the cursor on it" {
  var player = Player.new().after("sc ")
  expect player.cells(3, 5, 8) == "┏X▓" and player.cells(4, 5, 8) == ":))"
  player.press("cds")
  player.wait(tick_time)
  player.press("c ")
  expect player.cursor() == at(8, 2)
  expect player.cells(5, 8, 11) == "((:" and player.cells(6, 8, 11) == "┗X "
}
