import ./cloth { unravel_chart }
import ./helpers { chart_of }

// A stitch is pulled at every tenth tick.
fn game_of(chart: [Str], new_width: Width = 2) -> Game {
  rules = Rules { old_width: chart[0].size, new_width, appetite: 2, ticks_per_stitch: 10 }
  Game.new(unravel_chart(chart), rules)
}

// In `moves`, ^ jumps, v drops, < and > step, x nibbles, u takes a bite back, ! rides, a dot is a
// tick and _ is ten ticks.
fn Game.after(self, moves: Str) -> Game {
  var game = self
  for move in moves.chars {
    match move {
      '^' => game.act(:jump)
      'v' => game.act(:drop)
      '<' => game.act(:step(:left))
      '>' => game.act(:step(:right))
      'x' => game.act(:nibble)
      'u' => game.take_back()
      '!' => game.act(:ride)
      '_' => for _ in 0..10 { game.tick() }
      else => game.tick()
    }
  }

  game
}

const sample: [Str; 3] = ["CCCC", "ntpm", "GGGG"]

test "nothing unravels until the first action" {
  expect game_of(sample).after("_____").yarn.pulled == 0
  expect game_of(sample).after("<__.........").yarn.pulled == 2
}

test "the grub is lost when the stitch under it is pulled, and no sooner" {
  game = game_of(sample).after("<___.........")
  expect game.phase is :fleeing(_) and game.after(".").phase == :lost(:unraveled)
}

test "a grub in the air isn't caught, but has nothing to land on" {
  game = game_of(sample).after("<___.....^___")
  expect game.phase is :fleeing(_) and game.grub.underfoot() == Spot { column: 0, row: 0 }
}

test "falling past the hem loses" {
  expect game_of(["CC", "nn", "nG"]).after("v__").phase == :lost(:fell)
}

test "a nibble takes the stitch behind the grub, and the preview shows it at once" {
  game = game_of(sample).after("v_>")
  expect chart_of(game.new_sweater()) == ["GG", "GG", "pm", "tn", "CC", "CC"]
  expect chart_of(game.after("x").old_sweater()) == ["CCC ", "n pm", "GGGG"]
  expect chart_of(game.after("x").new_sweater()) == ["G ", "GG", "mG", "pn", "CC", "CC"]
}

test "the grub can nibble in the air" {
  expect chart_of(game_of(sample).after("vx").old_sweater()) == [" CCC", "ntpm", "GGGG"]
}

test "thin air, a hole and a pulled stitch cost no bite" {
  expect game_of(sample).after("x").yarn.bites() == 0
  expect game_of(sample).after("v_xx").yarn.bites() == 1
  expect game_of(sample).after("v_____x").yarn.bites() == 0
}

test "a full grub eats no more" {
  expect chart_of(game_of(sample).after("v_x>x>x").old_sweater()) == ["CCC ", "  pm", "GGGG"]
}

test "bites are taken back latest first, and leave the game as if they'd never been taken" {
  game = game_of(sample).after("v_")
  expect game.after(">x<x>>u") == game.after(">x<>>")
  expect game.after("x>x.u.u.") == game.after(">...")
  expect game.after("x>xu>x") == game.after("x>>x")
}

test "a nibble that ate nothing isn't a bite to take back" {
  game = game_of(sample).after("v_")
  expect game.after("xxu") == game and game.after("x>x>xu") == game.after("x>>")
}

test "with no bite to take back nothing changes, and nothing starts to unravel" {
  game = game_of(sample).after(each("", "v_", "v_xu"))
  expect game.after("u") == game
}

test "a bite can be taken back until the unraveling passes its hole, and never after that" {
  game = game_of(sample).after("v_x___.........")
  expect game.yarn.pulled == 4 and game.after("u") == game_of(sample).after("v____.........")
  late = game.after(each(".", "._", ".__"))
  expect late.phase is :fleeing(_) and late.after("u") == late
}

test "a bite that can't be taken back keeps the ones before it too" {
  game = game_of(sample).after("v_>>x<<x____")
  expect game.meal == [6, 4] and game.yarn.pulled == 5 and game.after("uu") == game
}

test "a grub above the hole lands on the returned stitch if it's wool, unless it's on its way up" {
  (walk, is_wool) = each(("", true), (">", false))
  rising = game_of(["CCCC", "CnCC", "GGGG"]).after("vv{walk}x^.")
  expect rising.grub.underfoot().row == 1 and rising.after("u").grub == rising.grub
  falling = rising.after("v")
  mended = falling.after("u")
  expect mended.yarn.bites() == 0 and mended.grub.spot == falling.grub.spot
  expect not falling.grub.is_standing() and mended.grub.is_standing() == is_wool
}

test "no bite is taken back once the ride has begun, or the game is lost" {
  game = game_of(sample).after(each("v_x!", "v_x!_", "v_x!______", "v_x^______"))
  expect game.phase is not :fleeing(_) and game.yarn.bites() == 1 and game.after("u") == game
}

test "nothing changes once the game is lost" {
  game = game_of(sample).after("<____")
  expect game.after("vx>^__") == game
}

test "the ride starts only from the last stitch" {
  expect game_of(sample).after("!").phase is :fleeing(_)
  expect game_of(sample).after("v_>!").phase is :fleeing(_)
  expect game_of(sample).after("v_^!").phase is :fleeing(_)
  expect game_of(sample).after("v_!").phase == :holding_on
}

test "a grub that waits on the last stitch is carried off with it" {
  game = game_of(sample).after("v" + "_".repeat(12))
  expect game.phase == :holding_on and game.yarn.is_unraveled()
}

test "a grub that jumps as the last stitch goes misses the ride" {
  expect game_of(sample).after("v" + "_".repeat(11) + ".....^____").phase == :lost(:fell)
}

test "the ride lands on the hem of the sweater that was previewed, whatever is pressed" {
  before = game_of(sample).after("v_>x<")
  game = before.after("!x^>_xv<___x^_")
  expect game.phase == :climbing and game.grub.underfoot() == Spot { column: 1, row: 0 }
  expect game.new_sweater() == before.new_sweater() and game.yarn.knitted() == 11
}

test "the new sweater can't be nibbled" {
  expect game_of(sample).after("v_!______x^.x_x").yarn.bites() == 0
}

test "a gap that's too tall is closed by a bite, and the top row wins" {
  climb = "!______^___^___^___<^___"
  stuck = game_of(sample).after("v_" + climb)
  expect stuck.phase == :climbing and stuck.grub.underfoot().row == 1
  expect game_of(sample).after("v_x" + climb).phase == :won
}

test "falling off the new sweater loses" {
  expect game_of(["CnC", "GGG", "GGG"], 3).after("vv!______<__").phase == :lost(:fell)
}

test "a win is final" {
  game = game_of(["CC"]).after("!_____.")
  expect game.phase == :won and game.after("v>^__") == game
}
