import ./cloth { unravel_chart }
import ./helpers { chart_of }

// A stitch is pulled at every tenth tick.
fn game_of(chart: [Str], new_width: Width = 2) -> Game {
  rules = Rules { old_width: chart[0].size, new_width, appetite: 2, ticks_per_stitch: 10 }
  Game.new(unravel_chart(chart), rules)
}

// In `moves`, ^ jumps, v drops, < and > step, x nibbles, ! rides, a dot is a tick and _ is ten
// ticks.
fn Game.after(self, moves: Str) -> Game {
  var game = self
  for move in moves.chars {
    match move {
      '^' => game.act(:jump)
      'v' => game.act(:drop)
      '<' => game.act(:step(:left))
      '>' => game.act(:step(:right))
      'x' => game.act(:nibble)
      '!' => game.act(:ride)
      '_' => for _ in 0..10 { game.tick() }
      else => game.tick()
    }
  }

  game
}

const sample: [Str; 3] = ["CCCC", "ntpm", "GGGG"]

test "nothing unravels until the first action" {
  expect game_of(sample).after("_____").yarn.pulled == 0
  expect game_of(sample).after("<__.........").yarn.pulled == 2
}

test "the grub is lost when the stitch under it is pulled, and no sooner" {
  game = game_of(sample).after("<___.........")
  expect game.phase is :fleeing(_) and game.after(".").phase == :lost(:unraveled)
}

test "a grub in the air isn't caught, but has nothing to land on" {
  game = game_of(sample).after("<___.....^___")
  expect game.phase is :fleeing(_) and game.grub.underfoot() == Spot { column: 0, row: 0 }
}

test "falling past the hem loses" {
  expect game_of(["CC", "nn", "nG"]).after("v__").phase == :lost(:fell)
}

test "a nibble takes the stitch behind the grub, and the preview shows it at once" {
  game = game_of(sample).after("v_>")
  expect chart_of(game.new_sweater()) == ["GG", "GG", "pm", "tn", "CC", "CC"]
  expect chart_of(game.after("x").old_sweater()) == ["CCC ", "n pm", "GGGG"]
  expect chart_of(game.after("x").new_sweater()) == ["G ", "GG", "mG", "pn", "CC", "CC"]
}

test "the grub can nibble in the air" {
  expect chart_of(game_of(sample).after("vx").old_sweater()) == [" CCC", "ntpm", "GGGG"]
}

test "thin air, a hole and a pulled stitch cost no bite" {
  expect game_of(sample).after("x").yarn.bites() == 0
  expect game_of(sample).after("v_xx").yarn.bites() == 1
  expect game_of(sample).after("v_____x").yarn.bites() == 0
}

test "a full grub eats no more" {
  expect chart_of(game_of(sample).after("v_x>x>x").old_sweater()) == ["CCC ", "  pm", "GGGG"]
}

test "nothing changes once the game is lost" {
  game = game_of(sample).after("<____")
  expect game.after("vx>^__") == game
}

test "the ride starts only from the last stitch" {
  expect game_of(sample).after("!").phase is :fleeing(_)
  expect game_of(sample).after("v_>!").phase is :fleeing(_)
  expect game_of(sample).after("v_^!").phase is :fleeing(_)
  expect game_of(sample).after("v_!").phase == :holding_on
}

test "a grub that waits on the last stitch is carried off with it" {
  game = game_of(sample).after("v" + "_".repeat(12))
  expect game.phase == :holding_on and game.yarn.is_unraveled()
}

test "a grub that jumps as the last stitch goes misses the ride" {
  expect game_of(sample).after("v" + "_".repeat(11) + ".....^____").phase == :lost(:fell)
}

test "the ride lands on the hem of the sweater that was previewed, whatever is pressed" {
  before = game_of(sample).after("v_>x<")
  game = before.after("!x^>_xv<___x^_")
  expect game.phase == :climbing and game.grub.underfoot() == Spot { column: 1, row: 0 }
  expect game.new_sweater() == before.new_sweater() and game.yarn.knitted() == 11
}

test "the new sweater can't be nibbled" {
  expect game_of(sample).after("v_!______x^.x_x").yarn.bites() == 0
}

test "a gap that's too tall is closed by a bite, and the top row wins" {
  climb = "!______^___^___^___<^___"
  stuck = game_of(sample).after("v_" + climb)
  expect stuck.phase == :climbing and stuck.grub.underfoot().row == 1
  expect game_of(sample).after("v_x" + climb).phase == :won
}

test "falling off the new sweater loses" {
  expect game_of(["CnC", "GGG", "GGG"], 3).after("vv!______<__").phase == :lost(:fell)
}

test "a win is final" {
  game = game_of(["CC"]).after("!_____.")
  expect game.phase == :won and game.after("v>^__") == game
}
