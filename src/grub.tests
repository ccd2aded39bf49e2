import ./bot
import ./color { Color }
import ./helpers { cloth_of }

// Starts on the bottom left stitch, and returns where the grub is standing once it has come to
// rest, or none if it fell off. In `moves`, ^ jumps, v drops, < and > step, and a dot is a tick.
fn landing(chart: [Str], moves: Str) -> (Int, Int)? {
  cloth = cloth_of(chart)
  var grub = Grub.above(Spot { column: 0, row: 0 }, cloth)
  for move in (moves + ".".repeat(100)).chars {
    match move {
      '^' => grub.jump(cloth)
      'v' => grub.drop(cloth)
      '<' => grub.step(:left, cloth)
      '>' => grub.step(:right, cloth)
      else => grub.tick(cloth)
    }
  }

  expect grub.is_standing() != grub.has_fallen_off()
  if grub.is_standing() { (grub.underfoot().column, grub.underfoot().row) } else { none }
}

test "cream, gold and rose hold the grub, and no other color does" {
  color = each(Color.all)
  holds = landing(["C{color.letter}"], ">") is not none
  expect holds == (color is :cream | :gold | :rose)
}

test "it walks along wool, and stops at the sides" {
  expect landing(["CGRC"], ">>>>>") == (3, 0)
  expect landing(["CGRC"], "><<") == (0, 0)
}

test "it jumps two rows, through anything, and no higher" {
  expect landing(["C", "n", "C"], "^") == (0, 2)
  expect landing(["C", "C", "C", "C"], "^") == (0, 2)
  expect landing(["n", "C", "C"], "^") == (0, 1)
  expect landing(["C", "n", "n", "C"], "^") == (0, 0)
}

test "a jump to wool two rows up lands at the third tick, without hanging" {
  cloth = cloth_of(["C", "n", "C"])
  var grub = Grub.above(Spot { column: 0, row: 0 }, cloth)
  grub.jump(cloth)
  for _ in 0..3 { grub.tick(cloth) }
  expect grub.is_standing() and grub.underfoot().row == 2
}

test "it can't jump again in the air" {
  expect landing(["C", "n", "n", "C"], "^.^.^.^.^") == (0, 0)
}

test "it moves two columns in the air, however fast the presses come" {
  moves = "^" + ".".repeat(each(0..=5)) + ">" + ".".repeat(each(0..=5)) + ">"
  expect landing(["nnCn", "nnnn", "Cnnn"], moves) == (2, 2)
  expect landing(["nnnC", "nnnn", "Cnnn"], moves + ">") is none
}

test "the longest leap needs its second move within 18 ticks of the jump" {
  chart = ["nnCn", "nnnn", "Cnnn"]
  expect landing(chart, "^>" + ".".repeat(18) + ">") == (2, 2)
  expect landing(chart, "^>" + ".".repeat(19) + ">") is none
}

test "every leap, and the walk over a gap, works at any steady pace up to the slowest" {
  // A press may just miss a tick, so one more is allowed for.
  pause = ".".repeat(each(0..=bot.slowest_pace + 1))
  (ledge, columns) = each(("Cnn", 0), ("nCn", 1), ("nnC", 2))
  leap = "^" + (pause + ">").repeat(columns)
  expect landing([ledge, "nnn", "Cnn"], leap) == (columns, 2)
  expect landing(["nnn", ledge, "Cnn"], leap) == (columns, 1)
  expect landing(["C" + ledge[1..]], leap) == (columns, 0)
  expect landing(["CnC"], ">" + pause + ">") == (2, 0)
}

test "stepping off a ledge uses one of those moves" {
  expect landing(["CnC"], ">>") == (2, 0)
  expect landing(["CnnC"], ">>>") is none
}

test "it drops to the next wool below, but never through the hem" {
  expect landing(["C", "C", "C"], "^....v") == (0, 1)
  expect landing(["C", "n", "C"], "^....v") == (0, 0)
  expect landing(["C", "C"], "vvv") == (0, 0)
}

test "it jumps no more than a row above the collar" {
  cloth = cloth_of(["C", "C"])
  var grub = Grub.above(Spot { column: 0, row: each(0, 1) }, cloth)
  grub.jump(cloth)
  for _ in 0..20 {
    grub.tick(cloth)
    expect grub.spot.row <= 3
  }
}

test "no key keeps it in the air for longer" {
  key = each(".", "^", "<", "v")
  cloth = cloth_of(["n", "n", "C"])
  var grub = Grub.above(Spot { column: 0, row: 0 }, cloth), ticks = 0
  grub.jump(cloth)
  while not grub.is_standing() and ticks < 100 {
    grub.tick(cloth)
    ticks += 1
    if grub.is_standing() { break }
    match key {
      "^" => grub.jump(cloth)
      "<" => grub.step(:left, cloth)
      "v" => grub.drop(cloth)
      else => {}
    }
  }

  expect ticks == if key == "v" { 2 } else { 24 }
}
