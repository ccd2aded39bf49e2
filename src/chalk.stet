// The marks on one old sweater. They're only a plan, and the game knows nothing about them.
import ./game { Game }
import ./yarn { Stitch, Yarn }

// Each of `marks` is a stitch's index along the yarn.
pub type Chalk { marks: Set<Size> = Set() }

pub fn Chalk.new() -> Chalk { Chalk {} }

// Returns whether this stitch has a mark that counts. One on a stitch that's been eaten or pulled
// doesn't, but is kept for the next attempt.
pub fn Chalk.counts(self, index: Size, game: Game) -> Bool {
  @marks.has(index) and game.yarn.has(index)
}

pub fn Chalk.counted_marks(self, game: Game) -> List<Size> {
  @marks.keys().filter(index => @counts(index, game))
}

// Returns how many bites would be left after the marks that count, which is below 0 if there are
// too many.
pub fn Chalk.spare_bites(self, game: Game) -> Int {
  spec indexes = range_list(0, game.yarn.stitches.size)
  claim result
    == game.rules.appetite
      - game.yarn.bites()
      - indexes.count(i => @marks.has(i) and game.yarn.has(i))

  game.rules.appetite - game.yarn.without(@marks).bites()
}

pub fn Chalk.has_too_many_marks(self, game: Game) -> Bool { @spare_bites(game) < 0 }

// Returns the yarn after the real bites and the marks that count, or without any of the marks if
// there are too many.
pub fn Chalk.planned_yarn(self, game: Game) -> Yarn {
  // It never takes more bites than the grub has.
  claim result.bites() <= game.rules.appetite

  if @has_too_many_marks(game) { game.yarn } else { game.yarn.without(@marks) }
}

pub fn Chalk.can_mark(self, index: Size, game: Game) -> Bool {
  game.yarn.has(index) and not @marks.has(index) and @spare_bites(game) > 0
}

pub type Toggle = done | ignored | refused

// Marks a stitch or rubs its mark out. It ignores a gap, and refuses a mark that has no bite left.
pub fn Chalk.toggle(edit self, index: Size, game: Game) -> Toggle {
  claim every other: Size {
    if other != index { @marks.has(other) == (old @marks).has(other) }
  }

  claim (@marks.has(index) != (old @marks).has(index)) == (result is :done)
  claim (result is :ignored) == not game.yarn.has(index)
  claim (result is :refused)
    == (game.yarn.has(index) and not (old @marks).has(index) and (old self).spare_bites(game) <= 0)

  if not game.yarn.has(index) { return :ignored }
  if @marks.swap_remove(index) { return :done }
  if not @can_mark(index, game) { return :refused }
  @marks.add(index)
  :done
}

// Returns the stitches after these are eaten in turn, each just as Game.act claims of a nibble.
spec fn after_eating(stitches: [Stitch], meal: [Size]) -> [Stitch] {
  claim result.size == stitches.size
  claim every i in 0..stitches.size {
    result[i] == if meal.any(index => index == i) { stitches[i].eaten() } else { stitches[i] }
  }

  last = meal.last() else return stitches
  before = after_eating(stitches, meal[..meal.size - 1])
  if last < before.size { before.with_item_at(last, before[last].eaten()) } else { before }
}

// If I eat just the stitches that the plan counted, in any order, I get the very sweater that it
// showed, however much has been pulled by then.
pub proof fn eating_the_marks_makes_the_planned_sweater(
  chalk: Chalk,
  game: Game,
  meal: [Size],
  later: Game,
) {
  require later.rules == game.rules
    and later.yarn.stitches == after_eating(game.yarn.stitches, meal)
  require every index: Size {
    meal.has(index)
      == (chalk.marks.has(index) and game.yarn.has(index) and chalk.spare_bites(game) >= 0)
  }

  claim later.new_sweater() == chalk.planned_yarn(game).new_sweater(game.rules.new_width)
}
