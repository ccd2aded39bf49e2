// The marks on one old sweater. They're only a plan, and the game knows nothing about them.
import ./game { Game }
import ./yarn { Yarn }

// `marks` are counted along the yarn. One on a stitch that's been eaten or pulled doesn't count,
// but is kept for the next attempt.
pub type Chalk { pub readonly marks: Set<Size> = Set() }

pub fn Chalk.new() -> Chalk { Chalk {} }

// Returns how many bites would be left after the marks that count, which is below 0 if there are
// too many.
pub fn Chalk.spare_bites(self, game: Game) -> Int {
  game.rules.appetite - game.yarn.without(@marks).bites()
}

// Returns the yarn after the real bites and the marks that count, or without any of the marks if
// there are too many.
pub fn Chalk.planned_yarn(self, game: Game) -> Yarn {
  if @spare_bites(game) < 0 { game.yarn } else { game.yarn.without(@marks) }
}

pub fn Chalk.can_mark(self, index: Size, game: Game) -> Bool {
  game.yarn.has(index) and not @marks.has(index) and @spare_bites(game) > 0
}

pub type Toggle = done | ignored | refused

// Marks a stitch or rubs its mark out. It ignores a gap, and refuses a mark that has no bite left.
pub fn Chalk.toggle(edit self, index: Size, game: Game) -> Toggle {
  if not game.yarn.has(index) { return :ignored }
  if @marks.swap_remove(index) { return :done }
  if not @can_mark(index, game) { return :refused }
  @marks.add(index)
  :done
}
