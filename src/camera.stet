// Scrolls the close-up of the new sweater, which is taller than the screen.
import ./game { Game }

// The camera tries to keep this many rows of stitches in sight below the grub.
const rows_below = 3

// How many rows of stitches fit in the close-up.
const rows_in_sight = 10

// `scroll` is in rows of the screen, of which a stitch takes two. `target` is in rows of stitches.
pub type Camera { pub readonly scroll: Int = 0, target: Int = 0 }

pub fn Camera.new() -> Camera { Camera {} }

// Returns whether the whole of this row of stitches is in the close-up's 20 rows of the screen.
pub spec fn Camera.shows(self, row: Int) -> Bool {
  @scroll <= 2 * row and 2 * (row + 1) <= @scroll + 20
}

// Glides toward the grub. It ignores a jump until that lands, so that the view doesn't bob.
pub fn Camera.follow(edit self, game: Game) {
  claim if game.phase is :climbing | :won { @shows(game.grub.spot.row) }

  if game.phase is not (:climbing | :won) { return }

  // A jump at the collar takes the grub into the second row above it.
  highest = max(game.new_sweater().height() + 2 - rows_in_sight, 0)
  wanted = (game.grub.spot.row - rows_below).clamp(0, highest)
  if game.grub.is_standing() or wanted < @target { @target = wanted }
  @scroll += (2 * @target - @scroll).sign()
  @keep_in_sight(game)
}

// Scrolls just as far as it has to. With a key held down, the grub is faster than the glide.
pub fn Camera.keep_in_sight(edit self, game: Game) {
  claim if game.phase is :climbing | :won { @shows(game.grub.spot.row) }

  if game.phase is not (:climbing | :won) { return }
  row = game.grub.spot.row
  @scroll = @scroll.clamp(2 * (row + 1 - rows_in_sight), 2 * row)
}
