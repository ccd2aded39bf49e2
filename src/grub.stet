// How the grub moves on a cloth. It's always in front of one spot, and stands on the one below.
// Nothing blocks it, so it jumps up through wool and lands on top.
//
// A terminal doesn't say when a key is let go, so each sideways move is one key press. In the air
// the grub has a fixed number of those, so pressing faster doesn't take it further.
import ./cloth { Cloth, Spot }

pub const jump_height = 2
pub const moves_in_air = 2

const ticks_per_row_up = 2
const ticks_per_row_down = 5

// A slow player takes 8 ticks for a press. The grub hangs long enough for two of those after a
// jump, and for one after it steps off or drops through wool, with a little to spare.
const ticks_at_top = 16
const ticks_to_lose_grip = 10

pub table Side | step: Int {
  left         | -1
  right        | 1
}

// `ticks` counts down to the next change of row.
pub type Motion = standing | rising(rows: Int, ticks: Int) | falling(ticks: Int)

pub type Grub {
  pub readonly spot: Spot,
  pub readonly facing: Side = :left,
  pub readonly motion: Motion,
  pub readonly moves_left: Int = moves_in_air,
}
  claim 0 <= @moves_left <= 2
  claim if @motion is :rising(rows, _) { 1 <= rows <= 2 }
  claim every method { keeps_to_its_leap(old self, self) }

// Returns the highest row that the grub could be in before it next lands.
pub spec fn Grub.peak(self) -> Int {
  match @motion {
    :standing => @spot.row + 2
    :rising(rows, _) => @spot.row + rows
    :falling(_) => @spot.row
  }
}

// Only a landing gives the grub more height or more moves. So from one foothold to the next, it
// gets no more than two rows up and two columns across, however many moves that takes.
pub spec fn keeps_to_its_leap(before: Grub, after: Grub) -> Bool {
  moves_left = before.moves_left - (after.spot.column - before.spot.column).abs()
  if after.motion is :standing {
    after.spot.row <= before.peak() and moves_left >= 0
  } else {
    after.peak() <= before.peak() and after.moves_left <= moves_left
  }
}

// Unless it's on its way up, the grub is standing exactly when the color below it is woolly.
pub spec fn has_right_footing(grub: Grub, cloth: Cloth) -> Bool {
  grub.motion is :rising(_, _) or (grub.motion is :standing) == cloth.is_woolly_at(grub.underfoot())
}

// Puts the grub down on this spot, which it falls from if that isn't wool.
pub fn Grub.above(spot: Spot, cloth: Cloth) -> Grub {
  claim has_right_footing(result, cloth) and result.underfoot() == spot

  var grub = Grub { spot: spot.moved(0, 1), motion: :standing }
  grub.settle(cloth)
  grub
}

pub fn Grub.underfoot(self) -> Spot {
  claim result.column == @spot.column and result.row == @spot.row - 1

  @spot.moved(0, -1)
}

pub fn Grub.is_standing(self) -> Bool { @motion is :standing }

pub fn Grub.has_fallen_off(self) -> Bool { @spot.row < 0 }

pub fn Grub.step(edit self, side: Side, cloth: Cloth) {
  claim has_right_footing(self, cloth) and @spot.row == old @spot.row

  // It moves one column, unless it's out of moves or at the side of the cloth.
  spec wanted = (old @spot).column + if side == :left { -1 } else { 1 }
  claim @spot.column
    == if old @moves_left > 0 and 0 <= wanted < cloth.width { wanted } else { old @spot.column }

  @facing = side
  next = @spot.moved(side.step, 0)
  if @moves_left > 0 and 0 <= next.column < cloth.width {
    @spot = next
    @moves_left -= 1
  }

  @settle(cloth)
}

pub fn Grub.jump(edit self, cloth: Cloth) {
  claim has_right_footing(self, cloth) and @spot == old @spot
  claim if old @motion is :standing {
    @motion is :rising(_, _)
  } else {
    @motion == old @motion or @motion is :standing
  }

  // From the collar it only hops, since it would leave the screen and there's nothing up there.
  rows = if @spot.row < cloth.height() { jump_height } else { 1 }
  if @is_standing() { @motion = :rising(rows, 1) }
  @settle(cloth)
}

// Slips down through the wool underfoot, or cuts a jump short. It won't let go of the hem, so that
// one press too many doesn't lose the game.
pub fn Grub.drop(edit self, cloth: Cloth) {
  claim has_right_footing(self, cloth) and @motion is not :rising(_, _)
  claim @spot.column == old @spot.column
  claim @spot.row
    == old @spot.row - if old @motion is :standing and old @spot.row > 1 { 1 } else { 0 }

  if not @is_standing() {
    @motion = :falling(1)
  } else if @underfoot().row > 0 {
    @spot = @underfoot()
  }

  @settle(cloth)
}

pub fn Grub.tick(edit self, cloth: Cloth) {
  claim has_right_footing(self, cloth)

  // It never falls through wool.
  claim if has_right_footing(old self, cloth) and cloth.is_woolly_at((old self).underfoot()) {
    @spot.row >= (old @spot).row
  }

  claim (@spot.row - old @spot.row).abs() <= 1 and @spot.column == old @spot.column
  claim if old @motion is :standing { @spot == old @spot }

  match @motion {
    :standing => {}
    :rising(rows, ticks) if ticks > 1 => @motion = :rising(rows, ticks - 1)
    :rising(rows, _) => {
      @spot = @spot.moved(0, 1)
      @motion = if rows > 1 { :rising(rows - 1, ticks_per_row_up) } else { :falling(ticks_at_top) }
    }
    :falling(ticks) if ticks > 1 => @motion = :falling(ticks - 1)
    :falling(_) => {
      @spot = @underfoot()
      @motion = :falling(ticks_per_row_down)
    }
  }

  @settle(cloth)
}

// Lands the grub if there's wool underfoot, and lets it fall if there isn't.
pub fn Grub.settle(edit self, cloth: Cloth) {
  claim has_right_footing(self, cloth) and @spot == old @spot

  if @motion is :rising(_, _) { return }
  if cloth.is_woolly_at(@underfoot()) {
    @motion = :standing
    @moves_left = moves_in_air
  } else if @is_standing() {
    @motion = :falling(ticks_to_lose_grip)
  }
}
