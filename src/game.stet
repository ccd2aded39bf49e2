// One attempt at one sweater. This knows nothing about the screen, and time passes in ticks.
import ./cloth { Cloth, Spot, Width }
import ./color { Color }
import ./grub { Grub, Side, has_right_footing, keeps_to_its_leap }
import ./reach { has_every_foothold, is_confined }
import ./yarn { Yarn }

pub const tick_time = 50ms

// The ride pulls what's left of the yarn, this many stitches at a tick, and then swings across.
const ride_stitches_per_tick = 4
pub const swing_ticks = 36

// `appetite` is how many stitches the grub can eat.
pub data Rules { old_width: Width, new_width: Width, appetite: Size, ticks_per_stitch: Size }

pub type Action = step(Side) | jump | drop | nibble | ride

// `unraveled` means that the stitch under the grub was pulled out.
pub type Loss = unraveled | fell

pub type Phase =
  | waiting                // Nothing moves until the first action.
  | fleeing(ticks: Size)   // `ticks` counts up to the next pull.
  | holding_on             // The grub has the yarn's end, and the rest is pulled quickly.
  | swinging(ticks: Size)  // `ticks` counts up to the landing.
  | climbing
  | won
  | lost(Loss)

// The only way to win is to flee, ride and climb, in that order.
spec fn may_follow(before: Phase, after: Phase) -> Bool {
  match after {
    :waiting => before is :waiting
    :fleeing(_) => before is :waiting | :fleeing(_)
    :holding_on => before is :waiting | :fleeing(_) | :holding_on
    :swinging(_) => before is :holding_on | :swinging(_)
    :climbing => before is :swinging(_) | :climbing
    :won => before is :climbing | :won
    :lost(_) => before is :fleeing(_) | :climbing | :lost(_)
  }
}

// `meal` has the eaten stitches, counted along the yarn, in the order that they were eaten.
pub type Game {
  pub readonly rules: Rules,
  pub readonly yarn: Yarn,
  pub readonly meal: List<Size> = [],
  pub readonly grub: Grub,
  pub readonly phase: Phase = :waiting,
}
  claim @yarn.bites() <= @rules.appetite

  // The yarn shows just the bites in the meal, and keeps its colors. So one that's been taken back
  // leaves no trace in either sweater, or in the count of bites.
  claim @meal.size == @yarn.bites()
  claim every index in @meal {
    index < @yarn.stitches.size and @meal.count(other => other == index) == 1
  }
  claim every i in 0..@yarn.stitches.size { @yarn.stitches[i].is_eaten == @meal.has(i) }
  claim every method {
    @yarn.stitches.size == old @yarn.stitches.size and every i in 0..@yarn.stitches.size {
      @yarn.stitches[i].color == (old @yarn.stitches)[i].color
    }
  }

  claim if @phase is :waiting | :fleeing(_) {
    has_right_footing(@grub, @yarn.old_sweater(@rules.old_width))
  }
  claim if @phase is :swinging(_) | :climbing | :won { @yarn.is_unraveled() }
  claim if @phase is :climbing | :won {
    has_right_footing(@grub, @yarn.new_sweater(@rules.new_width))
  }
  claim if @phase is :won {
    @grub.motion is :standing and @grub.spot.row == @yarn.new_sweater(@rules.new_width).height()
  }

  // The climb never gets to any wool but what the preview finds (see a_win_needs_an_open_way).
  claim if @phase is :climbing | :won {
    sweater = @yarn.new_sweater(@rules.new_width)
    every footholds: Set<Spot> {
      if has_every_foothold(footholds, sweater) { is_confined(@grub, footholds, sweater) }
    }
  }

  claim every method { @rules == old @rules and may_follow(old @phase, @phase) }

  // A stitch that's been pulled stays pulled, and what's already knitted never changes.
  claim every method { @yarn.pulled >= old @yarn.pulled }
  claim every method {
    knitted = (old @yarn).knitted()
    @yarn.knitted() >= knitted
      and @new_sweater().stitches[..knitted] == (old self).new_sweater().stitches[..knitted]
  }

  // From the start of the ride, the new sweater stays as it was last previewed.
  claim every method {
    if old @phase is not (:waiting | :fleeing(_)) { @new_sweater() == (old self).new_sweater() }
  }

  // An ending is final.
  claim every method {
    if old @phase is :won | :lost(_) { self == old self }
  }

  // Only the ride takes the grub further than a leap.
  claim every method {
    keeps_to_its_leap(old @grub, @grub) or (old @phase is :swinging(_) and @phase is :climbing)
  }

// `colors` is in unraveling order. The grub starts at the end of the collar that goes last.
pub fn Game.new(colors: [Color], rules: Rules) -> Game {
  claim result.phase is :waiting and result.rules == rules and result.yarn == Yarn.new(colors)

  yarn = Yarn.new(colors)
  sweater = yarn.old_sweater(rules.old_width)
  Game { rules, yarn, grub: Grub.above(Spot { column: 0, row: sweater.height() - 1 }, sweater) }
}

pub fn Game.old_sweater(self) -> Cloth { @yarn.old_sweater(@rules.old_width) }

pub fn Game.new_sweater(self) -> Cloth { @yarn.new_sweater(@rules.new_width) }

pub fn Game.is_full(self) -> Bool { @yarn.bites() >= @rules.appetite }

// Returns the stitch that a nibble would take now, which is the one that the grub is in front of.
pub fn Game.mouthful(self) -> Size? {
  claim if result is some(index) {
    @yarn.has(index) and @old_sweater().index_at(@grub.spot) == index
  }

  claim (result is not none)
    == (@phase is :waiting | :fleeing(_)
      and @yarn.bites() < @rules.appetite
      and @old_sweater().color_at(@grub.spot) is not none)

  if @phase is not (:waiting | :fleeing(_)) or @is_full() { return none }
  index = try @old_sweater().index_at(@grub.spot)
  if @yarn.has(index) { index } else { none }
}

// Returns where the mouthful is along the new sweater's yarn, which is what the preview marks.
pub fn Game.marked_stitch(self) -> Size? { @mouthful().map(index => @yarn.new_index(index)) }

// Returns whether the grub is standing on the old sweater's last stitch.
pub fn Game.can_ride(self) -> Bool {
  claim result
    == (@phase is :waiting | :fleeing(_)
      and @grub.motion is :standing
      and @old_sweater().index_at(@grub.underfoot()) == @yarn.stitches.size - 1)

  @phase is :waiting | :fleeing(_) and @is_standing_on(@yarn.stitches.size - 1)
}

pub fn Game.act(edit self, action: Action) {
  claim (@phase is :holding_on)
    == (old @phase is :holding_on or (action is :ride and (old self).can_ride()))
  claim if old @phase is :climbing { (@phase is :won) == is_on_collar(@grub, @new_sweater()) }

  // The first action starts the unraveling, so the grub gets no move for free.
  claim @phase is not :waiting

  // No action loses the game, or holds up or hurries the next pull.
  claim if @phase is :lost(_) { old @phase is :lost(_) }
  claim if @phase is :fleeing(ticks) {
    old @phase == @phase or (old @phase is :waiting and ticks == 0)
  }

  // A nibble eats exactly the mouthful, and no other action touches the yarn.
  claim @yarn.pulled == old @yarn.pulled
  claim if action is :nibble and (old self).mouthful() is some(index) {
    @yarn.stitches == (old @yarn.stitches).with_item_at(index, (old @yarn.stitches)[index].eaten())
  } else {
    @yarn == old @yarn
  }

  claim if action is :nibble and (old self).mouthful() is some(index) {
    @meal == old @meal + [index]
  } else {
    @meal == old @meal
  }

  // The new sweater closes up over the very stitch that was marked.
  spec before = (old self).new_sweater().stitches
  claim if action is :nibble and (old self).marked_stitch() is some(place) {
    @new_sweater().stitches == before[..place] + before[place + 1..]
  } else {
    @new_sweater().stitches == before
  }

  // Only a step or a drop moves the grub at once, and by one stitch. So it never goes down through
  // wool unless it's asked to.
  claim (@grub.spot.column - old @grub.spot.column).abs() <= if action is :step(_) { 1 } else { 0 }
  claim 0 <= old @grub.spot.row - @grub.spot.row <= if action is :drop { 1 } else { 0 }

  // While the grub flees or climbs, a move is never ignored.
  claim if old @phase is :waiting | :fleeing(_) | :climbing {
    (column, row) = (old @grub.spot.column, old @grub.spot.row)
    width = if old @phase is :climbing { @rules.new_width } else { @rules.old_width }
    match action {
      :step(side) => if old @grub.moves_left > 0 and 0 <= column + side.step < width {
        @grub.spot.column == column + side.step
      }
      :jump => if old @grub.motion is :standing { @grub.motion is :rising(_, _) }
      :drop => if old @grub.motion is :standing and row > 1 { @grub.spot.row == row - 1 }
      :nibble | :ride => true
    }
  }

  if @phase is :waiting { @phase = :fleeing(0) }
  if @phase is not (:fleeing(_) | :climbing) { return }
  sweater = if @phase is :climbing { @new_sweater() } else { @old_sweater() }
  match action {
    :step(side) => @grub.step(side, sweater)
    :jump => @grub.jump(sweater)
    :drop => @grub.drop(sweater)
    :ride => if @can_ride() { @phase = :holding_on }
    :nibble => if @mouthful() is some(index) {
      @yarn.bite(index)
      @meal.push(index)
      @grub.settle(@yarn.old_sweater(@rules.old_width))
    }
  }

  if @phase is :climbing and is_on_collar(@grub, sweater) { @phase = :won }
}

// Once the unraveling has passed a hole, its stitch could only go back among the knitted ones.
pub fn Game.can_take_back(self) -> Bool {
  @phase is :fleeing(_) and @meal.last() is some(index) and index >= @yarn.pulled
}

// Takes back the latest bite, if it can. This isn't an action, since it never starts the game.
pub fn Game.take_back(edit self) {
  claim if old @phase is :fleeing(_)
      and (old @meal).last() is some(index)
      and index >= old @yarn.pulled {
    @meal + [index] == old @meal and @yarn.has(index)
  } else {
    self == old self
  }

  // It never takes the grub to another spot, or holds up or hurries the next pull.
  claim @grub.spot == old @grub.spot
  claim @phase == old @phase and @yarn.pulled == old @yarn.pulled
  claim @yarn.knitted() == (old @yarn).knitted()

  if @can_take_back() and @meal.pop() is some(index) {
    @yarn.mend(index)
    @grub.settle(@yarn.old_sweater(@rules.old_width))
  }
}

pub fn Game.tick(edit self) {
  claim if @phase is :holding_on { old @phase is :holding_on or (old self).can_ride() }

  // The climb starts on the new sweater's first stitch. Otherwise the grub moves a row at most.
  claim if @phase is :climbing and old @phase is not :climbing {
    @grub.underfoot() == Spot { column: @rules.new_width - 1, row: 0 }
  } else {
    @grub.spot.column == old @grub.spot.column and (@grub.spot.row - old @grub.spot.row).abs() <= 1
  }

  // It never falls through wool that's still there.
  claim if old @phase is :fleeing(_) and @old_sweater().is_woolly_at((old @grub).underfoot()) {
    @grub.spot.row >= old @grub.spot.row
  }

  claim if old @phase is :climbing and @new_sweater().is_woolly_at((old @grub).underfoot()) {
    @grub.spot.row >= old @grub.spot.row
  }

  // Time never changes what the new sweater will be.
  claim @yarn.stitches == old @yarn.stitches and @meal == old @meal

  // Nothing happens before the first action, and then the stitches go one by one at a steady pace.
  claim if old @phase is :waiting { self == old self }
  claim if old @phase is :fleeing(ticks) and not (old @yarn).is_unraveled() {
    is_due = ticks + 1 >= @rules.ticks_per_stitch
    @yarn.pulled == old @yarn.pulled + (if is_due { 1 } else { 0 })
      and if @phase is :fleeing(next) {
        next == if is_due { 0 } else { ticks + 1 }
      }
  }

  // The grub is caught just when the stitch that it stands on is pulled, and the last stitch takes
  // it for the ride instead. The only other way to lose is to fall past a hem.
  claim if old @phase is :fleeing(_) {
    is_caught = @yarn.pulled > old @yarn.pulled
      and old @grub.motion is :standing
      and (old self).old_sweater().index_at((old @grub).underfoot()) == old @yarn.pulled
    if is_caught {
      @phase == if @yarn.pulled == @yarn.stitches.size { :holding_on } else { :lost(:unraveled) }
    } else if @grub.spot.row < 0 {
      @phase == :lost(:fell)
    } else {
      @phase is :fleeing(_)
    }
  }

  claim if old @phase is :climbing {
    @phase
      == if is_on_collar(@grub, @new_sweater()) {
        :won
      } else if @grub.spot.row < 0 {
        :lost(:fell)
      } else {
        :climbing
      }
  }

  match @phase {
    :waiting | :won | :lost(_) => {}
    :fleeing(ticks) => @flee(ticks + 1)
    :holding_on => if @yarn.is_unraveled() {
      @phase = :swinging(0)
    } else {
      @yarn.pull(min(ride_stitches_per_tick, @yarn.stitches.size - @yarn.pulled))
    }
    :swinging(ticks) if ticks < swing_ticks => @phase = :swinging(ticks + 1)
    :swinging(_) => {
      sweater = @new_sweater()
      @grub = Grub.above(landing(sweater), sweater)
      @phase = :climbing
    }
    :climbing => {
      sweater = @new_sweater()
      @grub.tick(sweater)
      if @grub.has_fallen_off() { @phase = :lost(:fell) }
      if is_on_collar(@grub, sweater) { @phase = :won }
    }
  }
}

// Pulls the next stitch if it's due, and moves the grub on by a tick.
fn Game.flee(edit self, ticks: Size) {
  require @phase is :fleeing(_)

  is_due = ticks >= @rules.ticks_per_stitch and not @yarn.is_unraveled()
  if is_due and @is_standing_on(@yarn.pulled) {
    // The last stitch takes the grub along for the ride.
    @phase = if @can_ride() { :holding_on } else { :lost(:unraveled) }
    @yarn.pull()
    return
  }

  if is_due { @yarn.pull() }
  @grub.tick(@yarn.old_sweater(@rules.old_width))
  @phase = if @grub.has_fallen_off() {
    :lost(:fell)
  } else {
    :fleeing(if is_due { 0 } else { ticks })
  }
}

fn Game.is_standing_on(self, index: Int) -> Bool {
  @grub.is_standing() and @old_sweater().index_at(@grub.underfoot()) == index
}

// The ride ends on the new sweater's first stitch.
pub fn landing(sweater: Cloth) -> Spot { Spot { column: sweater.width - 1, row: 0 } }

fn is_on_collar(grub: Grub, sweater: Cloth) -> Bool {
  claim result == (grub.motion is :standing and grub.spot.row == sweater.height())

  grub.is_standing() and grub.underfoot().row == sweater.height() - 1
}
