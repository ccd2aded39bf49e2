// One attempt at one sweater. This knows nothing about the screen, and time passes in ticks.
import ./cloth { Cloth, Spot, Width }
import ./color { Color }
import ./grub { Grub, Side, has_right_footing }
import ./yarn { Yarn }

pub const tick_time = 50ms

// `appetite` is how many stitches the grub can eat.
pub data Rules { old_width: Width, new_width: Width, appetite: Size, ticks_per_stitch: Size }

pub type Action = step(Side) | jump | drop | nibble

// `unraveled` means that the stitch under the grub was pulled out.
pub type Loss = unraveled | fell

// Nothing moves until the first action. While the grub flees, `ticks` counts up to the next pull.
pub type Phase = waiting | fleeing(ticks: Size) | lost(Loss)

pub type Game {
  pub readonly rules: Rules,
  pub readonly yarn: Yarn,
  pub readonly grub: Grub,
  pub readonly phase: Phase = :waiting,
}
  claim @yarn.bites() <= @rules.appetite
  claim if @phase is :waiting | :fleeing(_) {
    has_right_footing(@grub, @yarn.old_sweater(@rules.old_width))
  }

// `colors` is in unraveling order. The grub starts at the end of the collar that goes last.
pub fn Game.new(colors: [Color], rules: Rules) -> Game {
  claim result.phase is :waiting and result.rules == rules and result.yarn == Yarn.new(colors)

  yarn = Yarn.new(colors)
  sweater = yarn.old_sweater(rules.old_width)
  Game { rules, yarn, grub: Grub.above(Spot { column: 0, row: sweater.height() - 1 }, sweater) }
}

pub fn Game.old_sweater(self) -> Cloth { @yarn.old_sweater(@rules.old_width) }

pub fn Game.new_sweater(self) -> Cloth { @yarn.new_sweater(@rules.new_width) }

pub fn Game.is_full(self) -> Bool { @yarn.bites() >= @rules.appetite }

// Returns the stitch that a nibble would take now, which is the one that the grub is in front of.
pub fn Game.mouthful(self) -> Size? {
  claim if result is some(index) { @yarn.has(index) and not @is_full() }

  if @phase is not (:waiting | :fleeing(_)) or @is_full() { return none }
  index = try @old_sweater().index_at(@grub.spot)
  if @yarn.has(index) { index } else { none }
}

pub fn Game.act(edit self, action: Action) {
  claim @rules == old @rules

  // A nibble eats exactly the mouthful, and no other action touches the yarn.
  claim if action is :nibble and (old self).mouthful() is some(index) {
    @yarn.stitches == (old @yarn.stitches).with_item_at(index, (old @yarn.stitches)[index].eaten())
  } else {
    @yarn == old @yarn
  }

  if @phase is :waiting { @phase = :fleeing(0) }
  if @phase is not :fleeing(_) { return }
  match action {
    :step(side) => @grub.step(side, @yarn.old_sweater(@rules.old_width))
    :jump => @grub.jump(@yarn.old_sweater(@rules.old_width))
    :drop => @grub.drop(@yarn.old_sweater(@rules.old_width))
    :nibble => if @mouthful() is some(index) {
      @yarn.bite(index)
      @grub.settle(@yarn.old_sweater(@rules.old_width))
    }
  }
}

pub fn Game.tick(edit self) {
  // Time never changes what the new sweater will be.
  claim @rules == old @rules and @yarn.stitches == old @yarn.stitches

  match @phase {
    :waiting | :lost(_) => {}
    :fleeing(ticks) => {
      is_due = ticks + 1 >= @rules.ticks_per_stitch
      @phase = :fleeing(if is_due { 0 } else { ticks + 1 })
      if is_due and not @yarn.is_unraveled() {
        is_caught = @is_standing_on(@yarn.pulled)
        @yarn.pull()
        if is_caught {
          @phase = :lost(:unraveled)
          return
        }
      }

      @grub.tick(@yarn.old_sweater(@rules.old_width))
      if @grub.has_fallen_off() { @phase = :lost(:fell) }
    }
  }
}

fn Game.is_standing_on(self, index: Int) -> Bool {
  @grub.is_standing() and @old_sweater().index_at(@grub.underfoot()) == index
}
