// The one length of yarn that both sweaters are made of. They're worked out from it whenever
// they're needed, so neither can fall behind a bite.
import ./cloth { Cloth, Width }
import ./color { Color }

pub data Stitch { color: Color, is_eaten: Bool = false }

pub spec fn Stitch.eaten(self) -> Stitch { Stitch { color: @color, is_eaten: true } }

// `stitches` is in unraveling order, and the first `pulled` of them have left the old sweater.
pub type Yarn { pub readonly stitches: List<Stitch>, pub readonly pulled: Size = 0 }
  claim @pulled <= @stitches.size

pub fn Yarn.new(colors: [Color]) -> Yarn {
  claim result.pulled == 0 and result.stitches.size == colors.size
  claim every i in 0..colors.size { result.stitches[i] == Stitch { color: colors[i] } }

  Yarn { stitches: colors.map(color => Stitch { color }) }
}

pub fn Yarn.bites(self) -> Size { @stitches.count(stitch => stitch.is_eaten) }

pub fn Yarn.is_unraveled(self) -> Bool { @pulled == @stitches.size }

// Returns whether this stitch is still in the old sweater.
pub fn Yarn.has(self, index: Size) -> Bool {
  @pulled <= index < @stitches.size and not @stitches[index].is_eaten
}

// Returns where this stitch goes along the new sweater's yarn.
pub fn Yarn.new_index(self, index: Size) -> Size {
  require index <= @stitches.size

  @stitches[..index].count(stitch => not stitch.is_eaten)
}

// Returns how many of the new sweater's stitches have been knitted.
pub fn Yarn.knitted(self) -> Size {
  claim result == @stitches[..@pulled].count(stitch => not stitch.is_eaten)

  @new_index(@pulled)
}

pub fn Yarn.old_sweater(self, width: Width) -> Cloth {
  claim result.width == width and result.starts_at == :collar
  claim result.stitches.size == @stitches.size
  claim every i in 0..@stitches.size {
    result.stitches[i]
      == if i < @pulled or @stitches[i].is_eaten { none } else { @stitches[i].color }
  }

  stitches =
    List.filled_by(@stitches.size, i => if @has(i) { some(@stitches[i].color) } else { none })
  Cloth { stitches, width, starts_at: :collar }
}

// Returns the whole of the new sweater, including the part that's still to be knitted.
pub fn Yarn.new_sweater(self, width: Width) -> Cloth {
  claim result.width == width and result.starts_at == :hem

  // It's short by one stitch for each bite, and each stitch moves back by the bites before it.
  claim result.stitches.size == @stitches.size - @bites() and @knitted() <= result.stitches.size
  claim every i in 0..@stitches.size {
    if not @stitches[i].is_eaten {
      result.stitches[i - @stitches[..i].count(stitch => stitch.is_eaten)] == @stitches[i].color
    }
  }

  prove every i in 0..@stitches.size {
    if not @stitches[i].is_eaten {
      place = i - @stitches[..i].count(stitch => stitch.is_eaten)
      0 <= place < uneaten(@stitches).size and uneaten(@stitches)[place] == @stitches[i]
    }
  } by {
    split_at(@stitches, i)
  }

  kept = @stitches.filter(stitch => not stitch.is_eaten)
  Cloth { stitches: kept.map(stitch => some(stitch.color)), width, starts_at: :hem }
}

pub fn Yarn.pull(edit self, count: Size = 1) {
  require count <= @stitches.size - @pulled
  claim @stitches == old @stitches and @pulled == old @pulled + count

  @pulled += count
}

pub fn Yarn.bite(edit self, index: Size) {
  require @has(index)
  claim @pulled == old @pulled and @bites() == (old self).bites() + 1
  claim @stitches == (old @stitches).with_item_at(index, (old @stitches)[index].eaten())

  // The new sweater closes up over that one stitch, which hadn't been knitted yet.
  spec place = (old self).new_index(index)
  claim every width: Width {
    before = (old self).new_sweater(width).stitches
    @new_sweater(width).stitches == before[..place] + before[place + 1..]
  }

  claim @knitted() == (old self).knitted() and @knitted() <= place

  spec whole = @stitches
  proof split_at(@stitches, index)
  @stitches[index].is_eaten = true
  proof split_at(@stitches, index)
  prove @stitches[..index] == whole[..index] and @stitches[index + 1..] == whole[index + 1..]
  prove uneaten(@stitches) == uneaten(whole)[..place] + uneaten(whole)[place + 1..]
}

// Puts an eaten stitch back in its hole, which the unraveling mustn't have passed.
pub fn Yarn.mend(edit self, index: Size) {
  proved require @pulled <= index < @stitches.size and @stitches[index].is_eaten
  claim @pulled == old @pulled and @bites() == (old self).bites() - 1
  claim @stitches
    == (old @stitches).with_item_at(index, Stitch { color: (old @stitches)[index].color })

  // The new sweater opens up for that one stitch, after all that's been knitted.
  spec place = (old self).new_index(index)
  claim every width: Width {
    after = @new_sweater(width).stitches
    (old self).new_sweater(width).stitches == after[..place] + after[place + 1..]
  }

  claim @knitted() == (old self).knitted() and @knitted() <= place

  spec bitten = @stitches
  proof split_at(@stitches, index)
  @stitches[index].is_eaten = false
  proof split_at(@stitches, index)
  prove @stitches[..index] == bitten[..index] and @stitches[index + 1..] == bitten[index + 1..]
  prove uneaten(bitten) == uneaten(@stitches)[..place] + uneaten(@stitches)[place + 1..]
}

// Returns the yarn as it would be if those of these stitches that are still there were eaten.
pub fn Yarn.without(self, indexes: Set<Size>) -> Yarn {
  claim result.pulled == @pulled and result.stitches.size == @stitches.size
  claim every i in 0..@stitches.size {
    result.stitches[i]
      == if indexes.has(i) and i >= @pulled { @stitches[i].eaten() } else { @stitches[i] }
  }

  stitches = List.filled_by(@stitches.size, i => {
    Stitch { ..@stitches[i], is_eaten: @stitches[i].is_eaten or (indexes.has(i) and @has(i)) }
  })

  Yarn { stitches, pulled: @pulled }
}

spec fn uneaten(stitches: [Stitch]) -> [Stitch] { stitches.filter(stitch => not stitch.is_eaten) }

// The uneaten stitches are those before any one stitch, that one unless it's eaten, and those
// after.
proof fn split_at(stitches: [Stitch], index: Int) {
  require 0 <= index < stitches.size

  spec before = stitches[..index]
  spec after = stitches[index + 1..]
  claim uneaten(before).size == index - before.count(stitch => stitch.is_eaten)
  claim uneaten(before).size == before.count(stitch => not stitch.is_eaten)
  claim if stitches[index].is_eaten { uneaten(stitches) == uneaten(before) + uneaten(after) }
  claim if not stitches[index].is_eaten {
    uneaten(stitches) == uneaten(before) + [stitches[index]] + uneaten(after)
  }
}
