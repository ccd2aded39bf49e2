import ./bot
import ./game { tick_time }
import ./reach { Reach }
import ./yarn { Yarn }

test "every chart is a rectangle, with a solid collar and a woolly last stitch" {
  pattern = each(Pattern.all)
  expect pattern.chart().all(line => line.size == chart_width)
  colors = unravel_chart(pattern.chart())
  expect colors[colors.size - 1].is_woolly

  // However much of the collar is eaten, enough is left for a whole hem to land on.
  expect colors[..pattern.new_width + pattern.par + spare_bites].all(color => color.is_woolly)
}

// Tries every way to take at most `bites` more stitches, from `first` on.
fn can_be_opened(yarn: Yarn, width: Width, bites: Int, first: Size) -> Bool {
  if Reach.of(yarn.new_sweater(width)).is_climbable() { return true }
  if bites == 0 { return false }
  for index in first..yarn.stitches.size {
    // Eating any stitch of a run of wool, or of silk, makes the same course as eating its first.
    is_woolly = yarn.stitches[index].color.is_woolly
    if index > first and yarn.stitches[index - 1].color.is_woolly == is_woolly { continue }
    var bitten = yarn
    bitten.bite(index)
    if can_be_opened(bitten, width, bites - 1, index + 1) { return true }
  }

  false
}

test "par is the fewest bites that open a way up, and it's never 0" {
  pattern = each(Pattern.all)
  yarn = pattern.new_game().yarn
  expect pattern.par > 0 and not can_be_opened(yarn, pattern.new_width, pattern.par - 1, 0)
  expect can_be_opened(yarn, pattern.new_width, pattern.par, 0)
}

test "every sweater can be won at par, at a steady 0.25 s to 0.4 s a press" {
  pattern = each(Pattern.all)
  pace = each(bot.ticks_per_press..=bot.slowest_pace)
  expect tick_time * bot.ticks_per_press == 250ms and tick_time * bot.slowest_pace == 400ms
  expect par_meal(pattern).size == pattern.par
  expect bot.play(pattern.new_game(), par_meal(pattern), pace) is not none
}
