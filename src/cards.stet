// The boxes that are laid over the game: the rules, whether to quit, and how an attempt ended.
import colors { ColorSupport }
import extra/tui { Frame, Run, Style }
import ./app { App }
import ./color { Color }
import ./game { Loss }
import ./grub { Grub }
import ./palette { alarm, dye, grub_green, muted, night, shadow, stitch_style, white }
import ./pattern { Pattern, chart_height }

const plain = white.on(shadow)
const quiet = muted.on(shadow)
const golden = dye(:gold).on(shadow, bold: true)

fn line(text: Str, style: Style = plain) -> List<Run> { [Run { text, style }] }

// Draws a box around these lines, centered on a column.
fn draw_card(edit frame: Frame, center: Int, top: Int, lines: [List<Run>]) {
  width = (lines.map(runs => runs.sum(run => run.text.char_count())).max() else 0) + 4
  left = center - width / 2 - 1
  frame.put(left, top, "╭{"╌".repeat(width)}╮", quiet)
  for below, runs in lines {
    frame.put(left, top + 1 + below, "╎{" ".repeat(width)}╎", quiet)
    frame.put_row(left + 3, top + 1 + below, runs)
  }

  frame.put(left, top + 1 + lines.size, "╰{"╌".repeat(width)}╯", quiet)
}

fn swatches(is_woolly: Bool, support: ColorSupport) -> List<Run> {
  Color.all.filter(color => color.is_woolly == is_woolly).map(color => {
    Run { text: if is_woolly { "▓▓" } else { `\/` }, style: stitch_style(color, :swatch, support) }
  })
}

pub fn draw_rules(edit frame: Frame, support: ColorSupport) {
  grub = Run { text: "((:", style: night.on(grub_green, bold: true) }
  lines = [
    line("MOTH IN THE HAND-ME-DOWN", golden),
    line(""),
    line("You're a grub ") + [grub] + line(" on a sweater that's being unraveled into a baby's."),
    line("Pale wool ")
      + swatches(true, support)
      + line(" holds you. Dark silk ")
      + swatches(false, support)
      + line(" doesn't."),
    line(""),
    line("1. Keep below the vanishing row."),
    line("2. Nibble out the stitch that you cover. All the later colors shift,"),
    line("   until the wool in the baby's sweater lines up into a way up."),
    line("3. Stand on the loose end at the hem, and ride the yarn across."),
    line("4. Climb what you made."),
    line(""),
    line("A jump is two rows high. In the air, tap ← or → up to twice."),
    line("While you flee, u takes back your latest bite."),
    line("Once you're playing, c stops time to plan your bites in chalk."),
    line("WASD work as the arrows do.", quiet),
    line(""),
    line("Enter to play", golden) + line("   q to quit", quiet),
  ]

  draw_card(edit frame, frame.columns / 2, 3, lines)
}

pub const quit_question = "Quit? Nothing is saved. Press y to quit, or n to stay."

pub fn draw_quit_question(edit frame: Frame) {
  draw_card(edit frame, frame.columns / 2, 9, [line(""), line(quit_question, golden), line("")])
}

// The cards for an ending are centered here, so that they leave the baby's sweater in sight.
const ending_column = 27

table explanation(loss: Loss) -> Str {
  :unraveled => "The stitch was pulled out from under you."
  :fell      => "You fell off the sweater."
}

// The card keeps clear of the grub, so that the player can see what happened.
pub fn draw_loss(edit frame: Frame, loss: Loss, grub: Grub) {
  lines = [line(explanation(loss), alarm.on(shadow, bold: true)), line("Enter to try again")]
  draw_card(edit frame, ending_column, if grub.spot.row > chart_height / 2 { 16 } else { 1 }, lines)
}

table moth(are_wings_up: Bool) -> [Str; 4] {
  true  => [`  .--.  \ /  .--.`, ` ( () '-(:)-' () )`, `  '-._.-(_)-._.-'`, `    (_.' V '._)`]
  false => [`        \ /`, `   _..--(:)--.._`, ` (_()_.-(_)-._()_)`, `    (_.' V '._)`]
}

pub fn draw_win(edit frame: Frame, app: App, are_wings_up: Bool) {
  bites = app.game.yarn.bites()
  against_par = if bites <= app.pattern.par {
    "which is perfect"
  } else {
    "and par is {app.pattern.par}"
  }

  is_all_won = app.stars.size == Pattern.all.size
  var lines = moth(are_wings_up).map(row => line(" ".repeat(9) + row, dye(:cream).on(shadow))) + [
    line(""),
    line(
      if is_all_won {
        "Every sweater is handed down!"
      } else {
        "Snug in the collar, you turn into a moth."
      },
      golden,
    ),
    line("It took {bites.with_noun("bite", "bites")}, {against_par}."),
  ]

  if app.hinted.has(app.pattern) { lines.push(line("You had a hint, so this win earns ☆.")) }
  lines += [
    line("Sweaters  ", quiet)
      + Pattern.all.map(pattern => Run { text: "{badge(app, pattern)} ", style: golden }),
    line("Enter for the next sweater"),
  ]

  draw_card(edit frame, ending_column, 9, lines)
}

fn badge(app: App, pattern: Pattern) -> Str {
  claim (result == "·") == not app.stars.has(pattern)
  claim (result == "★") == (app.stars.get(pattern) is some(:solid))

  match app.stars.get(pattern) {
    some(:solid) => "★"
    some(:hollow) => "☆"
    none => "·"
  }
}
