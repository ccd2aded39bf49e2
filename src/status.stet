// The lines of text above and below the sweaters.
import extra/tui { Frame }
import ./app { App }
import ./forecast { Forecast }
import ./game { Phase }
import ./palette { amber, grub_green, muted, night, white }
import ./pattern { Pattern, par_meal }
import ./plan { Plan }
import ./reach { Reach }
import ./scene { preview_center }

pub fn draw_header(edit frame: Frame, app: App, reach: Reach) {
  frame.put(1, 0, "{Int(app.pattern) + 1}/{Pattern.all.size}", muted.on(night))
  frame.put(5, 0, app.pattern.title, white.on(night, bold: true))
  bites = app.game.yarn.bites()
  frame.put(30, 0, "Par {app.pattern.par}   Bites", muted.on(night))
  belly = "●".repeat(app.game.rules.appetite - bites) + "○".repeat(bites)
  frame.put(44, 0, belly, grub_green.on(night))
  draw_way_up(edit frame, app, reach)
}

// Says above the preview how far it can be climbed. The plan's words are longer, and start further
// to the left.
fn draw_way_up(edit frame: Frame, app: App, reach: Reach) {
  (open_style, shut_style) = (grub_green.on(night, bold: true), amber.on(night))
  style = if reach.is_climbable() { open_style } else { shut_style }
  words = describe_way_up(reach)
  if app.plan is none {
    frame.put(preview_center - words.size / 2, 0, words[..1].upper_ascii() + words[1..], style)
  } else if app.chalk().has_too_many_marks(app.game) {
    frame.put(52, 0, "Plan: too many bites", shut_style)
  } else {
    frame.put(52, 0, "Plan: {words}", style)
  }
}

pub fn draw_footer(edit frame: Frame, app: App, forecast: Forecast, reach: Reach) {
  frame.put(1, frame.rows - 2, advice(app, forecast, reach), white.on(night))
  keys = match app.front() {
    :question => "y quit  n stay"
    :rules => keys_in_pause(app.game.phase)
    :plan => keys_in_plan(app.game.phase)
    :game => keys_in_play(app.game.phase)
  }

  frame.put(1, frame.rows - 1, keys, muted.on(night))
}

fn keys_in_play(phase: Phase) -> Str {
  match phase {
    :waiting => "←→ crawl  ↑ jump  ↓ drop  Space nibble  c plan  n/b sweater  ? rules"
    :fleeing(_) => "←→ go  ↑ jump  ↓ drop  Space bite  u undo  Enter ride  c plan  r retry  p pause"
    :holding_on | :swinging(_) => "r retry  p pause"
    :climbing => "←→ crawl  ↑ jump  ↓ drop  r retry  p pause"
    :won => "Enter next  n/b sweater  r retry  ? rules"
    :lost(_) => "Enter retry  n/b sweater  ? rules"
  }
}

fn keys_in_plan(phase: Phase) -> Str {
  if phase is :waiting {
    "←→↑↓ move  Space chalk  Backspace wipe  h hint: ☆ at best  n/b sweater  c close"
  } else {
    "←→↑↓ move  Space chalk  Backspace wipe  r retry  c close"
  }
}

fn keys_in_pause(phase: Phase) -> Str {
  match phase {
    :waiting => "Enter play  n/b sweater  q quit"
    :fleeing(_) | :holding_on | :swinging(_) | :climbing => "Enter play  r retry  q quit"
    :won | :lost(_) => "Enter play  n/b sweater  r retry  q quit"
  }
}

// Says what the player should do next. A card in front doesn't change it.
fn advice(app: App, forecast: Forecast, reach: Reach) -> Text {
  if app.plan is some(plan) { return plan_advice(plan, app, forecast, reach) }
  match app.game.phase {
    :waiting => "Study the baby's sweater. The unraveling starts when you move. Press c to plan."
    :fleeing(_) => flight_advice(app, forecast, reach)
    :holding_on | :swinging(_) => "Hold on!"
    :climbing if reach.is_climbable() => "Now climb what you made, right to the top row."
    :climbing => "This sweater has no way up. Press r to try again."
    :won | :lost(_) => ""
  }
}

fn flight_advice(app: App, forecast: Forecast, reach: Reach) -> Text {
  (game, is_open) = (app.game, reach.is_climbable())
  match app.refusal {
    some(:no_bite) => "No bite to take back."
    some(:too_late) => "It's too late to take back that bite: the unraveling has passed its hole."
    none if is_open and game.can_ride() => "Press Enter to ride the yarn across."
    none if is_open => "That can be climbed! Get down to the loose end, at the left of the hem."
    none if game.is_full() and game.can_take_back() =>
      "You're full, with no way up. Press u to take back a bite, or r to try again."
    none if game.is_full() => "You're full, and there's still no way up. Press r to try again."
    none if game.can_ride() => "You could ride from here, but there's no way up yet."
    none => bite_advice(forecast) else "Cover a stitch to see what eating it would do."
  }
}

fn plan_advice(plan: Plan, app: App, forecast: Forecast, reach: Reach) -> Text {
  match plan.notice {
    some(:no_bite_left) => "You'd have no bite left for that stitch, so it can't be chalked."
    some(:hint(number)) =>
      "Hint {number} of {par_meal(app.pattern).size}   {bite_advice(forecast) else ""}"
    some(:too_late_for_hint) => "Hints come before the first move, so press r first."
    none if app.chalk().has_too_many_marks(app.game) =>
      "Rub out some chalk: you have more marks than bites."
    none => bite_advice(forecast) else chalk_advice(app, reach)
  }
}

// The plan doesn't check the route to its marks, so it says so when it counts on them.
fn chalk_advice(app: App, reach: Reach) -> Text {
  if reach.is_climbable() and not app.chalk().counted_marks(app.game).is_empty() {
    "That opens the way, if you can get to each mark before it unravels."
  } else {
    "Time has stopped. Chalk the stitches that you mean to eat."
  }
}

// Says whether it would help to eat the >< stitch, if there is one.
fn bite_advice(forecast: Forecast) -> Text? {
  "Without the >< stitch: {describe_way_up(Reach.of(try forecast.without_marked()))}"
}

fn describe_way_up(reach: Reach) -> Text {
  if reach.is_climbable() {
    "the way up is open"
  } else {
    "stuck at row {reach.rows_climbed} of {reach.rows}"
  }
}
