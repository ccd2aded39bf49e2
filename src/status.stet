// The lines of text above and below the sweaters.
import extra/tui { Frame }
import ./game { Game }
import ./palette { amber, grub_green, muted, night }
import ./reach { Reach }

pub fn draw_header(edit frame: Frame, game: Game, reach: Reach) {
  bites = game.yarn.bites()
  frame.put(34, 0, "Bites", muted.on(night))
  frame.put(
    40,
    0,
    "●".repeat(game.rules.appetite - bites) + "○".repeat(bites),
    grub_green.on(night),
  )
  if reach.is_climbable() {
    frame.put(59, 0, "The way up is open", grub_green.on(night, bold: true))
  } else {
    frame.put(58, 0, "Stuck at row {reach.rows_climbed} of {reach.rows}", amber.on(night))
  }
}

// Says what the player should do next.
pub fn advice(game: Game, reach: Reach) -> Str {
  match game.phase {
    :waiting => "Study the baby's sweater. The unraveling starts when you move."
    :fleeing(_) => flight_advice(reach.is_climbable(), game.is_full(), game.can_ride())
    :holding_on | :swinging(_) => "Hold on!"
    :climbing if reach.is_climbable() => "Now climb what you made, right to the top row."
    :climbing => "This sweater has no way up."
    :won => "You made it."
    :lost(:unraveled) => "The stitch was pulled out from under you."
    :lost(:fell) => "You fell off the sweater."
  }
}

table flight_advice(is_climbable: Bool, is_full: Bool, can_ride: Bool) -> Str {
  true  | _     | true  => "Press Enter to ride the yarn across."
  true  | _     | false => "That can be climbed! Get down to the loose end, at the left of the hem."
  false | true  | _     => "You're full, and there's still no way up."
  false | false | true  => "You could ride from here, but there's no way up yet."
  false | false | false => "A nibble takes out the >< stitch, and all the later wool follows its arrow."
}
