// A player for the tests, who presses keys at a steady pace, by default four a second.
import ./game { Action, Game }
import ./grub { Grub }

pub const ticks_per_press = 5

// The slowest human pace, in ticks for a press.
pub const slowest_pace = 8

pub table key_for(action: Action) -> Str {
  :step(:left)  => "a"
  :step(:right) => "d"
  :jump         => "w"
  :drop         => "s"
  :nibble       => " "
  :ride         => "\r"
}

// A press of none is a pause.
const presses: List<Action?> = [none, :step(:left), :step(:right), :jump, :drop, :nibble, :ride]

type Attempt { game: Game, pressed: List<Action?> }

// Searches the real game for the quickest win that eats exactly these stitches, in order.
pub fn play(start: Game, meal: [Size], pace: Size = ticks_per_press) -> List<Action?>? {
  var queue = Deque<Attempt>(), seen = Set<(Grub, Size, Bool)>()
  queue.push_back(Attempt { game: start, pressed: [] })
  while queue.pop_front() is some(attempt) {
    if attempt.game.phase is :won { return attempt.pressed }
    for press in presses {
      if not suits_meal(attempt.game, press, meal) { continue }
      var next = attempt
      next.press(press, pace)
      while next.game.phase is :holding_on | :swinging(_) { next.press(none, pace) }
      position = (next.game.grub, next.game.yarn.bites(), next.game.yarn.is_unraveled())
      if next.game.phase is not :lost(_) and not seen.has(position) {
        seen.add(position)
        queue.push_back(next)
      }
    }
  }

  none
}

fn suits_meal(game: Game, press: Action?, meal: [Size]) -> Bool {
  next_bite = meal.get(game.yarn.bites())
  match press {
    some(:nibble) => next_bite is not none and game.mouthful() == next_bite
    some(:ride) => next_bite is none and game.can_ride()
    else => true
  }
}

fn Attempt.press(edit self, press: Action?, pace: Size) {
  @pressed.push(press)
  if press is some(action) { @game.act(action) }
  for _ in 0..pace { @game.tick() }
}
