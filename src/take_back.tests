// Takes bites back through the real view. Rows and columns count from 1, as they do for a player.
import random
import ./app { App }
import ./by_hand { along_yarn, check_screen, edible_place }
import ./pattern { Pattern }
import ./player { Player, at, players_in_every_phase }
import ./screen { Screen, old_area }

const pace = 200ms
const no_bite = "No bite to take back."
const too_late = "It's too late to take back that bite: the unraveling has passed its hole."

// Returns the letter of the yarn that the old sweater shows there, or a space for a hole.
fn Player.stitch(edit self, row: Int, column: Int) -> Char {
  Char(Screen.of(@frame()).chart(old_area)[9 - row][column - 1])
}

fn Player.bites_left(edit self) -> Size { @screen().lines()[0].count("●") }

test "u and U put the stitch back, and the whole screen is at once as it was before the bite" {
  var player = Player.new()
  player.tap("s", pace)
  expect player.after(" u").frame().runs() == player.frame().runs()
  for key in ["u", "U"] {
    player.tap(" ", pace)
    expect player.stitch(9, 1) == ' ' and player.heading() == "The way up is open"
    var at_once = player.after(key)
    expect at_once.stitch(9, 1) == 'C' and at_once.bites_left() == 3
    expect at_once.heading() == "Stuck at row 5 of 17"
    expect at_once.advice() == "Without the >< stitch: the way up is open"
    preview = at_once.screen().lines()[1..21].join("")
    expect preview.count("><") == 1
    expect preview.char_list().count(mark => mark is '←' | '→' | '↓') == 11
    player.tap(key, pace)
  }
}

test "each further u takes back the bite before, and the grub stays where it is" {
  var player = Player.new()
  player.tap("ssdddd aa d ", pace)
  expect player.bites_left() == 0 and player.heading() == "Stuck at row 5 of 17"
  expect player.advice()
    == "You're full, with no way up. Press u to take back a bite, or r to try again."
  for (stitches, heading) in [
    (" n ", "The way up is open"),
    ("nn ", "The way up is open"),
    ("nnn", "Stuck at row 5 of 17"),
  ] {
    player.tap("u", pace)
    expect [3, 4, 5].map(column => player.stitch(8, column)) == stitches.char_list()
    expect player.heading() == heading and player.app.game.grub.spot == at(8, 4)
  }

  player.tap("u", pace)
  expect player.advice() == no_bite and player.app.game.grub.spot == at(8, 4)
  expect player.after("a").advice() != no_bite
}

test "a grub that hangs above the hole stands on the returned wool at once" {
  var player = Player.new()
  player.tap("dds ", pace)
  player.wait(1s)
  expect player.app.game.grub.is_standing() and player.app.game.grub.spot == at(8, 3)
  player.tap("w", 400ms)
  expect not player.app.game.grub.is_standing() and player.app.game.grub.spot == at(10, 3)
  player.press("u")
  grub = player.app.game.grub
  expect grub.is_standing() and grub.spot == at(10, 3) and player.stitch(9, 3) == 'C'
  player.wait(2s)
  expect player.app.game.grub == grub and player.app.game.phase is :fleeing(_)
}

test "chalk on a returned stitch shows and counts again" {
  var player = Player.on(:heart).after("c")
  player.chalk(9, 1)
  player.chalk(4, 13)
  player.tap("cs ", pace)
  expect player.marks() == [at(4, 13)] and player.heading() == "Stuck at row 10 of 15"
  player.tap("u", pace)
  expect player.marks() == [at(9, 1), at(4, 13)] and player.bites_left() == 4
  expect player.heading() == "Stuck at row 8 of 15"
  expect player.after("c").heading() == "Plan: the way up is open"
}

test "taking back an unplanned bite leaves enough bites for the marks again" {
  var player = Player.new()
  player.tap("drc", pace)
  for column in 1..=3 { player.chalk(9, column) }
  player.tap("cddds c", pace)
  expect player.advice() == "Rub out some chalk: you have more marks than bites."
  player.tap("cuc", pace)
  expect player.heading() == "Plan: stuck at row 5 of 17"
}

test "bites that were taken back don't count against par" {
  var player = Player.new()
  player.tap("s u u ", pace)
  player.play([14])
  screen = player.screen()
  expect screen.contains("It took 1 bite, which is perfect.") and screen.contains("Sweaters  ★ ·")
}

test "u does nothing before the first move, in the plan or under the rules" {
  var player = Player.new()
  opening = player.screen()
  player.tap("u", 2s)
  expect player.screen() == opening and player.app == Player.new().app
  player.tap("s ", pace)
  for key in ["c", "p"] {
    player.tap(key, pace)
    before = player.app
    player.tap("u", pace)
    expect player.app == before
    player.tap(key, pace)
  }

  expect player.bites_left() == 2 and player.after("u").bites_left() == 3
}

test "u works in the flight alone" {
  set_time_limit(120s)
  for player in players_in_every_phase() {
    is_changed = player.after("u").app != player.app
    expect is_changed == (player.app.game.phase is :fleeing(_))
    expect player.after("pu").app == player.after("p").app
  }
}

test "biting and taking back neither hurries nor holds up the unraveling" {
  var player = Player.new(), idle = Player.new()
  player.tap("s" + " u".repeat(10), pace)
  player.wait(pace)
  idle.tap("s", 4400ms)
  expect player.app.game.yarn.pulled == 5 and player.bites_left() == 3
  expect player.app.game == idle.app.game
}

test "u between two ticks doesn't shift the next one" {
  var player = Player.new().after("s"), idle = Player.new().after("s")
  for _ in 0..90 {
    player.pass(10ms)
    idle.pass(10ms)
    player.press(" uu")
    expect player.app.game == idle.app.game
  }

  expect player.app.game.yarn.pulled == 1
}

test "r leaves no bite to take back, and u then changes nothing but the advice" {
  var player = Player.new()
  player.tap("s rd", pace)
  var refused = player.after("u")
  expect refused.advice() == no_bite and refused.app.game == player.app.game
  expect refused.screen().lines()[..22] == player.screen().lines()[..22]
}

test "the refusal outlasts time, a pause and the plan, but not a move or a retry" {
  var player = Player.new().after("su")
  player.wait(2s)
  for keys in ["", "u", "\r", "pdp", "cd c", "nh"] { expect player.after(keys).advice() == no_bite }
  for keys in ["a", "d", "w", "s", " ", " u", "r", "c"] {
    expect player.after(keys).advice() != no_bite
  }

  expect player.after("r").app == Player.new().app
}

test "the refusal ends with the flight" {
  var rider = Player.new(), loser = Player.new()
  rider.tap("sssu", 1s)
  expect rider.advice() == no_bite and rider.after("\r").advice() == "Hold on!"
  loser.tap("au", 7s)
  expect loser.app.game.phase is :lost(_) and loser.advice() == ""
  expect loser.after("nb").app == Player.new().app
}

test "once the unraveling has passed the hole, u says so and leaves what's knitted alone" {
  var player = Player.new()
  player.tap("s ss", 1s)
  while player.app.game.yarn.pulled < 14 { player.wait(pace) }
  expect player.after("u").stitch(9, 1) == 'C'
  pulled = each(15, 18)
  while player.app.game.yarn.pulled < pulled { player.wait(pace) }
  var refused = player.after("u")
  expect refused.advice() == too_late and refused.app.game == player.app.game
  expect refused.preview() == player.preview() and refused.bites_left() == 2

  // A later bite can still be taken back.
  expect refused.after(" ").bites_left() == 1 and refused.after(" u").bites_left() == 2
  expect refused.after(" u").advice() == player.advice()
  expect refused.after(" uu").advice() == too_late
}

test "the rules card and the flight's bottom line offer u, and the whole line fits" {
  var player = Player.new().after("s")
  expect player.screen().lines()[23]
    == " ←→ go  ↑ jump  ↓ drop  Space bite  u undo  Enter ride  c plan  r retry  p pause"
  expect player.after("p").screen().contains("u takes back your latest bite")
}

test "a full grub with no way up isn't offered u once it's too late" {
  var player = Player.new()
  player.tap("ssdddd aa d ", pace)
  player.tap("ss", 1s)
  while player.app.game.yarn.pulled <= 18 {
    expect player.advice().contains("Press u")
    player.wait(pace)
  }

  expect player.advice() == "You're full, and there's still no way up. Press r to try again."
}

test "on the loose end, the advice follows each u from full, to an open way, to a shut one" {
  var player = Player.new()
  player.tap("ssdddd aa d aaa", pace)
  player.wait(2s)
  player.tap("s", 2s)
  expect player.app.game.can_ride()
  expect player.advice()
    == "You're full, with no way up. Press u to take back a bite, or r to try again."
  player.tap("u", pace)
  expect player.advice() == "Press Enter to ride the yarn across."
  player.tap("uu", pace)
  expect player.advice() == "You could ride from here, but there's no way up yet."
}

// The rules for u, followed by hand. `refusal` is how the advice should begin.
type BitesByHand { eaten: List<Int> = [], refusal: Text? = none }

// `app` is as it was before the key.
fn BitesByHand.press(edit self, key: Char, app: App) {
  if key != 'u' {
    @refusal = none
    spot = app.game.grub.spot
    if key == ' ' and edible_place(app) is not none {
      @eaten.push(along_yarn(spot.column, spot.row))
    }
  } else if app.game.phase is :fleeing(_) {
    match @eaten.last() {
      none => @refusal = "No bite to take back."
      some(index) if index < app.game.yarn.pulled => @refusal = "It's too late"
      some(_) => _ = @eaten.pop()
    }
  }
}

test "whatever is eaten and taken back, the screen has the colors that the other bites leave" {
  set_time_limit(120s)
  pattern = each(Pattern.all)
  var rng = random.new(Int(pattern)), player = Player.on(pattern), bites = BitesByHand {}
  var taken_back = 0, refusals = Set<Text>()

  // A dot is a wait. The first bite is the first stitch, which the unraveling soon passes.
  drawn =
    List.filled_by(200, _ => ["a", "a", "d", "w", "s", " ", " ", "u", "u", "."][rng.below(10)])
  for key in ("d".repeat(14) + "s ..u" + drawn.join("")).chars {
    before = player.app.game
    if key == '.' {
      player.wait(400ms)
    } else {
      bites.press(key, player.app)
      player.press("{key}")
    }

    game = player.app.game
    for index, stitch in game.yarn.stitches { expect stitch.is_eaten == bites.eaten.has(index) }
    if key == 'u' {
      expect game.grub.spot == before.grub.spot and game.phase == before.phase
    }

    if game.yarn.bites() < before.yarn.bites() { taken_back += 1 }
    check_screen(edit player)
    expect (player.app.refusal is none) == (bites.refusal is none)
    if bites.refusal is some(refusal) and game.phase is :fleeing(_) {
      expect player.advice().starts_with(refusal)
      refusals.add(refusal)
    }

    if game.phase is :lost(_) or (game.yarn.pulled > 1 and rng.below(20) == 0) {
      player.press("r")
      bites = BitesByHand {}
    }
  }

  expect taken_back >= 2 and refusals.size == 2
}
