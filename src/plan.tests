// Plans through the real view. Rows and columns count from 1 here, as they do for a player.
import random
import extra/tui { Frame }
import ./app { App }
import ./by_hand { along_yarn, check_preview, edible_place, way_up }
import ./game { tick_time }
import ./pattern { Pattern, par_meal }
import ./player { Player, at, players_in_every_phase }
import ./screen { Screen, old_area }

test "c opens the plan only before the first move or in the flight, and not under a card" {
  for player in players_in_every_phase() {
    can_plan = player.app.game.phase is :waiting | :fleeing(_)
    expect (player.after("c").app.plan is not none) == can_plan
    expect can_plan or player.after("c").app == player.app
    expect player.after("pc").app == player.after("p").app
  }
}

test "c, Enter and Esc close the plan and do nothing else, and none of it is a first move" {
  var player = Player.new().after(each("", "s"))
  before = player.app
  player.press("cdsw")
  player.wait(20s)
  player.press(each("c", "C", "\r", "\x1b"))
  expect player.app == before
}

test "on the loose end, Enter closes the plan, and only a second Enter rides" {
  var player = Player.new()
  player.tap("sss", 1s)
  player.press("c\r")
  expect player.app.plan is none and player.app.game.can_ride()
  expect player.after("\r").app.game.phase is :holding_on
}

test "the cursor starts at the grub, or on the top row if the grub is above that" {
  expect Player.new().after("c").cursor() == at(9, 1)
  var player = Player.new()
  player.press("ddw")
  player.wait(tick_time * 4)
  expect player.app.game.grub.spot == at(11, 3) and player.after("c").cursor() == at(9, 3)
  player.press("r")
  player.tap("sss", 1s)
  expect player.after("c").cursor() == at(2, 1)
}

test "the arrows and WASD move the cursor one spot, over gaps too, and within the chart" {
  (right, down, up, left) = each(("d", "s", "w", "a"), ("\x1b[C", "\x1b[B", "\x1b[A", "\x1b[D"))
  var player = Player.new().after("ds ")
  player.wait(2s)
  player.press("c" + up.repeat(9) + left.repeat(3))
  expect player.cursor() == at(9, 1)
  expect player.after(right).cursor() == at(9, 2) and player.after(down).cursor() == at(8, 1)
  expect player.after(right.repeat(20)).cursor() == at(9, 15)
  expect player.after(right.repeat(20) + down.repeat(20) + left + up).cursor() == at(2, 14)
}

test "the cursor frames its stitch, and leaves the grub in sight" {
  var player = Player.new().after("c")
  expect player.cells(3, 5, 11) == "┏▓┓▓▓▓" and player.cells(4, 5, 11) == "┗▓┛▒▓▒"
  player.press("csc")
  expect player.cells(3, 5, 8) == "┏▓┓" and player.cells(4, 5, 8) == ":))"
  player.press("c")
  expect not player.screen().contains("┏")
}

test "p, ? and q show the rules over the plan, and leaving them returns to it as it was" {
  planner = Player.new().after("scdds")
  var player = planner.after(each("p", "?", "q"))
  expect player.screen().contains("HAND-ME-DOWN") and not player.session.has_quit()
  player.press("cds \x7fh")
  player.press(each("\r", "p", "?", "\x1b"))
  player.wait(20s)
  expect player.app == planner.app and player.cursor() == at(8, 3)
}

test "r, n and b keep their rules, and leave the plan open" {
  planner = Player.new().after("s cd")
  expect planner.after(each("n", "b")).app == planner.app
  for (keys, pattern) in [("r", "stripes"), ("rn", "heart"), ("rb", "snow")] {
    player = planner.after(keys)
    expect player.app.pattern.name == pattern and player.app.game == player.app.pattern.new_game()
    expect player.cursor() == at(9, 2)
  }
}

test "however often and long I plan, the game goes on from the very moment that it stopped" {
  (between_plans, in_plan) = (each(1, 3, 7), each(0ms, 30ms, 1s))
  var steady = Player.new().after("sw"), planner = Player.new().after("sw")
  for step in 1..=90 {
    steady.pass(10ms)
    planner.pass(10ms)
    if step % between_plans == 0 {
      planner.press("c")
      planner.pass(in_plan)
      if step % 2 == 0 { planner.tap("pp", tick_time) }
      planner.press("c")
    }

    expect planner.app.game == steady.app.game
  }

  expect planner.app.game.yarn.pulled == 1
}

test "the plan's heading follows each mark, and the real one ignores them" {
  var player = Player.on(:snow).after("c")
  expect player.heading() == "Plan: stuck at row 3 of 20"
  expect player.cursor() == at(9, 1) and player.after("\x1b[A\x1b[D").cursor() == at(9, 1)
  for (row, column, heading) in [
    (8, 9, "Plan: stuck at row 10 of 20"),
    (6, 2, "Plan: stuck at row 11 of 19"),
    (4, 4, "Plan: stuck at row 15 of 19"),
    (3, 1, "Plan: the way up is open"),
    (6, 2, "Plan: stuck at row 10 of 19"),
  ] {
    player.chalk(row, column)
    expect player.heading() == heading
  }

  player.press("c")
  player.wait(5s)
  expect player.heading() == "Stuck at row 3 of 20" and player.screen().contains("Bites ●●●●●● ")
  expect player.marks() == [at(8, 9), at(4, 4), at(3, 1)] and player.app.game.yarn.pulled == 0
  var unplanned = Player.on(:snow)
  expect player.preview() == unplanned.preview()
}

test "a chalked stitch that's been eaten counts once" {
  var player = Player.on(:heart).after("c")
  player.chalk(9, 1)
  player.chalk(4, 13)
  expect player.heading() == "Plan: the way up is open"
  planned = player.preview()
  player.press("c")
  expect player.heading() == "Stuck at row 8 of 15"
  player.press("s")
  expect player.advice() == "Without the >< stitch: stuck at row 10 of 15"
  player.press(" c")
  expect player.heading() == "Plan: the way up is open" and player.preview() == planned
}

test "a chalked stitch that's been pulled doesn't count until r brings it back" {
  var player = Player.new().after("c")
  player.chalk(9, 15)
  expect player.heading() == "Plan: the way up is open"
  player.press("cd")
  player.wait(2s)
  player.press("c" + "d".repeat(13))
  expect player.heading() == "Plan: stuck at row 5 of 17" and player.cursor() == at(9, 15)
  before = player.app
  player.press(" ")
  player.wait(20s)
  expect player.app == before
  player.press("r")
  expect player.marks() == [at(9, 15)] and player.heading() == "Plan: the way up is open"
  player.press("n")
  expect player.app.pattern == :heart and player.marks() == []
  expect player.after("b").marks() == [at(9, 15)]
}

test "a way that chalk opens comes with a warning, and one that real bites open doesn't" {
  var player = Player.new()
  player.tap("c" + "d".repeat(14) + " ", 200ms)
  expect player.heading() == "Plan: the way up is open"
  expect player.advice() == "That opens the way, if you can get to each mark before it unravels."
  player.tap(" ", 200ms)
  expect player.heading() == "Plan: stuck at row 5 of 17"
  expect player.advice() == "Without the >< stitch: the way up is open"
  player.tap("cs c", 200ms)
  expect player.heading() == "Plan: the way up is open" and player.marks() == []
  expect player.advice() == "Time has stopped. Chalk the stitches that you mean to eat."
}

test "the preview ignores the marks once they outnumber the bites left" {
  var player = Player.new().after("c")
  for column, way_up in ["the way up is open", "the way up is open", "stuck at row 5 of 17"] {
    player.chalk(9, column + 1)
    expect player.heading() == "Plan: {way_up}"
  }

  player.chalk(9, 4)
  expect player.marks().size == 3 and player.advice().contains("no bite left")
  player.press("cddds ")
  real = player.preview()
  player.press("c")
  expect player.heading() == "Plan: too many bites" and player.preview() == real
  expect player.advice() == "Rub out some chalk: you have more marks than bites."
  expect player.after("s ").advice().contains("no bite left")
  expect not player.after("s").screen().contains("><")
  expect player.after("a ").heading() == "Plan: stuck at row 5 of 17"
  player.press("\x7f")
  expect player.heading() == "Plan: the way up is open"
}

test "in the plan, >< and its arrows and advice are as they'd be with the grub at the cursor" {
  var planner = Player.on(:heart).after("csw"), grub = Player.on(:heart).after("s")
  expect planner.preview() == grub.preview() and planner.advice() == grub.advice()
  expect not planner.after(" ").screen().contains("><")
}

// The plan's rules, followed by hand. `marks` is in the order that they were chalked.
// `is_refused` means that a mark was refused, and no key has done anything since. Its `column` and
// `row` count from 0, as a Spot's do.
type PlanByHand { marks: List<Size> = [], column: Int = 0, row: Int = 8, is_refused: Bool = false }

fn PlanByHand.open(edit self, app: App) {
  (@column, @row, @is_refused) = (app.game.grub.spot.column, min(app.game.grub.spot.row, 8), false)
}

fn bites_left(app: App) -> Int { app.pattern.par + 2 - app.game.yarn.bites() }

fn PlanByHand.index(self) -> Size { along_yarn(@column, @row) }

fn PlanByHand.counted(self, app: App) -> List<Size> {
  @marks.filter(mark => app.game.yarn.has(mark))
}

fn PlanByHand.could_chalk(self, app: App) -> Bool {
  app.game.yarn.has(@index()) and not @marks.has(@index()) and @counted(app).size < bites_left(app)
}

fn PlanByHand.press(edit self, key: Char, app: App) {
  (index, marked) = (@index(), @marks.size)
  match key {
    'a' => @column = max(@column - 1, 0)
    'd' => @column = min(@column + 1, 14)
    's' => @row = max(@row - 1, 0)
    'w' => @row = min(@row + 1, 8)
    ' ' if @could_chalk(app) => @marks.push(index)
    ' ' if app.game.yarn.has(index) => @marks.retain(mark => mark != index)
    else => {}
  }

  if @index() != index or @marks.size != marked {
    @is_refused = false
  } else if key == ' ' and app.game.yarn.has(index) {
    @is_refused = true
  }
}

fn PlanByHand.check(self, frame: Frame, app: App) {
  (screen, lines) = (Screen.of(frame), frame.text().lines().map(line => copy line))
  counted = @counted(app)
  is_too_many = counted.size > bites_left(app)
  planned = if is_too_many { List<Size>() } else { copy counted }
  heading = if is_too_many { "too many bites" } else { way_up(app, planned).trim().lower_ascii() }
  expect lines[0].ends_with(" Plan: {heading}")
  for row in 0..9 {
    for column in 0..15 {
      marks = screen.marks(old_area, Spot { column, row })
      expect marks.contains("X") == counted.has(along_yarn(column, row))
      expect marks.chars.any(mark => mark is '┏' | '┗') == ((column, row) == (@column, @row))
    }
  }

  if not @could_chalk(app) {
    expect lines[22].trim()
      == if @is_refused {
        "You'd have no bite left for that stitch, so it can't be chalked."
      } else if is_too_many {
        "Rub out some chalk: you have more marks than bites."
      } else if heading == "the way up is open" and not planned.is_empty() {
        "That opens the way, if you can get to each mark before it unravels."
      } else {
        "Time has stopped. Chalk the stitches that you mean to eat."
      }

    return check_preview(screen, app, none, planned)
  }

  index = @index()
  eaten_before = app.game.yarn.stitches[..index].count(stitch => stitch.is_eaten)
  check_preview(screen, app, index - eaten_before - planned.count(mark => mark < index), planned)
  outcome = way_up(app, planned + [index]).trim().lower_ascii()
  expect lines[22].trim() == "Without the >< stitch: {outcome}"
}

test "whatever is chalked, eaten and pulled, the plan shows what eating its marks would make" {
  set_time_limit(120s)
  pattern = each(Pattern.all)
  var rng = random.new(Int(pattern)), player = Player.on(pattern), plan = PlanByHand {}
  var was_too_many = false, was_mark_gone = false

  // Each round has the keys for the plan and then for the flight. The first two use up the bites,
  // and eat a chalked stitch and then an unchalked one.
  var rounds: List<(Text, Text)> = [(" d".repeat(7), "s "), ("", "rddddddds ")]
  for _ in 0..12 {
    keys = List.filled_by(8, _ => ["a", "d", "d", "w", "s", " ", " ", " "][rng.below(8)])
    rounds.push((keys.join(""), ["s ", "dd", "d ", "ds", "r"][rng.below(5)]))
  }

  for (plan_keys, flight_keys) in rounds {
    player.press("c")
    plan.open(player.app)
    plan.check(player.frame(), player.app)
    was_too_many = was_too_many or plan.counted(player.app).size > bites_left(player.app)
    was_mark_gone = was_mark_gone or plan.counted(player.app).size < plan.marks.size
    for key in plan_keys.chars {
      plan.press(key, player.app)
      player.press("{key}")
      plan.check(player.frame(), player.app)
    }

    player.press("c" + flight_keys)
    player.wait(1s)
    if player.app.game.phase is :lost(_) { player.press("r") }
    check_preview(Screen.of(player.frame()), player.app, edible_place(player.app))
  }

  expect was_too_many and was_mark_gone
}

test "the plan warns of the route from when its chalk opens the way until that's all eaten" {
  set_time_limit(120s)
  pattern = each(Pattern.all)
  var player = Player.on(pattern).after("c"), plan = PlanByHand {}
  for index in par_meal(pattern) {
    spot = player.app.game.old_sweater().spot_of(index)
    player.chalk(spot.row + 1, spot.column + 1)
    plan = PlanByHand { marks: plan.marks + [index], column: spot.column, row: spot.row }
    plan.check(player.frame(), player.app)
  }

  expect player.advice().starts_with("That opens the way")
  player.press("c")
  player.play(
    par_meal(pattern),
    until: game => game.can_ride() and game.yarn.bites() == pattern.par,
    before_tick: (edit now) => {
      var planner = now.after("c")
      plan.open(planner.app)
      plan.check(planner.frame(), planner.app)
    },
  )

  expect plan.counted(player.app).is_empty()
}
