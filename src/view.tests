import ./cloth { Spot }
import ./game { tick_time }
import ./pattern { Pattern, par_meal }
import ./player { Player, meal_at_par, meal_over_par, players_in_every_phase }

test "the screen shows both sweaters, with wool and silk in different textures" {
  var player = Player.new()
  expect player.cells(7, 5, 26) == `\ /\ /▓▓▓▓▓▓▓▓▓\ /\ /`
  expect player.cells(18, 60, 76) == "▓▓ ·▓▓ · · · · ·"
}

test "the arrows and WASD move the grub" {
  (right, down, up, left) = each(("d", "s", "w", "a"), ("\x1b[C", "\x1b[B", "\x1b[A", "\x1b[D"))
  var player = Player.new()
  expect player.cells(2, 5, 8) == ":))"
  player.press(right)
  expect player.cells(2, 8, 11) == "((:"
  player.press(left + down)
  expect player.cells(4, 5, 8) == ":))"
  player.press(up)
  player.wait(200ms)
  expect player.app.game.grub.spot.row == 10
}

test "Space makes a hole, and changes the preview in the same frame" {
  var player = Player.new()
  player.press("s ")
  expect player.cells(3, 5, 11) == "   ▓▓▓" and player.screen().contains("●●○")
  expect player.cells(18, 60, 76) == " ·▓▓ ·▓▓ · · · ·"
}

test "the preview shows which wool is in reach, and which way a bite would slide it" {
  var player = Player.new()
  expect player.screen().contains("Stuck at row 5 of 17")
  expect player.cells(16, 60, 76) == " · · · · ·▓▓▓▓▓▓"
  expect player.cells(15, 60, 76) == "░░░░░░ · · · · ·"
  player.press("s")
  expect player.cells(19, 60, 76) == "▓▓▓▓▓▓▓▓▓▓▓▓><▓▓"
  expect player.cells(18, 60, 76) == "→▓ ·→▓ · · · · ·"
}

test "only wool that would slide onto silk has an arrow" {
  var player = Player.new().after("s")
  preview = player.screen().lines()[1..21].join("")
  expect preview.char_list().count(mark => mark is '←' | '→' | '↓') == 11
}

test "a grub that stays on the collar is caught" {
  var player = Player.new()
  player.press("a")
  player.wait(12s)
  expect player.screen().contains("pulled out from under you") and player.cells(2, 5, 8) == ":))"
}

test "each sweater unravels at least as fast as the one before, and the last faster than the first" {
  var player = Player.new(), times = List<Duration>()
  for _ in Pattern.all {
    var time = 0s
    player.press("a")
    while player.app.game.yarn.pulled < 5 and time < 10s {
      player.wait(tick_time)
      time += tick_time
    }

    times.push(time)
    player.press("rn")
  }

  expect times.reversed().is_sorted() and times[times.size - 1] < times[0] < 10s
}

test "Enter on the loose end swings the grub across, to a close-up that follows it" {
  var player = Player.new()
  for _ in 0..3 {
    player.press("s")
    player.wait(1s)
  }

  expect player.cells(18, 5, 8) == ":))" and player.cells(21, 6, 19) == "╰~~ loose end"
  player.press("\r")
  player.wait(2500ms)
  expect player.app.game.phase is :swinging(_) and player.screen().contains("((:~")
  player.wait(2s)
  expect player.cells(18, 36, 39) == ":))" and player.cells(19, 74, 76) == ":)"

  // Three jumps reach the fifth row, and the hem scrolls out of sight.
  for keys in ["aa", "w", "w", "w"] {
    player.press(keys)
    player.wait(1s)
  }

  expect player.app.game.grub.underfoot().row == 4 and player.cells(14, 30, 33) == ":))"
}

test "the ride shows the rest unravel and the swing, and ends within 4 s on the last preview" {
  pattern = each(Pattern.all)
  var player = Player.on(pattern)

  // With ↓ held, the grub is at the hem before a stitch has gone, which makes the longest ride.
  if each(true, false) {
    player.tap("s".repeat(9), tick_time)
    expect player.app.game.yarn.pulled == 0
  } else {
    player.play(
      par_meal(pattern),
      until: game => game.can_ride() and game.yarn.bites() == pattern.par,
    )
  }

  previewed = player.app.game.new_sweater()
  player.press("\r")
  var swing_frames = 0
  for _ in 0..4s.ms() / tick_time.ms() {
    pulled = player.app.game.yarn.pulled
    player.wait(tick_time)
    expect player.app.game.yarn.pulled - pulled <= 4
    if player.screen().contains("((:") and player.app.game.phase is :swinging(_) {
      swing_frames += 1
    }
  }

  expect tick_time * swing_frames >= 1500ms
  expect player.screen()
    .contains(if player.app.game.yarn.bites() > 0 { "Now climb" } else { "no way up" })
  expect player.app.game.phase is :climbing and player.app.game.new_sweater() == previewed
}

test "the advice follows the way up, from the collar to the climb" {
  var player = Player.new()
  player.press("d")
  expect player.advice() == "Cover a stitch to see what eating it would do."
  player.press("as")
  expect player.advice() == "Without the >< stitch: the way up is open"
  for (until_ride, advice) in [(false, "That can be climbed!"), (true, "Press Enter to ride")] {
    player.press("r")
    player.play(meal_at_par, until: game => if until_ride {
      game.can_ride() and game.yarn.bites() == 1
    } else {
      game.yarn.bites() == 1
    })

    expect player.screen().contains(advice)
  }

  player.press("\r")
  player.wait(10s)
  expect player.screen().contains("Now climb what you made")
}

test "the advice says how far up the >< stitch would get the grub" {
  var player = Player.on(:heart).after("s")
  expect player.advice() == "Without the >< stitch: stuck at row 10 of 15"
  player.press(" ")
  expect player.screen().contains("Stuck at row 10 of 15")
}

test "the grub may ride to a sweater that has no way up, and stay as long as it likes" {
  var player = Player.new()
  for _ in 0..3 {
    player.press("s")
    player.wait(1s)
  }

  expect player.screen().contains("there's no way up yet")
  player.press("\r")
  player.wait(1m)
  expect player.app.game.phase is :climbing and player.screen().contains("has no way up")
}

test "a grub that falls past the hem is told so" {
  var player = Player.new()
  player.press("bdds")
  player.wait(4s)
  expect player.app.game.phase == :lost(:fell) and player.screen().contains("You fell off")
}

test "the loss's card keeps clear of the grub, at the collar or below the hem" {
  var player = Player.new()
  player.tap("a", 12500ms)
  expect player.screen().contains("pulled out from under you") and player.cells(2, 5, 8) == ":))"
  expect player.screen().lines().find_where(line => line.contains("╭╌")) == 16
  player.tap("bdds", 200ms)
  player.wait(4s)
  expect player.screen().contains("7/7") and player.screen().contains("You fell off")
  expect player.screen().lines().find_where(line => line.contains("╭╌")) == 1
}

test "the rules card shows wool as holding the grub, and silk as not" {
  var player = Player.new()
  player.press("?")
  expect player.screen().contains(`Pale wool ▓▓▓▓▓▓ holds you. Dark silk \/\/\/\/\/ doesn't.`)
}

test "the rules card and the opening advice offer c" {
  var player = Player.new()
  expect player.advice().ends_with("Press c to plan.")
  player.press("?")
  expect player.screen().contains("c stops time to plan")
}

test "a win over par earns ☆ and one at par ★, which a worse win doesn't take away" {
  var player = Player.new()
  for (meal, verdict, badges) in [
    (meal_over_par, "It took 2 bites, and par is 1.", "☆ · · · · · ·"),
    (meal_at_par, "It took 1 bite, which is perfect.", "★ · · · · · ·"),
    (meal_over_par, "It took 2 bites, and par is 1.", "★ · · · · · ·"),
  ] {
    player.press("r")
    player.play(meal)
    screen = player.screen()
    expect screen.contains(verdict) and screen.contains("Sweaters  {badges}")
    expect not screen.contains("Every sweater")
  }

  // Each sweater is judged by its own par.
  player.press("\r")
  player.play(par_meal(:heart))
  expect player.screen().contains("It took 2 bites, which is perfect.")
  expect player.screen().contains("Sweaters  ★ ★ · · · · ·")
}

test "p, ? and Esc pause and show the rules" {
  key = each("p", "?", "\x1b")
  var player = Player.new()
  player.press("a")
  player.press(key)
  player.wait(20s)
  expect player.screen().contains("HAND-ME-DOWN") and player.app.game.yarn.pulled == 0
  player.press(key)
  player.wait(1s)
  expect not player.screen().contains("HAND-ME-DOWN") and player.app.game.yarn.pulled == 1
}

test "n and b change the sweater, but not during an attempt, and r starts again" {
  var player = Player.new()
  player.press("nnb")
  expect player.screen().contains("2/7 Mother's Valentine")
  player.press("s " + each("n", "b"))
  expect player.screen().contains("2/7") and player.app.game.yarn.bites() == 1
  player.press("r")
  expect player.screen().contains("2/7") and player.app.game.yarn.bites() == 0
}

test "the game stops while the terminal is too small" {
  var player = Player.new()
  player.press("a")
  player.session.resize(each((79, 24), (80, 23)))
  player.wait(20s)
  expect player.screen().contains("at least 80 by 24") and player.app.game.yarn.pulled == 0
  player.session.resize((120, 40))
  player.wait(1s)
  expect player.cells(8, 21, 24) == "1/7" and player.app.game.yarn.pulled == 1
}

test "only q does anything while the terminal is too small" {
  var player = Player.new()
  player.press("s")
  before = player.app.game
  player.session.resize((40, 10))
  player.press("dw \rrnp")
  expect player.app.game == before and player.app.front() is :game and not player.session.has_quit()
  player.press("q")
  expect not player.session.has_quit() and player.after("y").session.has_quit()
}

test "a hop from the collar doesn't hide how many bites are left" {
  var player = Player.new()
  player.press("d".repeat(13) + "w")
  player.wait(200ms)
  expect player.app.game.grub.spot.row == 10
  expect player.cells(0, 38, 47) == "Bites ●●●"
}

test "a slow player can make the first sweater's longest leap, and a third move does nothing" {
  (keys, pace) = each(("wdd", 100ms), ("wdd", 250ms), ("wdd", 300ms), ("wdd", 400ms), ("wddd", 0ms))
  var player = Player.new()
  player.tap("s ss\r", 1s)
  player.wait(4s)
  for leap in ["aaaa", "w", "aa", "wa", "wd"] {
    player.press(leap)
    player.wait(1500ms)
  }

  expect player.app.game.grub.underfoot() == Spot { column: 1, row: 5 }
  player.tap(keys, pace)
  player.wait(2s)
  expect player.app.game.grub.underfoot() == Spot { column: 3, row: 7 }
}

test "a slow player can walk over the gap in the fifth sweater's hem" {
  var player = Player.on(:waves)
  player.tap("sss", 2s)
  expect player.app.game.can_ride()
  player.tap("ddd", 400ms)
  expect player.app.game.grub.is_standing()
    and player.app.game.grub.underfoot() == Spot { column: 3, row: 0 }
}

test "the game can be played with Caps Lock on" {
  var player = Player.new()
  player.press("NBS ")
  screen = player.screen()
  expect screen.contains("1/7") and screen.contains("●●○") and screen.contains("The way up is open")
  player.press("D")
  expect player.app.game.grub.spot.column == 1
  player.press("P")
  expect player.app.front() is :rules and not player.session.has_quit()
  player.press("QY")
  expect player.session.has_quit()
}

test "every capital acts as its small letter, on every screen" {
  set_time_limit(120s)
  for player in players_in_every_phase() {
    var cramped = player
    cramped.session.resize((40, 10))
    for before in [player, player.after("p"), player.after("c"), player.after("qq"), cramped] {
      differing = "ABCDEFGHIJKLMNOPQRSTUVWXYZ".char_list().filter(letter => {
        (capital, small) = (before.after("{letter}"), before.after("{letter.lower_ascii()}"))
        capital.app != small.app or capital.session.has_quit() != small.session.has_quit()
      })

      expect differing == []
    }
  }
}

test "n and b leave a paused attempt alone, but r still starts over" {
  var player = Player.new()
  player.press("s pnbn")
  keys = player.screen().lines()[23]
  player.press("p")
  expect player.app.pattern == :stripes and player.app.game.yarn.bites() == 1
  expect not keys.contains("n/b")
  player.press("prn")
  expect player.app.pattern == :heart and player.app.game.yarn.bites() == 0
}

test "n and b do nothing during an attempt, paused or not, and never cost a star" {
  set_time_limit(120s)
  for player in players_in_every_phase() {
    for before in [player, player.after("p")] {
      for (key, neighbor) in [("n", Pattern.heart), ("b", Pattern.snow)] {
        app = before.after(key).app
        if before.app.game.phase is :waiting | :won | :lost(_) {
          expect app.pattern == neighbor and app.stars.get(:stripes) is some(:solid)
        } else {
          is_unchanged = app == before.app
          expect is_unchanged
        }
      }
    }
  }
}

// Returns the first word of each entry in the bottom line.
fn offered_keys(take player: Player) -> Text {
  player.screen().lines()[23].trim().split_text("  ").map(entry => entry.cut(' ').0).join(" ")
}

test "in the plan, the bottom line offers a hint only before the first move, and says its cost" {
  var player = Player.new().after("c")
  expect offered_keys(player) == "←→↑↓ Space Backspace h n/b c"
  expect player.screen().lines()[23].ends_with("h hint: ☆ at best  n/b sweater  c close")
  expect offered_keys(player.after("csc")) == "←→↑↓ Space Backspace r c"
  expect offered_keys(player.after("p")) == "Enter n/b q"
}

test "the bottom line names only the keys that are of use, in each phase and in its pause" {
  offers = players_in_every_phase()
    .map(player => { (offered_keys(player), offered_keys(player.after("p"))) })

  expect offers == [
    ("←→ ↑ ↓ Space c n/b ?", "Enter n/b q"),
    ("←→ ↑ ↓ Space u Enter c r p", "Enter r q"),
    ("r p", "Enter r q"),
    ("r p", "Enter r q"),
    ("←→ ↑ ↓ r p", "Enter r q"),
    ("Enter n/b r ?", "Enter n/b r q"),
    ("Enter n/b ?", "Enter n/b r q"),
  ]
}
