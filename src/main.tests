// These tests run the real main on a fake terminal. Time is simulated, so waiting takes no time.
import sockets { FakeSignals }
import system { FakeEnv, FakeLog, FakeStdin, FakeStdout }
import unix { FakeTerminal }
import extra/tui
import ./bot
import ./game { tick_time }
import ./pattern { Pattern, par_meal }

with Env = FakeEnv.new(),
  Log = FakeLog.new(),
  Signals = FakeSignals.new(),
  Stdin = FakeStdin { input: [], stays_open: true },
  Stdout, Console = FakeStdout.new(),
  Terminal = FakeTerminal.new()

const escape = "\x1b"
const up = "\x1b[A"
const down = "\x1b[B"
const right = "\x1b[C"
const left = "\x1b[D"

// Runs main, and types each key that long after the one before. Returns the last that it showed.
fn screen_after(keys: [(Duration, Str)]) -> tui.Frame {
  var time = 0s
  for (gap, key) in keys {
    time += gap
    Stdin.after(time, key)
  }

  screen_at(time + 200ms)
}

// Runs main for this long, and returns the last that it showed.
fn screen_at(time: Duration) -> tui.Frame {
  Stdin.after(time, "\x03")
  Stdout.out.clear()
  expect main() == 130
  var pane = tui.Pane.new(80, 24, 0)
  _ = pane.push(Stdout.out.cut_bytes("\x1b[?1049l").0)
  pane.frame(0)
}

test "q quits, and the terminal is put back" {
  // If the q were lost, the program would rightly keep running.
  run_as_written()
  Stdin.after(2s, "q")
  expect main() == 0 and Terminal.mode is :normal
  expect Stdout.out.contains("Nibble out")
}

test "q quits at once on a terminal that's too small from the start" {
  run_as_written()
  (Terminal.columns, Terminal.rows) = (60, 20)
  Stdin.after(1s, "q")
  expect main() == 0 and not Stdout.out.contains("Quit?")
}

test "under the question, Y quits and so does Ctrl-C, and the terminal is put back" {
  run_as_written()
  (key, exit_code) = each(("Y", 0), ("\x03", 130))
  Stdin.after(1s, "\rs" + "q".repeat(30))
  Stdin.after(2s, key)
  expect main() == exit_code and Terminal.mode is :normal
  expect Stdout.out.contains("Quit? Nothing is saved.")
}

// Types Enter at `start`, and a second later the keys of a win. Returns when those are over.
fn type_a_win(pattern: Pattern, start: Duration, pace: Size) -> Duration {
  Stdin.after(start, "\r")
  var time = start + 1s

  // The first key starts the ticks, and the rest are kept clear of them.
  presses = bot.play(pattern.new_game(), par_meal(pattern), pace) else panic("no win")
  for number, press in presses {
    if press is some(action) {
      Stdin.after(if number == 0 { time } else { time + 10ms }, bot.key_for(action))
    }

    time += tick_time * pace
  }

  time
}

test "all the sweaters can be played through from the keyboard" {
  run_as_written()
  set_time_limit(120s)
  pace = each(bot.ticks_per_press, bot.slowest_pace)
  var time = 1s
  for pattern in Pattern.all { time = type_a_win(pattern, time, pace) + 1s }

  Stdin.after(time, "qqy")
  expect main() == 0
  expect Stdout.out.contains("Every sweater is handed down!")
    and Stdout.out.contains("★ ★ ★ ★ ★ ★ ★")
}

test "the example in README.md wins the first sweater, at a quick or a slow pace" {
  run_as_written()
  pace = each(100ms, 400ms)
  var keys: List<(Duration, Str)> = [(1s, "\r"), (pace, down), (pace, " "), (pace, down)]
  keys += [(2s, down), (2s, "\r"), (4s, left)] + List.filled(5, (pace, left))
  leaps: List<List<Str>> = [
    [],
    [left],
    [right],
    [right, right],
    [left, left],
    [right, right],
    [left],
    [left, left],
    [right, right],
  ]

  for steps in leaps { keys += [(1500ms, up)] + steps.map(step => (pace, step)) }
  expect screen_after(keys).text().contains("It took 1 bite, which is perfect.")
}

// A Player draws whenever it's asked to, so only main shows that the game redraws by itself.
test "after a win, the moth beats its wings every 0.3 s with no key pressed" {
  run_as_written()
  set_time_limit(120s)
  var wings = ""
  for tenths in 0..10 {
    won_at = type_a_win(:stripes, 1s, bot.ticks_per_press)
    shown = screen_at(won_at + 25ms + 100ms * tenths).text()
    if shown.contains(`.--.  \ /  .--.`) { wings.add("^") }
    if shown.contains("_..--(:)--.._") { wings.add("v") }
  }

  expect wings.size == 10 and "^^^vvv".repeat(3).contains(wings)
}

test "a terminal with 16 colors gets the yarn's own colors for those" {
  run_as_written()
  Env.vars["TERM"] = "xterm"
  pink = tui.Style { color: :numbered(15), background: :numbered(9) }
  expect screen_after([(1s, "\rn")]).runs().any(runs => runs.any(run => run.style == pink))
}

test "with NO_COLOR, the sleeves' places are blank, and the rest is drawn as it is in color" {
  run_as_written()
  Env.vars["TERM"] = "xterm-256color"
  in_color = screen_after([(1s, "\r")]).text()
  Env.vars["NO_COLOR"] = "1"
  var sleeveless = in_color
  for block in "█▄▀▐▌".chars { sleeveless = sleeveless.replace("{block}", " ") }
  expect sleeveless != in_color
  expect screen_after([(1s, "\r")]).text().lines()
    == sleeveless.lines().map(line => line.trim_end())
}

test "Esc pauses the flight, however closely another key follows" {
  run_as_written()
  (key, gap) = (each("d", right, " "), each(20ms, 0ms))
  keys: List<(Duration, Str)> = [(1s, "\r"), (200ms, left), (200ms, escape), (gap, key)]
  expect screen_after(keys).text().contains("HAND-ME-DOWN")
  resumed = screen_after(keys + [(200ms, "\r")]).text()
  expect not resumed.contains("HAND-ME-DOWN") and resumed.lines()[2].starts_with("     :))")
}

test "Esc closes the plan, and a d that follows closely moves the grub" {
  run_as_written()
  shown =
    screen_after([(1s, "\r"), (200ms, left), (200ms, "c"), (200ms, escape), (20ms, "d")]).text()
  expect not shown.contains("Plan:") and shown.lines()[2].starts_with("        ((:")
}

test "Esc and any other key do the same close together as they do far apart" {
  run_as_written()
  set_time_limit(120s)
  arrows: List<Text> = [left, up, down, right, "\x1bOC"]
  typed = List.filled_by(128, code => "{Char(u8(code))}") + arrows + ["é"]

  // Ctrl-C and Ctrl-Z leave no screen to compare.
  for key in typed.filter(each => each != "\x03" and each != "\x1a") {
    far_apart = screen_after([(100ms, escape), (100ms, key)]).text()
    for gap in [0ms, 20ms] {
      expect screen_after([(200ms - gap, escape), (gap, key)]).text() == far_apart
    }
  }
}

test "Esc and a [ or an O that begin no code close the plan, and take the question away" {
  run_as_written()
  both = escape + each("[", "O")
  var keys: List<(Duration, Str)> = [(1s, "\r"), (200ms, "c")]
  expect screen_after(keys).text().contains("Plan:")
  keys.push((200ms, both))
  closed = screen_after(keys).text()
  expect not closed.contains("Plan:") and not closed.contains("HAND-ME-DOWN")
  keys += [(200ms, down), (200ms, "q"), (200ms, "q")]
  expect screen_after(keys).text().contains("Quit?")
  stayed = screen_after(keys + [(200ms, both)]).text()
  expect not stayed.contains("Quit?") and stayed.contains("HAND-ME-DOWN")
}

test "Ctrl-C quits right behind an Esc" {
  run_as_written()
  Stdin.after(1s, escape + "\x03")
  Stdin.after(2s, "qq")
  expect main() == 130
}

test "Ctrl-C isn't a success" {
  run_as_written()
  Stdin.after(1s, "\x03")
  expect main() == 130
}

test "the terminal is put back after SIGTERM" {
  run_as_written()  // If the signal were lost, the program would rightly keep running.
  Signals.after(1s, :term)
  _ = main()
  expect Terminal.mode is :normal and Signals.exit_signal == :term
}

test "it says so if there's no terminal" {
  Terminal.attached = false
  expect main() == 1 and Log.lines.any(line => line.contains("can't use the terminal"))
}
