// Says when the game's next tick is due. A timer starts afresh whenever time has been stopped, so
// by itself it would hold up the unraveling by a part of a tick at every look at the plan.
import bytes { Bytes }
import extra/term_ui as ui
import ./game { tick_time }

// `played` is how much of this tick had gone by when time last stopped. `running_since` is when it
// last started or ticked, and is none while it's stopped.
type Beat { played: Duration = 0s, running_since: Duration? = none }

// The game saves nothing. ui.with_state just keeps a value in memory as bytes, from one pass of the
// view to the next. But Stet records the layout of any type that is Bytes, which is all that the
// saved/ folder holds, so run `stet accept` after a change to Beat.
Beat is Bytes

// Returns true once for each tick's worth of time that has run. The count starts again after any
// frame that doesn't call this.
pub fn is_tick_due(is_running: Bool) -> Bool {
  var is_due = false
  ui.with_state(
    "beat",
    "game",
    Beat {},
    bytes.try_decode<Beat>,
    bytes.encode_to<Beat>,
    (edit beat) => {
      if is_running { is_due = beat.run(ui.elapsed()) } else { beat.stop(ui.elapsed()) }
    },
  )

  is_due
}

fn Beat.run(edit self, now: Duration) -> Bool {
  if @running_since is none { @running_since = now }
  is_due = if @played == 0s {
    ui.every("tick", tick_time)
  } else {
    ui.after("rest of the tick", tick_time - @played)
  }

  if is_due { self = Beat { running_since: now } }
  is_due
}

fn Beat.stop(edit self, now: Duration) {
  // A key can come just ahead of a tick that's overdue.
  if @running_since.take() is some(start) { @played = min(@played + (now - start), tick_time) }
}
