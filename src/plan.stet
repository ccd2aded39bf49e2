// The plan, while it's open: a cursor on the old sweater, and what the player was last told.
import ./chalk { Chalk }
import ./cloth { Cloth, Spot }
import ./game { Game }

pub type Notice = no_bite_left | hint(number: Size) | too_late_for_hint

pub type Plan {
  pub readonly cursor: Spot,
  pub readonly notice: Notice? = none,
  next_hint: Size = 0,
}

pub fn Plan.new(game: Game) -> Plan {
  top_row = game.old_sweater().height() - 1
  Plan { cursor: Spot { ..game.grub.spot, row: min(game.grub.spot.row, top_row) } }
}

// The cursor crosses gaps, but doesn't leave the chart.
pub fn Plan.move_cursor(edit self, columns: Int, rows: Int, sweater: Cloth) {
  next = @cursor.moved(columns, rows)
  if sweater.index_at(next) is none { return }
  @cursor = next
  @notice = none
}

pub fn Plan.toggle_mark(edit self, edit chalk: Chalk, game: Game) {
  index = game.old_sweater().index_at(@cursor) else panic("the cursor is off the chart")
  match chalk.toggle(index, game) {
    :done => if @notice is not some(:hint(_)) { @notice = none }
    :ignored => {}
    :refused => @notice = :no_bite_left
  }
}

pub fn Plan.clear_notice(edit self) { @notice = none }

// Moves the cursor to the next stitch of the par meal, and returns false if it's too late for that.
pub fn Plan.give_hint(edit self, par_meal: [Size], game: Game) -> Bool {
  if game.phase is not :waiting {
    @notice = :too_late_for_hint
    return false
  }

  @cursor = game.old_sweater().spot_of(par_meal[@next_hint])
  @notice = :hint(@next_hint + 1)
  @next_hint = (@next_hint + 1) % par_meal.size
  true
}

// Forgets all but where the cursor is.
pub fn Plan.start_over(edit self) { self = Plan { cursor: @cursor } }
