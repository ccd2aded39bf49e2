// The plan, while it's open: a cursor on the old sweater.
import ./cloth { Cloth, Spot }
import ./game { Game }

pub type Plan { pub readonly cursor: Spot }

pub fn Plan.new(game: Game) -> Plan {
  top_row = game.old_sweater().height() - 1
  Plan { cursor: Spot { ..game.grub.spot, row: min(game.grub.spot.row, top_row) } }
}

// The cursor crosses gaps, but doesn't leave the chart.
pub fn Plan.move_cursor(edit self, columns: Int, rows: Int, sweater: Cloth) {
  next = @cursor.moved(columns, rows)
  if sweater.index_at(next) is not none { @cursor = next }
}
