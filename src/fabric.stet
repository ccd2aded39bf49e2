// Draws a cloth as knitting.
import colors { ColorSupport }
import extra/tui { Frame, Style }
import ./cloth { Cloth, Spot }
import ./color { Color }
import ./palette { night, shadow, stitch_style }

// How many of the screen's columns and rows a stitch takes.
pub table Gauge | columns: Int | rows: Int {
  chunky        | 3            | 2
  fine          | 2            | 1
}

// Where a cloth is on the screen: its first column, and the last row of its hem.
pub data Placement { left: Int, bottom: Int, gauge: Gauge }

// Returns the column and row of a spot's top left corner.
pub fn Placement.corner(self, spot: Spot) -> (Int, Int) {
  (@left + spot.column * @gauge.columns, @bottom + 1 - (spot.row + 1) * @gauge.rows)
}

pub fn Placement.put(self, edit frame: Frame, spot: Spot, lines: [Str], style: Style) {
  (column, row) = @corner(spot)
  for below, line in lines { frame.put(column, row + below, line, style) }
}

// Wool and silk differ in texture too, for a terminal that has no colors.
table texture(gauge: Gauge, is_woolly: Bool) -> List<Str> {
  :chunky | true  => ["▓▓▓", "▒▓▒"]
  :chunky | false => [`\ /`, " v "]
  :fine   | true  => ["▓▓"]
  :fine   | false => [`\/`]
}

pub fn draw_stitch(
  edit frame: Frame,
  placement: Placement,
  spot: Spot,
  color: Color,
  support: ColorSupport,
) {
  style = stitch_style(color, :knitted, support)
  placement.put(edit frame, spot, texture(placement.gauge, color.is_woolly), style)
}

// The left sleeve, from the shoulder down.
fn sleeve(gauge: Gauge) -> List<Str> {
  match gauge {
    :chunky =>
      ["   ▄█", " ▄███", "▄████", "█████", "█████"] + List.filled(9, "████ "[..]) + ["▐██▌ "]
    :fine => [" ▄█", "▄██", "███"] + List.filled(5, "██▌"[..]) + ["▀▀ "]
  }
}

fn mirrored(line: Str) -> Text {
  var reflection = ""
  for char in line.char_list().reversed() {
    reflection.push_char(match char {
      '▐' => '▌'
      '▌' => '▐'
      else => char
    })
  }

  reflection
}

// The sleeves have no stitches, and are only there to make a rectangle look like a sweater. They're
// plain shadow, so that they don't look like somewhere to crawl.
pub fn draw_sleeves(edit frame: Frame, placement: Placement, cloth: Cloth, support: ColorSupport) {
  // With no colors they'd be solid blocks in the color of the text, which is paler than any wool.
  if support is :plain | :no_color { return }
  (right, top) = placement.corner(Spot { column: cloth.width, row: cloth.height() - 1 })
  for below, line in sleeve(placement.gauge) {
    frame.put(placement.left - line.char_count(), top + below, line, shadow.on(night))
    frame.put(right, top + below, mirrored(line), shadow.on(night))
  }
}
