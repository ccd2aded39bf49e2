// Reads the sweaters off a frame as a player would, by their colors and textures.
import colors { ColorSupport }
import extra/tui
import ./cloth { Spot }
import ./color { Color }
import ./palette { Rgb, dye, grub_green, mark_blue, night, shadow, white }
import ./pattern { Pattern }

data Cell { mark: Char, style: tui.Style }

pub type Screen { rows: List<List<Cell>> }

// A sweater's part of the screen. `width` and `height` count stitches, of which each takes
// `columns` by `rows` cells.
pub data Area { left: Int, bottom: Int, width: Size, height: Size, columns: Size, rows: Size }

// These say where the sweaters should be. They take nothing from src/scene, so that a slip there
// fails a test.
pub const old_area = Area { left: 5, bottom: 20, width: 15, height: 9, columns: 3, rows: 2 }

pub fn preview_area(pattern: Pattern) -> Area {
  width = pattern.new_width
  Area { left: 68 - width, bottom: 20, width, height: 20, columns: 2, rows: 1 }
}

pub fn Screen.of(frame: tui.Frame) -> Screen {
  rows = frame.runs().map(runs => {
    runs.flat_map(run => run.text.char_list().map(mark => Cell { mark, style: run.style }))
  })

  Screen { rows }
}

// Returns the frame as it arrives at a terminal that has only these colors.
pub fn Screen.on_terminal(frame: tui.Frame, support: ColorSupport) -> Screen {
  var pane = tui.Pane.new(80, 24, 0)
  for row, runs in frame.runs() {
    _ = pane.push("\x1b[{row + 1}H{tui.format_runs(runs, support)}".bytes)
  }

  Screen.of(pane.frame(0))
}

// Returns the area as a knitting chart. It has @ where a stitch is hidden by the grub or its mark,
// and ? where its cells don't agree on one yarn.
pub fn Screen.chart(self, area: Area) -> List<Text> {
  var chart = List<Text>()
  for row in reverse 0..area.height {
    var line = ""
    for column in 0..area.width {
      var letters =
        @cells(area, Spot { column, row }).map(letter_of).filter(letter => letter != '@')
      letters.dedup()
      line.push_char(match letters {
        [] => '@'
        [letter] => letter
        else => '?'
      })
    }

    chart.push(line)
  }

  chart
}

// Returns what's written on a spot, with its rows run together.
pub fn Screen.marks(self, area: Area, spot: Spot) -> Text {
  var marks = ""
  for cell in @cells(area, spot) { marks.push_char(cell.mark) }
  marks
}

// Describes what the eye gets of a spot. A mark in its background's color can't be seen.
pub fn Screen.look(self, area: Area, spot: Spot) -> Text {
  var look = ""
  for cell in @cells(area, spot) {
    (ink, paper) = (cell.style.color, cell.style.background)
    is_blank = cell.mark == ' ' or (ink == paper and ink is not :usual)
    look.add(if is_blank { "[{paper}]" } else { "[{cell.mark} in {ink} on {paper}]" })
  }

  look
}

// Returns all that's written, anywhere on the screen, on the same background as this spot.
pub fn Screen.marks_backed_like(self, area: Area, spot: Spot) -> Text {
  paper = @cells(area, spot)[0].style.background
  var marks = ""
  for row in @rows {
    for cell in row {
      if cell.style.background == paper { marks.push_char(cell.mark) }
    }
  }

  marks
}

// Returns the background of a spot, on a terminal with 256 colors.
pub fn Screen.paper(self, area: Area, spot: Spot) -> Rgb { @cells(area, spot)[0].paper() }

fn Cell.paper(self) -> Rgb {
  :numbered(number) = @style.background else panic("that isn't one of the 256 colors")
  numbered_color(number)
}

pub fn is_gray(color: Rgb) -> Bool { color.red == color.green == color.blue }

// How light the 16 colors are by default, from 0 to 255, on the two usual terminals that have them.
pub table Shades | lightness: [Int; 16] {
  xterm          | [0, 61, 120, 182, 27, 85, 144, 229, 127, 76, 150, 226, 111, 105, 179, 255]
  linux          | [0, 51, 100, 101, 19, 70, 119, 170, 85, 136, 185, 236, 104, 155, 204, 255]
}

// Returns one of the 256 colors after the first 16, which are a cube and then a row of grays.
fn numbered_color(number: Int) -> Rgb {
  if number >= 232 {
    level = u8(8 + 10 * (number - 232))
    return Rgb { red: level, green: level, blue: level }
  }

  levels: [u8; 6] = [0, 95, 135, 175, 215, 255]
  place = number - 16
  Rgb { red: levels[place / 36], green: levels[place / 6 % 6], blue: levels[place % 6] }
}

fn lightness_of(color: Rgb) -> Int {
  (30 * Int(color.red) + 59 * Int(color.green) + 11 * Int(color.blue)) / 100
}

// `usual` is what the terminal shows when it's given no color.
fn Shades.of(self, color: tui.Color, usual: tui.Color) -> Int {
  basics: List<tui.Color> = [:black, :red, :green, :yellow, :blue, :magenta, :cyan, :white]
  match if color is :usual { usual } else { color } {
    :rgb(red, green, blue) => lightness_of(Rgb { red, green, blue })
    :numbered(number) if number >= 16 => lightness_of(numbered_color(number))
    :numbered(number) => @lightness[number]
    basic => @lightness[basics.find(basic) else panic("that isn't one of the 16 colors")]
  }
}

// Returns how light a cell looks on a terminal whose usual text is white on black.
fn Cell.lightness(self, shades: Shades) -> Int {
  inked = match @mark {
    ' ' => 0
    '█' | '▄' | '▀' | '▐' | '▌' => 100  // A half block is judged by its solid half.
    '▓' => 75
    '▒' => 50
    else => 25
  }

  (ink, paper) = (shades.of(@style.color, :white), shades.of(@style.background, :black))
  (ink * inked + paper * (100 - inked)) / 100
}

// Returns how light each cell of wool, or of silk, looks. `dyed` is the same screen in true color,
// which tells the yarns apart.
pub fn Screen.lightness_of_yarn(self, dyed: Screen, shades: Shades, is_woolly: Bool) -> List<Int> {
  var found = List<Int>()
  for row, cells in @rows {
    for column, cell in cells {
      yarn = dyed.rows[row].get(column) else continue
      color = Color.from_letter(letter_of(yarn)) else continue
      if color.is_woolly == is_woolly { found.push(cell.lightness(shades)) }
    }
  }

  found
}

// Returns how light each cell looks where `dyed`, the same screen in true color, has a sleeve.
pub fn Screen.lightness_of_sleeves(self, dyed: Screen, shades: Shades) -> List<Int> {
  var found = List<Int>()
  for row, cells in dyed.rows {
    for column, sleeve in cells {
      if sleeve.mark == ' ' or sleeve.style != shadow.on(night) { continue }
      cell = @rows[row].get(column) else Cell { mark: ' ', style: tui.Style {} }
      found.push(cell.lightness(shades))
    }
  }

  found
}

// A cell of silk on a terminal with 256 colors. `is_legible` means that any mark stands out.
pub data SilkCell { dye: Color, mark: Char, paper: Rgb, is_legible: Bool }

// `dyed` is the same screen in true color, which tells the yarns apart.
pub fn Screen.silk_cells(self, dyed: Screen) -> List<SilkCell> {
  var found = List<SilkCell>()
  for row, cells in @rows {
    for column, cell in cells {
      yarn = dyed.rows[row].get(column) else continue
      color = Color.from_letter(letter_of(yarn)) else continue
      if color.is_woolly { continue }
      contrast = Shades.xterm.of(cell.style.color, :white) - lightness_of(cell.paper())
      is_legible = cell.mark == ' ' or contrast.abs() >= 20
      found.push(SilkCell { dye: color, mark: cell.mark, paper: cell.paper(), is_legible })
    }
  }

  found
}

// Returns the silk whose dye is nearest to this color in hue, or none for a gray.
pub fn silk_of_hue(color: Rgb) -> Color? {
  if is_gray(color) { return none }
  Color.all.filter(each => not each.is_woolly).max_by(silk => {
    (a, b) = (channels(color), channels(dye(silk)))
    dot(a, b) * dot(a, b) / dot(b, b)
  })
}

fn channels(color: Rgb) -> [Int; 3] { [Int(color.red), Int(color.green), Int(color.blue)] }

// Returns the spots where the grub is drawn.
pub fn Screen.grubs(self, area: Area) -> List<Spot> {
  var spots = List<Spot>()
  for row in 0..area.height {
    for column in 0..area.width {
      if @marks(area, Spot { column, row }).contains(":") { spots.push(Spot { column, row }) }
    }
  }

  spots
}

fn Screen.cells(self, area: Area, spot: Spot) -> List<Cell> {
  left = area.left + spot.column * area.columns
  bottom = area.bottom - spot.row * area.rows
  var cells = List<Cell>()
  for row in bottom + 1 - area.rows..=bottom {
    for column in left..left + area.columns {
      // A frame's runs leave out the spaces at the end of a row.
      cells.push(@rows[row].get(column) else Cell { mark: ' ', style: night.on(night) })
    }
  }

  cells
}

// Returns the letter of the yarn that a cell is colored with, if its texture suits that yarn.
fn letter_of(cell: Cell) -> Char {
  if cell.style.background == night.on(night).background { return ' ' }
  if [grub_green, mark_blue].any(cover => cell.style.background == night.on(cover).background) {
    return '@'
  }

  [color] = Color.all.filter(each => is_shade_of(each, cell.style.background)) else return '?'

  // The bold ink on a stitch that's coming loose is a warning, and not yarn.
  has_its_ink = cell.style.bold or is_shade_of(color, cell.style.color)
  is_suited = match cell.mark {
    '▓' | '▒' | '░' => color.is_woolly and has_its_ink
    '\\' | '/' | 'v' | '·' => not color.is_woolly and has_its_ink
    else => true
  }

  if is_suited { color.letter } else { '?' }
}

// A stitch may be drawn darker or a little lighter than its dye, as long as it keeps its hue.
fn is_shade_of(color: Color, paint: tui.Color) -> Bool {
  :rgb(red, green, blue) = paint else return false
  shade = Rgb { red, green, blue }
  is_on_the_way(dye(color), night, 70, shade) or is_on_the_way(dye(color), white, 20, shade)
}

fn is_on_the_way(from: Rgb, to: Rgb, most_percent: Int, shade: Rgb) -> Bool {
  (way, offset) = (difference(to, from), difference(shade, from))
  percent = 100 * dot(offset, way) / dot(way, way)
  0 <= percent <= most_percent
    and [0, 1, 2].all(channel => (offset[channel] - way[channel] * percent / 100).abs() <= 3)
}

fn difference(a: Rgb, b: Rgb) -> [Int; 3] {
  [Int(a.red) - b.red, Int(a.green) - b.green, Int(a.blue) - b.blue]
}

fn dot(a: [Int; 3], b: [Int; 3]) -> Int { a[0] * b[0] + a[1] * b[1] + a[2] * b[2] }
