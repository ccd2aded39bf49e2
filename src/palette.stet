// The colors on the screen.
import colors { ColorSupport }
import extra/tui { Frame, Style }
import ./color { Color }

pub data Rgb { red: u8, green: u8, blue: u8 }
type Percent = Int where 0 <= it <= 100

fn rgb(red: u8, green: u8, blue: u8) -> Rgb { Rgb { red, green, blue } }

pub const night = rgb(18, 16, 22)
pub const shadow = rgb(34, 31, 40)
pub const muted = rgb(150, 144, 160)
pub const white = rgb(250, 248, 240)
pub const alarm = rgb(255, 84, 72)
pub const amber = rgb(255, 176, 96)
pub const grub_green = rgb(150, 240, 90)
pub const mark_blue = rgb(80, 220, 255)
pub const chalk_violet = rgb(232, 64, 255)
pub const cursor_blue = rgb(84, 88, 255)

// Wool is pale and silk is dark, so that footing can be told without telling hues apart. With only
// 256 colors, each silk keeps its hue just as it is here, but would turn gray if it were darkened.
pub table dye(color: Color) -> Rgb {
  :cream => rgb(240, 226, 192)
  :gold  => rgb(244, 190, 72)
  :rose  => rgb(248, 150, 164)
  :navy  => rgb(24, 38, 104)
  :teal  => rgb(16, 88, 100)
  :plum  => rgb(86, 32, 106)
  :moss  => rgb(26, 86, 34)
  :wine  => rgb(110, 24, 36)
}

pub fn Rgb.toward(self, other: Rgb, percent: Percent) -> Rgb {
  rgb(
    mix(@red, other.red, percent),
    mix(@green, other.green, percent),
    mix(@blue, other.blue, percent),
  )
}

fn mix(from: Int, to: Int, percent: Percent) -> u8 { u8(from + (to - from) * percent / 100) }

// Returns the style for this color of ink on a background.
pub fn Rgb.on(self, background: Rgb, bold: Bool = false) -> Style {
  Style {
    color: :rgb(@red, @green, @blue),
    background: :rgb(background.red, background.green, background.blue),
    bold,
  }
}

// The ways that a stitch is drawn.
pub type Look =
  | knitted       // in the old sweater or the close-up, or the preview's silk once it's knitted
  | loose         // about to be pulled from the old sweater
  | swatch        // a sample on the rules card
  | bright        // the preview's wool that's in reach
  | bright_arrow  // an arrow on that wool
  | dull          // the preview's wool that's out of reach
  | dull_arrow    // an arrow on that wool
  | unknitted     // the preview's silk that's still to be knitted

pub fn stitch_style(color: Color, look: Look, support: ColorSupport) -> Style {
  if support is :ansi16 { return basic_style(color, look) }
  hue = dye(color)

  // With 256 colors, silk isn't darkened (see dye), so only its marks tell its looks apart.
  keeps_its_dye = support is :ansi256 and not color.is_woolly
  match look {
    :knitted if color.is_woolly => hue.on(hue.toward(night, 45))
    :knitted => hue.toward(white, 14).on(hue)
    :loose if keeps_its_dye => alarm.on(hue, bold: true)
    :loose => alarm.on(hue.toward(night, 30), bold: true)
    :swatch => hue.toward(white, 20).on(hue)
    :bright => hue.on(hue.toward(night, 30))
    :bright_arrow => night.on(hue.toward(night, 8))
    :dull => hue.on(hue.toward(night, 68))
    :dull_arrow => night.on(hue.toward(night, 53))
    :unknitted if keeps_its_dye => hue.toward(white, 20).on(hue)
    :unknitted => hue.on(hue.toward(night, 55))
  }
}

const gray = tui.Color.numbered(8)
const bright_red = tui.Color.numbered(9)
const bright_yellow = tui.Color.numbered(11)
const bright_white = tui.Color.numbered(15)

// The nearest of 16 colors keeps a dye's hue, but not how pale it is. So there, each yarn has an
// ink and a background of its own: wool is mostly white or yellow, and silk is thin marks on black.
table basic_dye(color: Color) -> (tui.Color, tui.Color) {
  :cream => (bright_white, :yellow)
  :gold  => (bright_yellow, :yellow)
  :rose  => (bright_white, bright_red)
  :navy  => (:blue, :black)
  :teal  => (:cyan, :black)
  :plum  => (:magenta, :black)
  :moss  => (:green, :black)
  :wine  => (:red, :black)
}

fn basic_style(color: Color, look: Look) -> Style {
  (ink, background) = basic_dye(color)
  match look {
    :knitted | :swatch | :bright | :unknitted => Style { color: ink, background }
    :loose => Style {
      color: bright_red,
      background: if color.is_woolly { ink } else { background },
      bold: true,
    }
    :bright_arrow => Style { color: :black, background: ink }
    :dull | :dull_arrow => Style { color: ink, background: gray }
  }
}

// The colors of the yarn need a dark background, whatever the terminal's is.
pub fn dark_frame(columns: Size, rows: Size) -> Frame {
  var frame = Frame.new((columns, rows))
  blank = " ".repeat(columns)
  for row in 0..rows { frame.put(0, row, blank, muted.on(night)) }
  frame
}
