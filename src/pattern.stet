// The hand-me-downs, in the order that they're played.
import ./cloth { Width, unravel_chart }
import ./game { Game, Rules }

// Every chart has this size, which is what fits on the screen beside the baby's sweater.
pub const chart_width = 15
pub const chart_height = 9

// The grub can eat this many stitches more than it has to, so a mistake can often be mended.
const spare_bites = 2

// `par` is the fewest bites that open a way up the baby's sweater.
pub table Pattern | title: Str            | new_width: Width | par: Size | ticks_per_stitch: Size {
  stripes         | "Grandpa's Stripes"   | 8                | 1         | 16
  heart           | "Mother's Valentine"  | 9                | 2         | 14
  robot           | "The Christmas Robot" | 7                | 2         | 13
  argyle          | "Uncle's Argyle"      | 7                | 3         | 12
  waves           | "The Sailor's Waves"  | 8                | 3         | 11
  moth            | "The Emperor Moth"    | 9                | 4         | 10
  snow            | "First Snow"          | 7                | 4         | 10
}

pub proof fn later_sweaters_are_no_slower(earlier: Pattern, later: Pattern) {
  require Int(earlier) < Int(later)
  claim later.ticks_per_stitch <= earlier.ticks_per_stitch
}

pub fn Pattern.new_game(self) -> Game {
  claim result.phase is :waiting and result.rules.appetite == @par + 2
  claim result.rules.ticks_per_stitch == @ticks_per_stitch
  claim result.rules.new_width == @new_width and @new_width < result.rules.old_width

  rules = Rules {
    old_width: chart_width,
    new_width: @new_width,
    appetite: @par + spare_bites,
    ticks_per_stitch: @ticks_per_stitch,
  }

  Game.new(unravel_chart(@chart()), rules)
}

// One way to open each sweater at par, which the hints give away: the stitches to eat, in order and
// counted along the yarn.
pub table par_meal(pattern: Pattern) -> List<Size> {
  :stripes => [32]
  :heart   => [32, 87]
  :robot   => [36, 104]
  :argyle  => [15, 45, 73]
  :waves   => [44, 78, 85]
  :moth    => [37, 61, 85, 100]
  :snow    => [23, 46, 78, 104]
}

// The letters are those of Color, so the capitals are woolly. The top row becomes the baby's hem,
// which has to be solid to land on, and the ride starts from the bottom left stitch.
pub fn Pattern.chart(self) -> [Str; chart_height] {
  match self {
    :stripes => [
      "CCCCCCCCCCCCCCC",
      "GnnnnnGnGnnnnnG",
      "ttRRRtttttRRRtt",
      "nnnnnnnnnnnnnnn",
      "GGttttGGGttttGG",
      "nnnnnnnnnnnnnnn",
      "ttRRRtttttRRRtt",
      "nnnnnnnnnnnnnnn",
      "CCCCCCCCCCCCCCC",
    ]
    :heart => [
      "CCCCCCCCCCCCCCC",
      "ppppppppppppppp",
      "pGppRRpppRRppGp",
      "pppRwRRRRRwRppp",
      "nppRwwwwwwwRppn",
      "pnppRwwwwwRppnp",
      "npnppwwwwwppnpn",
      "pGpnppRRRppnpGp",
      "CCCCCCCCCCCCCCC",
    ]
    :robot => [
      "GGGGGGGGGGGGGGG",
      "wwmmmmwwwmmmmww",
      "CCmmmmCCCmmmmCC",
      "mmwwwGmmmGwwwmm",
      "mmwCCwmmmwCCwmm",
      "mmwwwwmGmwwwwmm",
      "wCmmmGCCCGmmmCw",
      "wwmmmmwwwmmmmww",
      "GGGGGGGGGGGGGGG",
    ]
    :argyle => [
      "GGGGGGGGGGGGGGG",
      "wmmmmmmnmmmmmmw",
      "wGmmmmnnnmmmmGw",
      "wwwmmnnnnnmmwww",
      "CwwwCnnnnnCwwwC",
      "wwwmmCnnnCmmwww",
      "wwmmGmnnnmGmmww",
      "wmmmmmmCmmmmmmw",
      "GGGGGGGGGGGGGGG",
    ]
    :waves => [
      "CCCCCCCCCCCCCCC",
      "nnttnnnnnnnttnn",
      "nCttCnnnnnCttCn",
      "ttttttttttttttt",
      "nnGnnnnnnnnnGnn",
      "nnnnnnCtCnnnnnn",
      "GnnnnCtttCnnnnG",
      "ttttttttttttttt",
      "CCnCCnCCCnCCnCC",
    ]
    :moth => [
      "GGGGGGGGGGGGGGG",
      "nwwnnCnnnCnnwwn",
      "wwRRwnnCnnwRRww",
      "wwwwwwnpnwwwwww",
      "nwwGwwwCwwwGwwn",
      "nGnnwwwpwwwnnGn",
      "nnnwwRwCwRwwnnn",
      "nnnwwwnpnwwwnnn",
      "GGnGGnGGGnGGnGG",
    ]
    :snow => [
      "RRRRRRRRRRRRRRR",
      "npnnnnnpnnnnnpn",
      "pCpnnnpCpnnnpCp",
      "npnCpnnpnnpCnpn",
      "CnnpCpnnnpCpnnC",
      "npnnpnnpnnpnnpn",
      "pCpnnnpCpnnnpCp",
      "npnnnnnpnnnnnpn",
      "RRnRRnRRRnRRnRR",
    ]
  }
}
