// Works out by hand what the screen should show, and compares the real one with that. Parts of this
// look like the code that draws. They're kept apart from it, so that one slip can't change both.
import ./app { App }
import ./cloth { Cloth, Spot }
import ./color { Color }
import ./helpers { knit_by_hand }
import ./player { Player }
import ./reach { Reach }
import ./screen { Area, Screen, old_area, preview_area }

// Returns how far along the yarn a spot of the old sweater is.
pub fn along_yarn(column: Int, row: Int) -> Int {
  15 * (8 - row) + if row % 2 == 0 { 14 - column } else { column }
}

// Returns the pattern's chart, with a space for each stitch that's been pulled or eaten.
pub fn old_chart(app: App) -> List<Text> {
  var chart = List<Text>()
  for number, line in app.pattern.chart() {
    var left = ""
    for column, letter in line.char_list() {
      index = along_yarn(column, 8 - number)
      is_gone = index < app.game.yarn.pulled or app.game.yarn.stitches[index].is_eaten
      left.push_char(if is_gone { ' ' } else { letter })
    }

    chart.push(left)
  }

  chart
}

// Knits the pattern's chart again without the eaten stitches or the planned ones, under blank rows
// up to `height`.
pub fn new_chart(app: App, height: Size, planned: [Size] = []) -> List<Text> {
  var colors = List<Color>(), index = 0
  for number, line in app.pattern.chart() {
    for letter in if number % 2 == 0 { line.char_list().reversed() } else { line.char_list() } {
      if not app.game.yarn.stitches[index].is_eaten and not planned.has(index) {
        colors.push(Color.from_letter(letter) else panic("a chart has an unknown letter"))
      }

      index += 1
    }
  }

  chart = knit_by_hand(colors, app.pattern.new_width)
  List.filled(height - chart.size, " ".repeat(app.pattern.new_width)) + chart
}

fn check_old_sweater(screen: Screen, app: App) {
  expect screen.chart(old_area) == old_chart(app)

  // Once it's unraveling, the next three stitches to go are shown coming loose.
  for row in 0..9 {
    for column in 0..15 {
      index = along_yarn(column, row)
      is_loose = app.game.phase is not :waiting
        and app.game.yarn.has(index)
        and index < app.game.yarn.pulled + 3
      expect screen.marks(old_area, Spot { column, row }).contains("≈") == is_loose
    }
  }

  expect screen.grubs(Area { ..old_area, height: 10 }) == [grub_up_to(app, 9)]
}

// Returns where the grub is shown, if `top_row` is the last that fits below the heading.
fn grub_up_to(app: App, top_row: Int) -> Spot {
  Spot { column: app.game.grub.spot.column, row: min(app.game.grub.spot.row, top_row) }
}

// Returns the spot of the stitch that's this far along the new sweater's yarn.
pub fn new_spot(app: App, place: Int) -> Spot {
  width = app.pattern.new_width
  (row, along) = (place / width, place % width)
  Spot { column: if row % 2 == 0 { width - 1 - along } else { along }, row }
}

// Returns how far along the new sweater's yarn the stitch is that the grub could eat now.
pub fn edible_place(app: App) -> Int? {
  (spot, yarn) = (app.game.grub.spot, app.game.yarn)
  if app.game.phase is not (:waiting | :fleeing(_)) or spot.row > 8 { return none }
  if yarn.bites() == app.pattern.par + 2 or old_chart(app)[8 - spot.row][spot.column] == ' ' {
    return none
  }

  index = along_yarn(spot.column, spot.row)
  index - yarn.stitches[..index].count(stitch => stitch.is_eaten)
}

// Returns the new sweater after these stitches are really bitten, one by one.
fn sweater_after(app: App, meal: [Size]) -> Cloth {
  var yarn = copy app.game.yarn
  for index in meal { yarn.bite(index) }
  yarn.new_sweater(app.pattern.new_width)
}

// `edible` is where the >< mark should be.
pub fn check_preview(screen: Screen, app: App, edible: Int?, planned: [Size] = []) {
  area = preview_area(app.pattern)
  hidden = if app.game.phase is :climbing | :won {
    some(grub_up_to(app, 19))
  } else {
    edible.map(place => new_spot(app, place))
  }

  chart = new_chart(app, area.height, planned)
  var expected = copy chart
  if hidden is some(spot) {
    edit line = expected[area.height - 1 - spot.row]
    line = covered(line, spot.column)
  }

  expect screen.chart(area) == expected
  if edible is some(place) { expect screen.marks(area, new_spot(app, place)) == "><" }

  // Wool is bright if it's in reach. After the mark, it points to any silk that it would replace.
  // Silk is only a dot until it's knitted.
  reach = Reach.of(sweater_after(app, planned))
  for place in 0..135 - app.game.yarn.bites() - planned.size {
    spot = new_spot(app, place)
    letter = expected[area.height - 1 - spot.row][spot.column]
    if letter is 'a'..='z' {
      expect screen.marks(area, spot) == if place < app.game.yarn.knitted() { `\/` } else { " ·" }
    }

    if letter is not 'A'..='Z' { continue }
    fill = if reach.footholds.has(spot) { "▓" } else { "░" }
    var first = fill
    if edible is some(eaten) and eaten < place {
      onto = new_spot(app, place - 1)
      if chart[area.height - 1 - onto.row][onto.column] is 'a'..='z' { first = arrow(spot, onto) }
    }

    expect screen.marks(area, spot) == first + fill
  }
}

// The grub and its yarn pass over the preview, and hide only the stitches that they're on.
fn check_swing(screen: Screen, app: App) {
  area = preview_area(app.pattern)
  shown = screen.chart(area)
  for number, line in new_chart(app, area.height) {
    for column, letter in line.bytes {
      marks = screen.marks(area, Spot { column, row: area.height - 1 - number })
      expect shown[number][column] == letter or marks.chars.any(mark => mark is '~' | '(' | ':')
    }
  }
}

fn arrow(from: Spot, to: Spot) -> Str {
  match (to.column - from.column, to.row - from.row) {
    (-1, 0) => "←"
    (1, 0) => "→"
    (0, -1) => "↓"
    else => panic("those stitches aren't neighbors")
  }
}

fn covered(line: Str, column: Size) -> Text { "{line[..column]}@{line[column + 1..]}" }

// The close-up scrolls by half a stitch, so it's read by one row of the screen at a time.
fn check_close_up(screen: Screen, app: App) {
  width = app.pattern.new_width
  expected = new_chart(app, 25).reversed()
  var grubs = List<Spot>()
  for bottom in 1..=20 {
    area = Area { left: (55 - 3 * width) / 2, bottom, width, height: 1, columns: 3, rows: 1 }
    row = (20 - bottom + app.camera.scroll) / 2
    var line = copy expected[row]
    for spot in screen.grubs(area) {
      grubs.push(spot.moved(0, row))
      line = covered(line, spot.column)
    }

    expect screen.chart(area) == [line]
  }

  // The grub is in sight, and is in the same place on the map.
  expect grubs == [app.game.grub.spot]
  expect screen.grubs(preview_area(app.pattern)) == [grub_up_to(app, 19)]
}

pub fn way_up(app: App, planned: [Size] = []) -> Text {
  highest =
    Reach.of(sweater_after(app, planned)).footholds.keys().map(spot => spot.row + 1).max() else 0
  rows = new_chart(app, 20, planned).count(line => not line.is_blank())
  if highest == rows { " The way up is open" } else { "Stuck at row {highest} of {rows}" }
}

// Nothing is ever drawn over the heading.
fn check_heading(text: Str, app: App) {
  bites = app.game.yarn.bites()
  belly = "●".repeat(app.pattern.par + 2 - bites) + "○".repeat(bites)
  title = " {Int(app.pattern) + 1}/7 {app.pattern.title}"
  expect text
    == "{title.pad_end(30)}Par {app.pattern.par}   Bites {belly}"
      + " ".repeat(12 - app.pattern.par)
      + way_up(app)
}

// While the way is shut and the grub can't ride, the advice foretells the heading after a nibble.
fn check_advice(text: Str, app: App) {
  is_looking_for_a_bite = app.game.phase is :fleeing(_)
    and app.refusal is none
    and edible_place(app) is not none
    and not app.game.can_ride()
    and not Reach.of(app.game.new_sweater()).is_climbable()
  if not is_looking_for_a_bite {
    expect not text.contains("Without")
    return
  }

  var fed = app
  fed.act(:nibble)
  expect text.trim() == "Without the >< stitch: {way_up(fed).trim().lower_ascii()}"
}

// The cards for an ending hide the left of the screen.
pub fn check_screen(edit player: Player) {
  frame = player.frame()
  screen = Screen.of(frame)
  phase = player.app.game.phase
  check_heading(frame.text().lines()[0], player.app)
  check_advice(frame.text().lines()[22], player.app)
  if phase is :holding_on | :swinging(_) | :climbing | :won {
    keys = frame.text().lines()[23]
    expect ["nibble", "bite", "undo", "ride"].all(word => not keys.contains(word))
  }

  if phase is :swinging(_) {
    check_swing(screen, player.app)
  } else {
    check_preview(screen, player.app, edible_place(player.app))
  }

  if phase is :waiting | :fleeing(_) | :holding_on { check_old_sweater(screen, player.app) }
  if phase is :climbing { check_close_up(screen, player.app) }
}
