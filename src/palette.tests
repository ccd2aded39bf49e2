// Checks how the game looks on each kind of terminal: true color, 256 colors, 16 and none.
import ./app { App }
import ./by_hand { edible_place, new_chart, new_spot, old_chart }
import ./cloth { Spot }
import ./game { tick_time }
import ./pattern { Pattern, par_meal }
import ./player { Player, players_in_every_phase }
import ./reach { Reach }
import ./screen { Area, Screen, Shades, is_gray, old_area, preview_area, silk_of_hue }

test "in 16 colors, the preview's rose wool doesn't look like the wine silk beside it" {
  var player = Player.on(:heart)
  (wool, silk) = (Spot { column: 0, row: 7 }, Spot { column: 1, row: 7 })
  sweater = player.app.game.new_sweater()
  expect sweater.color_at(wool) == :rose and sweater.color_at(silk) == :wine
  screen = player.on_terminal(:ansi16)
  expect screen.look(preview_area(player.app.pattern), wool)
    != screen.look(preview_area(player.app.pattern), silk)
}

type Footing = wool | wool_out_of_reach | silk

// Returns what the player has to be able to tell of each stitch that nothing is drawn over.
fn footings(app: App) -> List<(Area, Spot, Footing)> {
  var found = List<(Area, Spot, Footing)>()
  reach = Reach.of(app.game.new_sweater())
  for number, line in new_chart(app, 20) {
    for column, letter in line.bytes {
      spot = Spot { column, row: 19 - number }
      if letter == ' ' or edible_place(app).map(place => new_spot(app, place)) == spot { continue }
      wool: Footing = if reach.footholds.has(spot) { :wool } else { :wool_out_of_reach }
      found.push((preview_area(app.pattern), spot, if letter is 'A'..='Z' { wool } else { :silk }))
    }
  }

  for number, line in old_chart(app) {
    for column, letter in line.bytes {
      spot = Spot { column, row: 8 - number }
      if letter == ' ' or spot == app.game.grub.spot { continue }
      found.push((old_area, spot, if letter is 'A'..='Z' { :wool } else { :silk }))
    }
  }

  found
}

test "on any terminal, two stitches that look the same give the same footing" {
  set_time_limit(120s)
  support = each(ColorSupport.all)
  var player = Player.new(), seen = Map<Text, Footing>()
  for pattern in Pattern.all {
    player.play(
      par_meal(pattern),
      until: game => game.phase is not (:waiting | :fleeing(_)),
      before_press: (edit now) => {
        screen = now.on_terminal(support)
        for (area, spot, footing) in footings(now.app) {
          look = screen.look(area, spot)
          expect seen.get_or_insert(look, footing) == footing
        }
      },
    )

    player.press("rn")
  }
}

test "the sleeves are plain shadow in every phase" {
  var players = players_in_every_phase()
  for edit player in players {
    sleeves = player.frame().runs().flat_map(runs => runs.filter(run => run.text.contains("█")))
    expect not sleeves.is_empty() and sleeves.all(run => run.style == shadow.on(night))
  }
}

// Returns a player in each phase, in a pause, in the plan, under the question and on each sweater.
fn players_on_every_screen() -> List<Player> {
  players_in_every_phase()
    + ["p", "c", "sqq"].map(keys => Player.new().after(keys))
    + Pattern.all.map(pattern => Player.on(pattern).after("s"))
}

test "on any terminal the sleeves are darker than all the wool, and with no colors they're blank" {
  set_time_limit(120s)
  var players = players_on_every_screen()
  for edit player in players {
    dyed = Screen.of(player.frame())
    for support in ColorSupport.all {
      screen = player.on_terminal(support)
      for shades in Shades.all {
        sleeve = screen.lightness_of_sleeves(dyed, shades).max() else panic("no sleeves")
        wool = screen.lightness_of_yarn(dyed, shades, is_woolly: true).min() else panic("no wool")
        expect sleeve < wool
        if support is :plain | :no_color { expect sleeve == 0 }
      }
    }
  }
}

test "the >< mark has a color that neither the grub nor any stitch has, on any color terminal" {
  support: ColorSupport = each(:ansi16, :ansi256, :true_color)
  player = Player.on(each(Pattern.all)).after("s")
  mark = new_spot(player.app, edible_place(player.app) else panic("there's nothing to eat"))
  screen = player.on_terminal(support)
  expect screen.marks_backed_like(preview_area(player.app.pattern), mark) == "><"
}

test "in 16 colors, the heart's rose outline is pale, and its wine middle is dark" {
  screen = Player.on(:heart).on_terminal(:ansi16)
  (outline, middle) = (Spot { column: 3, row: 4 }, Spot { column: 7, row: 4 })
  expect screen.look(old_area, outline).starts_with("[▓ in numbered(15) on numbered(9)]")
  expect screen.look(old_area, middle).starts_with(`[\ in red on black]`)
}

test "in 16 colors, all the wool on the screen is clearly paler than any silk" {
  set_time_limit(120s)
  var players = players_on_every_screen()
  for edit player in players {
    (dyed, basic) = (Screen.of(player.frame()), player.on_terminal(:ansi16))
    for shades in Shades.all {
      wool = basic.lightness_of_yarn(dyed, shades, is_woolly: true)
      silk = basic.lightness_of_yarn(dyed, shades, is_woolly: false)
      expect (wool.min() else panic("no wool")) >= (silk.max() else panic("no silk")) + 60
    }
  }
}

test "in 256 colors, the preview's unknitted teal and navy have different backgrounds, and no gray" {
  player = Player.new()
  (teal, navy) = (Spot { column: 0, row: 13 }, Spot { column: 1, row: 13 })
  sweater = player.app.game.new_sweater()
  expect sweater.color_at(teal) == :teal and sweater.color_at(navy) == :navy
  screen = player.on_terminal(:ansi256)
  papers = [teal, navy].map(spot => screen.paper(preview_area(player.app.pattern), spot))
  expect papers[0] != papers[1] and not papers.any(paper => is_gray(paper))
}

test "in 256 colors, all silk has a background of its own hue, and marks that can be seen" {
  var player = Player.on(each(Pattern.all)), marks = Set<Char>()

  // The ride takes every stitch from the old sweater to the new one.
  player.tap("s".repeat(9), tick_time)
  player.press("\r")
  while player.app.game.phase is not :climbing {
    for cell in player.on_terminal(:ansi256).silk_cells(Screen.of(player.frame())) {
      expect silk_of_hue(cell.paper) == cell.dye and cell.is_legible
      marks.add(cell.mark)
    }

    player.wait(tick_time)
  }

  expect "v≈·/".chars.all(mark => marks.has(mark))
}

test "in 256 colors, no dull wool has the background of a silk" {
  var player = Player.on(each(Pattern.all)).after("s")
  screen = player.on_terminal(:ansi256)
  silks = screen.silk_cells(Screen.of(player.frame())).map(cell => cell.paper)
  dull = footings(player.app).filter(((_, _, footing)) => footing is :wool_out_of_reach)
  expect not dull.is_empty()
    and dull.all(((area, spot, _)) => not silks.has(screen.paper(area, spot)))
}

expect night.toward(white, 0) == night and night.toward(white, 100) == white

test "wool is pale and silk is dark, as the rules card says" {
  color = each(Color.all)
  hue = dye(color)
  lightness = (Int(hue.red) + hue.green + hue.blue) / 3
  expect if color.is_woolly { lightness > 160 } else { lightness < 80 }
}
