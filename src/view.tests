// A Session runs the view with no terminal.

test "the screen shows both sweaters, with wool and silk in different textures" {
  var pattern = Pattern.stripes, session = ui.Session.new((80, 24))
  frame = session.render((edit provider) => with ui.View = edit provider { show(edit pattern) })
  screen = frame.text()
  expect screen.contains("Grandpa's Stripes")
  expect screen.lines()[7].contains(`\ /\ /▓▓▓▓▓▓▓▓▓\ /\ /\ /\ /\ /▓▓▓▓▓▓▓▓▓\ /\ /`)
  expect screen.lines()[19].contains(`▓▓▓▓▓▓▓▓▓▓▓▓▓▓▓▓   `)
    and screen.lines()[18].contains(`▓▓\/▓▓\/\/\/\/\/`)
}
