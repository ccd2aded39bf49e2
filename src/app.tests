import ./player { Player, meal_at_par, meal_over_par }

fn App.win_by_eating(edit self, meal: [Size]) {
  var player = Player { ..Player.new(), app: self }
  player.play(meal)
  self = player.app
}

fn resumed() -> App {
  var app = App.new()
  app.resume()
  app
}

test "nothing happens during a pause" {
  var app = resumed()
  app.act(:drop)
  app.pause()
  before = app.game
  app.act(:nibble)
  for _ in 0..100 { app.tick() }
  expect app.game == before
}

test "going on from the rules doesn't start the unraveling, even twice" {
  var app = App.new()
  app.go_on()
  app.go_on()
  expect not app.is_paused and app.game.phase is :waiting
}

test "the plan neither opens nor closes under the question" {
  var app = resumed()
  if each(true, false) { app.toggle_plan() }
  app.ask_to_quit()
  before = app
  app.toggle_plan()
  expect app == before
}

test "going on takes away just what's in front: the question, then the rules, then the plan" {
  var app = resumed()
  app.toggle_plan()
  app.pause()
  app.ask_to_quit()
  for front in [Front.question, :rules, :plan] {
    expect app.front() == front
    app.go_on()
  }

  expect app == resumed()
}

test "a loss goes on to the same sweater, as good as new" {
  var app = resumed()
  app.act(:drop)
  app.act(:nibble)
  for _ in 0..1000 { app.tick() }
  expect app.game.phase is :lost(_) and app.stars.is_empty()
  app.go_on()
  expect app.game == Pattern.stripes.new_game()
}

test "a win goes on to the next sweater, and the best star is remembered" {
  var app = resumed()
  for (meal, star) in [
    (meal_over_par, Star.hollow),
    (meal_at_par, Star.solid),
    (meal_over_par, Star.solid),
  ] {
    app.restart()
    app.win_by_eating(meal)
    expect app.stars.get(:stripes) == star
  }

  app.go_on()
  expect app.game == Pattern.heart.new_game() and app.camera.scroll == 0
}

test "the sweaters go around in both directions" {
  var app = resumed()
  app.change_sweater(-1)
  expect app.pattern == :snow
  app.change_sweater(1)
  expect app.pattern == :stripes
}
