// The state around a game.
import ./camera { Camera }
import ./game { Action, Game }
import ./pattern { Pattern }

pub type App { pub readonly game: Game, pub readonly camera: Camera = Camera.new() }

pub fn App.new(pattern: Pattern) -> App { App { game: pattern.new_game() } }

pub fn App.act(edit self, action: Action) { @game.act(action) }

pub fn App.tick(edit self) {
  @game.tick()
  @camera.follow(@game)
}
