// The state around a game: which sweater is being played, the pause, and the best results so far.
import ./camera { Camera }
import ./game { Action, Game }
import ./pattern { Pattern }

pub type App {
  pub readonly pattern: Pattern,
  pub readonly game: Game,
  pub readonly camera: Camera = Camera.new(),
  // The rules are shown during a pause, so the program starts with one.
  pub readonly is_paused: Bool = true,
  pub readonly fewest_bites: Map<Pattern, Size> = Map(),
}
  // The game is played by the rules of the sweater that's named, and that a win is scored for.
  claim @game.rules.new_width == @pattern.new_width
    and @game.rules.appetite == @pattern.par + 2
    and @game.rules.ticks_per_stitch == @pattern.ticks_per_stitch

  // The close-up never loses sight of the grub, whether a tick or a key moved it.
  claim if @game.phase is :climbing | :won { @camera.shows(@game.grub.spot.row) }

  // From an attempt's first move until it's won or lost, the sweater stays, even in a pause.
  claim every method {
    if old @game.phase is not (:waiting | :won | :lost(_)) { @pattern == old @pattern }
  }

  // Only a win changes a score, and only its own sweater's, for the better.
  claim every method {
    every pattern: Pattern {
      before = (old @fewest_bites).get(pattern)
      bites = @game.yarn.bites()
      @fewest_bites.get(pattern) == before
        or (@game.phase is :won
          and pattern == @pattern
          and @fewest_bites.get(pattern) == bites
          and if before is some(fewest) { bites < fewest })
    }
  }

// If the game is won, the sweater's score is at least that good.
spec fn App.has_scored(self) -> Bool {
  if @game.phase is :won {
    @fewest_bites.get(@pattern) is some(fewest) and fewest <= @game.yarn.bites()
  }
}

pub fn App.new() -> App {
  App { pattern: Pattern.all[0], game: Pattern.all[0].new_game() }
}

pub fn App.pause(edit self) { @is_paused = true }

pub fn App.resume(edit self) { @is_paused = false }

// Returns whether the player has an attempt to lose, which a pause doesn't change.
pub fn App.is_mid_attempt(self) -> Bool { @game.phase is not (:waiting | :won | :lost(_)) }

// Returns whether time matters.
pub fn App.is_running(self) -> Bool { not @is_paused and @is_mid_attempt() }

pub fn App.act(edit self, action: Action) {
  claim if old @is_paused { identical(self, old self) } else { @has_scored() }

  if @is_paused { return }
  @game.act(action)
  @camera.keep_in_sight(@game)
  @record_win()
}

pub fn App.tick(edit self) {
  claim if old @is_paused { identical(self, old self) } else { @has_scored() }

  if @is_paused { return }
  @game.tick()
  @camera.follow(@game)
  @record_win()
}

fn App.record_win(edit self) {
  if @game.phase is not :won { return }
  bites = @game.yarn.bites()
  edit fewest = @fewest_bites.get_or_insert(@pattern, bites)
  fewest = min(fewest, bites)
}

// Takes the obvious next step: into the game, across the yarn, or on from a win or a loss.
pub fn App.go_on(edit self) {
  if @is_paused { return @resume() }
  match @game.phase {
    :won => @change_sweater(1)
    :lost(_) => @restart()
    else => if @game.can_ride() { @act(:ride) }
  }
}

pub fn App.restart(edit self) {
  @game = @pattern.new_game()
  @camera = Camera.new()
}

// Starts a later or an earlier sweater. The first comes after the last.
pub fn App.change_sweater(edit self, offset: Int) {
  // A slip of the finger never throws an attempt away.
  claim if old @game.phase is :waiting | :won | :lost(_) {
    Int(@pattern) == (Int(old @pattern) + offset).floor_mod(Pattern.all.size)
      and @game.phase is :waiting
  } else {
    identical(self, old self)
  }

  if @is_mid_attempt() { return }
  @pattern = Pattern.all[(Int(@pattern) + offset).floor_mod(Pattern.all.size)]
  @game = @pattern.new_game()
  @camera = Camera.new()
}
