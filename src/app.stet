// The state around a game: which sweater is being played, the pause, the plan, the question
// whether to quit, and the best results so far.
import ./camera { Camera }
import ./chalk { Chalk }
import ./forecast { Forecast }
import ./game { Action, Game }
import ./pattern { Pattern, par_meal }
import ./plan { Plan }

// What a win earns.
pub type Star = hollow | solid

// Why no bite was taken back. `too_late` means that the unraveling had passed its hole.
pub type Refusal = no_bite | too_late

// What's in front of the player. That takes the keys, and chooses the card and the bottom line.
// Time passes only when it's the game.
pub type Front = question | rules | plan | game

pub type App {
  pub readonly pattern: Pattern,
  pub readonly game: Game,
  pub readonly camera: Camera = Camera.new(),
  // The rules are shown during a pause, so the program starts with one.
  is_paused: Bool = true,
  // This is none unless the plan is open, which it stays during a pause.
  pub readonly plan: Plan? = none,
  // The question goes over the game, the plan or the pause, which all wait for its answer.
  is_asking_to_quit: Bool = false,
  // This is kept until the next move.
  pub readonly refusal: Refusal? = none,
  chalks: Map<Pattern, Chalk> = Map(),
  pub readonly hinted: Set<Pattern> = Set(),
  pub readonly stars: Map<Pattern, Star> = Map(),
}
  // The game is played by the rules of the sweater that's named, and that a win is scored for.
  claim @game.rules.new_width == @pattern.new_width
    and @game.rules.appetite == @pattern.par + 2
    and @game.rules.ticks_per_stitch == @pattern.ticks_per_stitch

  // The close-up never loses sight of the grub, whether a tick or a key moved it.
  claim if @game.phase is :climbing | :won { @camera.shows(@game.grub.spot.row) }

  // From an attempt's first move until it's won or lost, the sweater stays, even in a pause.
  claim every method {
    if old @game.phase is not (:waiting | :won | :lost(_)) { @pattern == old @pattern }
  }

  // Planning never moves the grub, spends a bite or pulls a stitch. While the plan opens, is open
  // or closes, the game can only be left exactly as it is, or started over.
  claim if @plan is not none { @game.phase is :waiting | :fleeing(_) }
  claim every method {
    if old @plan is not none or @plan is not none { @game == old @game or @game.phase is :waiting }
  }

  // A sweater's chalk changes only in its own plan, so it outlasts any attempt.
  claim every method {
    every pattern: Pattern {
      identical(@chalks.get(pattern), (old @chalks).get(pattern))
        or (@plan is not none
          and pattern == @pattern
          and @pattern == old @pattern
          and @game == old @game)
    }
  }

  // A hint is never forgotten, and only the sweater that it was given on pays for it.
  claim every method {
    every pattern: Pattern {
      @hinted.has(pattern) == (old @hinted).has(pattern)
        or (@hinted.has(pattern)
          and pattern == @pattern
          and @plan is some(plan)
          and plan.notice is some(:hint(_)))
    }
  }

  // Only a win changes a star, and only its own sweater's, for the better.
  claim every method {
    every pattern: Pattern {
      before = (old @stars).get(pattern)
      @stars.get(pattern) == before
        or (@game.phase is :won
          and pattern == @pattern
          and @stars.get(pattern) == @deserved_star()
          and before != Star.solid)
    }
  }

spec fn App.deserved_star(self) -> Star {
  if @game.yarn.bites() <= @pattern.par and not @hinted.has(@pattern) { :solid } else { :hollow }
}

// If the game is won, the sweater's star is at least as good as that win deserves.
spec fn App.has_scored(self) -> Bool {
  if @game.phase is :won {
    @stars.get(@pattern) is some(star) and (star == :solid or star == @deserved_star())
  }
}

pub fn App.new() -> App {
  App { pattern: Pattern.all[0], game: Pattern.all[0].new_game() }
}

// Whatever is behind stays as it is, and comes back when the one in front goes.
pub fn App.front(self) -> Front {
  if @is_asking_to_quit { return :question }
  if @is_paused { return :rules }
  if @plan is not none { :plan } else { :game }
}

pub fn App.pause(edit self) { @is_paused = true }

pub fn App.resume(edit self) { @is_paused = false }

// Returns whether the player has an attempt to lose, which a pause doesn't change.
pub fn App.is_mid_attempt(self) -> Bool { @game.phase is not (:waiting | :won | :lost(_)) }

// Returns whether time matters.
pub fn App.is_running(self) -> Bool { not @is_stopped() and @is_mid_attempt() }

fn App.is_stopped(self) -> Bool { @front() is not :game }

// Returns whether quitting would throw away a star or an attempt.
pub fn App.has_something_to_lose(self) -> Bool { not @stars.is_empty() or @is_mid_attempt() }

pub fn App.ask_to_quit(edit self) {
  claim identical(self, App { ..old self, is_asking_to_quit: true })

  @is_asking_to_quit = true
}

pub fn App.stay(edit self) {
  claim identical(self, App { ..old self, is_asking_to_quit: false })

  @is_asking_to_quit = false
}

// Opens or closes the plan, unless a card is showing or the ride has begun.
pub fn App.toggle_plan(edit self) {
  claim identical(self, App { ..old self, plan: @plan })
  claim if old @is_paused or old @is_asking_to_quit { identical(self, old self) }

  match @front() {
    :question | :rules => {}
    :plan => @plan = none
    :game => if @game.phase is :waiting | :fleeing(_) { @plan = Plan.new(@game) }
  }
}

pub fn App.move_cursor(edit self, columns: Int, rows: Int) {
  claim identical(self, App { ..old self, plan: @plan })

  if edit @plan is some(plan) { plan.move_cursor(columns, rows, @game.old_sweater()) }
}

// Returns this sweater's chalk.
pub fn App.chalk(self) -> Chalk { @chalks.get(@pattern) else Chalk.new() }

pub fn App.forecast(self) -> Forecast {
  // Chalk shows in the preview only while the plan is open.
  claim if @plan is none {
    result.sweater == @game.new_sweater() and result.marked == @game.marked_stitch()
  } else {
    result.sweater == @chalk().planned_yarn(@game).new_sweater(@game.rules.new_width)
  }

  plan = @plan else return Forecast.of(@game)
  Forecast.of_plan(@game, @chalk(), plan.cursor)
}

pub fn App.toggle_mark(edit self) {
  claim identical(self, App { ..old self, plan: @plan, chalks: @chalks })

  var chalk = @chalk()
  edit plan = @plan else return
  plan.toggle_mark(edit chalk, @game)
  @chalks[@pattern] = chalk
}

pub fn App.wipe_chalk(edit self) {
  claim identical(self, App { ..old self, plan: @plan, chalks: @chalks })

  edit plan = @plan else return
  @chalks[@pattern] = Chalk.new()
  plan.clear_notice()
}

pub fn App.ask_for_hint(edit self) {
  claim identical(self, App { ..old self, plan: @plan, hinted: @hinted })
  claim @hinted.has(@pattern)
    == ((old @hinted).has(@pattern) or (@plan is not none and @game.phase is :waiting))

  edit plan = @plan else return
  if plan.give_hint(par_meal(@pattern), @game) { @hinted.add(@pattern) }
}

pub fn App.act(edit self, action: Action) {
  claim if old @is_paused or old @plan is not none or old @is_asking_to_quit {
    identical(self, old self)
  } else {
    @has_scored()
  }

  if @is_stopped() { return }
  @refusal = none
  @game.act(action)
  @camera.keep_in_sight(@game)
  @record_win()
}

pub fn App.take_back(edit self) {
  claim if old @is_paused
      or old @plan is not none
      or old @is_asking_to_quit
      or old @game.phase is not :fleeing(_) {
    identical(self, old self)
  } else if (old @game).can_take_back() {
    identical(self, App { ..old self, game: @game })
      and @game.yarn.bites() == (old @game).yarn.bites() - 1
  } else {
    identical(self, App { ..old self, refusal: @refusal })
  }

  claim @game.grub.spot == old @game.grub.spot
  claim @game.phase == old @game.phase and @game.yarn.pulled == old @game.yarn.pulled

  if @is_stopped() or @game.phase is not :fleeing(_) { return }
  if @game.can_take_back() { return @game.take_back() }
  @refusal = if @game.meal.is_empty() { :no_bite } else { :too_late }
}

pub fn App.tick(edit self) {
  claim if old @is_paused or old @plan is not none or old @is_asking_to_quit {
    identical(self, old self)
  } else {
    @has_scored()
  }

  if @is_stopped() { return }
  @game.tick()
  @camera.follow(@game)
  @record_win()
}

fn App.record_win(edit self) {
  if @game.phase is not :won { return }
  is_perfect = @game.yarn.bites() <= @pattern.par and not @hinted.has(@pattern)
  edit star = @stars.get_or_insert(@pattern, :hollow)
  if is_perfect { star = :solid }
}

// Takes the obvious next step: back from whatever is in front of the game, across the yarn, or on
// from a win or a loss.
pub fn App.go_on(edit self) {
  claim if old @plan is not none { @game == old @game }

  match @front() {
    :question => @stay()
    :rules => @resume()
    :plan => @toggle_plan()
    :game if @game.phase is :won => @change_sweater(1)
    :game if @game.phase is :lost(_) => @restart()
    :game => if @game.can_ride() { @act(:ride) }
  }
}

pub fn App.restart(edit self) {
  claim identical(@chalks, old @chalks) and (@plan is none) == (old @plan is none)

  @start(@pattern)
}

// Starts a later or an earlier sweater. The first comes after the last.
pub fn App.change_sweater(edit self, offset: Int) {
  // A slip of the finger never throws an attempt away.
  claim if old @game.phase is :waiting | :won | :lost(_) {
    Int(@pattern) == (Int(old @pattern) + offset).floor_mod(Pattern.all.size)
      and @game.phase is :waiting
  } else {
    identical(self, old self)
  }

  claim identical(@chalks, old @chalks) and (@plan is none) == (old @plan is none)

  if @is_mid_attempt() { return }
  @start(Pattern.all[(Int(@pattern) + offset).floor_mod(Pattern.all.size)])
}

// Starts an attempt at this sweater. A pause or a plan stays open.
fn App.start(edit self, pattern: Pattern) {
  require pattern == @pattern or not @is_mid_attempt()

  @pattern = pattern
  @game = pattern.new_game()
  @camera = Camera.new()
  @refusal = none
  if edit @plan is some(plan) { plan.start_over() }
}
