import ./floe { slab }
import ./fracture { to_point }
import ./game { aim_at, capacities, game_with }
import ./ice { Ice, Spot }
import ./level { Level }
import ./plane { Vec, vec }
import ./river { River }

test "a leap that's taken back leaves the river still, and the same hold makes the same pieces" {
  var attempt = Attempt(Level.first_thaw.start())
  attempt.go_back(:leap)
  pass(edit attempt, 2)
  before = copy attempt.game
  expect before.ice.floes.size == 22 and before.time == 0.1 and attempt.leaps_taken_back == 0

  hold_for(edit attempt, 12)
  pass(edit attempt, 20)
  after = copy attempt.game
  expect after.ice.floes.size == 23 and after.leaps == 1

  attempt.go_back(:leap)
  pass(edit attempt, 100)
  expect attempt.game == before and attempt.leaps_taken_back == 1

  hold_for(edit attempt, 12)
  pass(edit attempt, 20)
  expect attempt.game == after
}

test "a leap can be taken back in the air, swimming, trotting, at rest or gathering the next" {
  var attempt = Attempt(Level.first_thaw.start())
  before = copy attempt.game
  state = each("air", "swimming", "trotting", "at rest", "gathering")
  if state == "air" { hold_for(edit attempt, 12) } else { fall_in(edit attempt) }
  while state == "trotting" and attempt.game.fox is not :trotting(_) { pass(edit attempt, 1) }
  if state is "at rest" | "gathering" { pass(edit attempt, 100) }
  if state == "gathering" { attempt.gather() }

  attempt.go_back(:leap)
  attempt.release()
  expect attempt.game == before and attempt.is_still
}

test "what was heard before a leap isn't heard again when it's taken back" {
  var attempt = Attempt(Level.first_thaw.start())
  hold_for(edit attempt, 0)
  hold_for(edit attempt, 12)
  expect attempt.take_events() == [:turned, :leapt]
  attempt.go_back(:leap)
  expect attempt.take_events().is_empty() and attempt.game.turning == -1.0
}

test "until the cub is home, its trip is the one that Back to the den takes back" {
  var attempt = Attempt(Level.alder_bend.start())
  play_on(edit attempt, game => game.fox is :trotting(way) and way.bank == :home)
  leaps = attempt.game.leaps
  attempt.go_back(:trip)
  expect attempt.game.leaps == 0 and attempt.leaps_taken_back == leaps
  expect attempt.game.ice.floes.size == 23
}

test "a win can't be taken back, though its last leap can until the cub is home" {
  var attempt = Attempt(Level.first_thaw.start())
  play_on(edit attempt, game => game.fox is :trotting(way) and way.bank == :home)
  expect attempt.can_go_back()
  play_on(edit attempt, game => game.ending() is not none)
  won = copy attempt
  attempt.go_back(each(Stretch.all))
  expect attempt == won and not attempt.can_go_back()
}

// She leaps there, and goes on until she's riding or at rest.
fn cross_to(edit attempt: Attempt, target: Vec) {
  attempt.gather()
  aim_at(edit attempt.game, target)
  attempt.release()
  while attempt.game.fox is not :riding(_) | :watching(_) { pass(edit attempt, 1) }
}

test "a game that's lost for want of ice can be taken back, as far as the whole floe" {
  var attempt = Attempt(game_with([slab(70, 70, vec(0, 0))]))
  cross_to(edit attempt, vec(0, 0))
  expect capacities(attempt.game) == [6, 5]
  cross_to(edit attempt, vec(190, 0))
  expect attempt.game.family.carried() == :rowan and attempt.game.ending() == :too_little_ice

  attempt.go_back(:leap)
  expect attempt.game.fox is :riding(perch) and perch.footing.floe == 0
  expect attempt.game.leaps == 1 and attempt.game.load() == 6 and attempt.game.ending() is none

  attempt.go_back(:trip)
  expect attempt.game.leaps == 0 and capacities(attempt.game) == [12]
  expect attempt.leaps_taken_back == 2
}

type Input = press | release | call_off | frame

// A slow model, which keeps no moments. It goes back by playing the game again from the start,
// without the inputs that came after the press that it's going back to.
type Replay {
  start: Game,
  game: Game,
  inputs: List<Input> = [],
  inputs_before_press: Int = 0,
  inputs_before_leaps: List<Int> = [],
  leaps_at_homecomings: List<Int> = [],
}

fn Replay.apply(edit self, input: Input) {
  was_gathering = @game.held_seconds is not none
  match input {
    :press => @game.gather()
    :release => @game.release()
    :call_off => @game.relax()
    :frame => @game.advance(0.05)
  }

  if not was_gathering and @game.held_seconds is not none { @inputs_before_press = @inputs.size }
  for event in @game.take_events() {
    if event is :leapt { @inputs_before_leaps.push(@inputs_before_press) }
    if event is :brought_home(_) { @leaps_at_homecomings.push(@game.leaps) }
  }

  @inputs.push(input)
}

fn Replay.gone_back(self, stretch: Stretch) -> Replay {
  standing = match stretch {
    :leap => @game.leaps - 1
    :trip => @leaps_at_homecomings.last_where(leaps => leaps < @game.leaps) else 0
  }

  var earlier = Replay { start: @start, game: @start }
  for input in @inputs[..@inputs_before_leaps[standing]] { earlier.apply(input) }
  earlier
}

type Frames = Int where 0 <= it <= 60
type Step = input(Input) | hold(Frames) | wait(Frames) | fetch_cub | go_back(Stretch)

type Pair { attempt: Attempt, model: Replay, taken_back: Int = 0, is_still: Bool = false }

fn Pair.apply(edit self, input: Input) {
  match input {
    :press => @attempt.gather()
    :release => @attempt.release()
    :call_off => @attempt.relax()
    :frame => @attempt.advance(0.05)
  }

  _ = @attempt.take_events()
  if input == :press { @is_still = false }
  if not @is_still { @model.apply(input) }
}

fn Pair.take_step(edit self, step: Step) {
  match step {
    :input(input) => @apply(input)
    :hold(frames) => {
      for input in [Input.press] + List.filled(frames, Input.frame) + [:release] { @apply(input) }
    }
    :wait(frames) => for _ in 0..frames { @apply(:frame) }
    :fetch_cub => @fetch_cub()
    :go_back(stretch) => {
      @attempt.go_back(stretch)
      leaps = @model.game.leaps
      if leaps == 0 or @model.game.family.is_all_home() { return }
      @model = @model.gone_back(stretch)
      @taken_back += leaps - @model.game.leaps
      @is_still = true
    }
  }
}

fn Pair.fetch_cub(edit self) {
  var pilot = Autopilot()
  cubs_home = @model.game.family.home_count()
  for _ in 0..900 {
    if @model.game.family.home_count() > cubs_home or @model.game.ending() is not none { return }
    move = pilot.choose(@model.game, 0.05)
    if move is :press | :tap or @is_still { @apply(:press) }
    if move is :release | :tap { @apply(:release) }
    @apply(:frame)
  }
}

fn expect_as_replayed(start: Game, steps: [Step]) {
  var pair = Pair { attempt: Attempt(start), model: Replay { start, game: start } }
  for step in steps {
    pair.take_step(step)
    expect pair.attempt.game == pair.model.game and pair.attempt.is_still == pair.is_still
    expect pair.attempt.leaps_taken_back == pair.taken_back
  }
}

// A narrow pool with few floes, so that a trip is short and quick to replay.
fn small_river() -> Game {
  floes = [-210.0, -70.0, 70.0, 210.0].map(y => slab(130, 130, vec(0, y)))
  river = River { half_width: 150.0, current: :wheel, speed: 20.0 }
  Game(river, Ice(floes), [:pip, :sorrel, :pip], :on_ice(Spot {
    floe: 1,
    point: to_point(vec(65, 90)),
  }))
}

test "going back is the same as playing again without what was taken back" (steps: List<Step>) {
  set_time_limit(120s)
  expect_as_replayed(small_river(), steps)
}

test "so is going back over several trips on a real river" {
  set_time_limit(120s)
  expect_as_replayed(Level.otter_race.start(), [
    :fetch_cub, :fetch_cub, :hold(12), :wait(40), :go_back(:trip), :go_back(:leap), :fetch_cub,
    :go_back(:trip), :go_back(:trip), :go_back(:trip),
  ])
}
