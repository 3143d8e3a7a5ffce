// The page's state: which screen is showing, the game on the river, and the buttons that are held.
import storage
import ./attempt { Attempt, Stretch }
import ./autopilot { Autopilot }
import ./coach { Coach }
import ./drift { longest_step }
import ./level { Level }
import ./paint/flourishes { Flourish, grow_older }
import ./plane { turn_between }
import ./records { Records, stars_for }
import ./sound

pub type Phase = title | playing | paused | finished

pub var phase = Phase.title
pub var level = Level.first_thaw
pub var attempt = Attempt(Level.first_thaw.start())
pub var flourishes = List<Flourish>()

// This trails a little behind the way that she faces, so that she never spins round in one frame.
pub var drawn_facing = 0.0

var coach = Coach()
var demo_pilot = Autopilot()

live saved = storage.slot("records", Records {})
pub live game = @attempt.game
pub live progress = @saved.value
pub live advice = @coach.advice(@attempt)
pub live ending = @game.ending()
pub live can_go_back = @phase != :title and @attempt.can_go_back()

fn open(next_phase: Phase, next_level: Level) {
  @level = next_level
  @attempt = Attempt(next_level.start())
  cut_to(next_phase)
}

pub fn go_back(stretch: Stretch) {
  if not @can_go_back { return }
  @attempt.go_back(stretch)
  cut_to(:playing)
}

// The game has jumped to another moment, so nothing that followed the old one carries over.
fn cut_to(next_phase: Phase) {
  @phase = next_phase
  @flourishes = []
  @drawn_facing = @game.facing()
  @coach = Coach(@game.time)
  @held_button = none
  @hurry_buttons = []
}

pub fn play(chosen: Level) {
  sound.wake()
  open(:playing, chosen)
}

// The autopilot plays the first river behind the title.
pub fn show_title() { open(:title, :first_thaw) }

pub fn pause() {
  if @phase != :playing { return }
  call_off()
  @hurry_buttons = []
  @phase = :paused
}

pub fn resume() {
  if @phase == :paused { @phase = :playing }
}

// A key that's let go in another window is never reported, so looking away pauses the game.
task pause_when_away {
  loop {
    await Window.wait_for(["blur"])
    pause()
  }
}

// The stars are saved at once, but the result waits a moment, so that it doesn't hide the reunion.
task finish {
  run while @phase == :playing and @ending is not none

  (played, stars) = (@level, stars_for(@attempt, @level))
  if stars > @progress.best(played) { @saved.change(it => it.add(played, stars)) }
  await sleep(1.2s)
  @hurry_buttons = []
  @phase = :finished
}

task repeat_demo {
  run while @phase == :title and (@ending is not none or @game.time > 90.0)

  await sleep(3s)
  show_title()
}

pub type Button = space | key(code: Text) | pointer(id: Int)

// Only the button that began a jump can end it, so a second finger does no harm.
var held_button: Button? = none

pub fn press(button: Button) {
  if @phase != :playing or @held_button is not none { return }
  @held_button = button
  @attempt.gather()
}

pub fn release(button: Button) {
  if @held_button != button { return }
  @held_button = none
  @attempt.release()
}

// The browser has taken this button away, as it does with a palm on the screen.
pub fn cancel(button: Button) {
  if @held_button == button { call_off() }
}

// Forgets the hold, without leaping.
fn call_off() {
  @held_button = none
  @attempt.relax()
}

// Hurry lasts as long as any of these is down.
var hurry_buttons = List<Button>()
pub live is_hurry_held = not @hurry_buttons.is_empty()

pub fn press_hurry(button: Button) {
  if @phase != :playing { return }
  @hurry_buttons.push(button)
  @attempt.wake()
}

pub fn release_hurry(button: Button) { @hurry_buttons.retain(other => other != button) }

const hurried_steps = 3

pub fn tick(elapsed: F64) {
  if @phase == :paused { return }

  // A hidden tab gets no frames, so a long gap counts as a short one.
  seconds = elapsed.clamp(0.0, longest_step)

  // Hurrying takes more steps and not longer ones, so the game goes just as it would have. A jump
  // can begin in any of them, and has the usual one step a frame from there until she's down.
  for _ in 0..hurried_steps {
    was_jumping = @game.is_jumping()
    step(seconds)
    if not @is_hurry_held or was_jumping or @game.is_jumping() { break }
  }
}

fn step(seconds: F64) {
  if @phase == :title { @demo_pilot.play(edit @attempt, seconds) }
  @attempt.advance(seconds)

  // A button that went down while she was busy takes effect as soon as she's ready.
  if @held_button is not none { @attempt.gather() }

  @drawn_facing += turn_between(@drawn_facing, @game.facing()) * seconds * 18.0
  grow_older(edit @flourishes, seconds)
  for event in @attempt.take_events() {
    @coach.notice(event, @game.time)
    if @phase == :playing { sound.play(event) }
    @flourishes.push(Flourish { event, place: @game.place() })
  }
}
