// The page's state: which river is being played, the game on it, and the one button.
import ./coach { Coach }
import ./drift { longest_step }
import ./level { Level }
import ./paint/flourishes { Flourish, grow_older }
import ./plane { turn_between }

pub var level = Level.first_thaw
pub var game = Level.first_thaw.start()

var coach = Coach()
pub var flourishes = List<Flourish>()

// This trails a little behind the way that she faces, so that she never spins round in one frame.
pub var drawn_facing = 0.0

pub live advice = @coach.advice(@game)

pub type Button = space | pointer(id: Int)

// Only the button that began a jump can end it, so a second finger does no harm.
var held_button: Button? = none

pub fn press(button: Button) {
  if @held_button is none { @held_button = button }
  @game.gather()
}

pub fn release(button: Button) {
  if @held_button != button { return }
  @held_button = none
  @game.release()
}

// Forgets the hold, without leaping.
pub fn call_off() {
  @held_button = none
  @game.relax()
}

pub fn tick(elapsed: F64) {
  // A hidden tab gets no frames, so a long gap counts as a short one.
  seconds = elapsed.clamp(0.0, longest_step)
  @game.advance(seconds)

  // A button that went down while she was busy takes effect as soon as she's ready.
  if @held_button is not none { @game.gather() }

  @drawn_facing += turn_between(@drawn_facing, @game.facing()) * seconds * 18.0
  grow_older(edit @flourishes, seconds)
  for event in @game.take_events() {
    @coach.notice(event, @game.time)
    @flourishes.push(Flourish { event, place: @game.place() })
  }
}
