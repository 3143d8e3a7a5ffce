// Turns the page's frames into steps of the game.
import ./controls
import ./drift { longest_step }
import ./session
import ./sound
import ./stage

const hurried_steps = 3

pub fn tick(elapsed: F64) {
  if session.phase == :paused { return }

  // A hidden tab gets no frames, so a long gap counts as a short one.
  seconds = elapsed.clamp(0.0, longest_step)

  // Hurrying takes more steps and not longer ones, so the game goes just as it would have. A jump
  // can begin in any of them, and has the usual one step a frame from there until she's down.
  for _ in 0..hurried_steps {
    was_jumping = stage.game.is_jumping()
    step(seconds)
    if not controls.is_hurry_held or was_jumping or stage.game.is_jumping() { break }
  }
}

fn step(seconds: F64) {
  if session.phase == :title { stage.let_autopilot_play(seconds) }
  for event in stage.advance(seconds) {
    if session.phase == :playing { sound.play(event) }
  }

  // A jump that was pressed while she was busy begins as soon as she's ready.
  if controls.is_jump_held { stage.gather() }
}
