// Ways for any test to set up an attempt, and to play it with no page.
import ./autopilot { Autopilot }
import ./game { is_aimed_at_water, won_after }

// An attempt in which she's already gathering her first leap.
pub fn crouched(game: Game) -> Attempt { Attempt { game, crouch: game.moment() } }

// An attempt that she has won with these figures.
pub fn won(leaps: Int, swims: Int, taken_back: Int = 0) -> Attempt {
  game = won_after(leaps, swims)
  takeoffs = List.filled_by(leaps, before => won_after(before, 0))
  Attempt { game, takeoffs, crouch: game, leaps_taken_back: taken_back }
}

pub fn pass(edit attempt: Attempt, frames: Int) {
  for _ in 0..frames { attempt.advance(0.05) }
}

pub fn hold_for(edit attempt: Attempt, frames: Int) {
  attempt.gather()
  pass(edit attempt, frames)
  attempt.release()
}

// She leaps at open water, and is left swimming.
pub fn fall_in(edit attempt: Attempt) {
  attempt.gather()
  while not is_aimed_at_water(attempt.game) { pass(edit attempt, 1) }
  attempt.release()
  while attempt.game.fox is :leaping(_) { pass(edit attempt, 1) }
  expect attempt.game.fox is :swimming(_)
}

// Lets the autopilot play until the condition is met.
pub fn play_on(edit attempt: Attempt, is_done: fn(Game) -> Bool) {
  var pilot = Autopilot()
  while not is_done(attempt.game) {
    expect attempt.game.time < 200.0
    pilot.play(edit attempt, 0.05)
    attempt.advance(0.05)
  }
}
