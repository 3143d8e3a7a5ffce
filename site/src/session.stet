// The page's state: which river is being played, and the game on it.
import ./drift { longest_step }
import ./level { Level }

pub var level = Level.first_thaw
pub var game = Level.first_thaw.start()

// A hidden tab gets no frames, so a long gap counts as a short one.
pub fn tick(elapsed: F64) { @game.advance(elapsed.clamp(0.0, longest_step)) }
