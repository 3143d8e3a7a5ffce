// The game that's on the river, with the advice and the animation that follow it.
import ./attempt { Attempt, Stretch }
import ./autopilot { Autopilot }
import ./coach { Coach }
import ./game { Event }
import ./level { Level }
import ./paint/flourishes { Flourish, grow_older }
import ./plane { turn_between }

pub var attempt = Attempt(Level.first_thaw.start())
pub var flourishes = List<Flourish>()

// This trails a little behind the way that she faces, so that she never spins round in one frame.
pub var drawn_facing = 0.0

var coach = Coach()
var demo_pilot = Autopilot()

pub live game = @attempt.game
pub live advice = @coach.advice(@attempt)
pub live ending = @game.ending()

pub fn start(level: Level) {
  @attempt = Attempt(level.start())
  cut()
}

pub fn go_back(stretch: Stretch) {
  @attempt.go_back(stretch)
  cut()
}

// The game has jumped to another moment, so nothing that followed the old one carries over.
fn cut() {
  @flourishes = []
  @drawn_facing = @game.facing()
  @coach = Coach(@game.time)
}

// Only this file can change the attempt, so the controls reach it through these.
pub fn gather() { @attempt.gather() }
pub fn release() { @attempt.release() }
pub fn relax() { @attempt.relax() }
pub fn wake() { @attempt.wake() }

pub fn let_autopilot_play(seconds: F64) { @demo_pilot.play(edit @attempt, seconds) }

// Returns what has happened since the last call.
pub fn advance(seconds: F64) -> List<Event> {
  @attempt.advance(seconds)
  @drawn_facing += turn_between(@drawn_facing, @game.facing()) * seconds * 18.0
  grow_older(edit @flourishes, seconds)
  events = @attempt.take_events()
  for event in events {
    @coach.notice(event, @game.time)
    @flourishes.push(Flourish { event, place: @game.place() })
  }

  events
}
