// A game together with the moments that it can go back to.
import ./drift { longest_step }
import ./game { Event, Game }

pub type Attempt {
  pub readonly game: Game,
  // The moment when she began to gather each leap that stands, from the first to the last.
  takeoffs: List<Game> = [],
  // The moment when she last began to gather. It only becomes a takeoff if she leaps.
  crouch: Game,
  pub readonly leaps_taken_back: Int = 0,
  // After going back, nothing moves until the player is ready.
  pub readonly is_still: Bool = false,
}

pub fn Attempt.new(game: Game) -> Attempt { Attempt { game, crouch: game.moment() } }

pub fn Attempt.wake(edit self) { @is_still = false }

pub fn Attempt.gather(edit self) {
  @wake()
  if @game.can_leap() and @game.held_seconds is none { @crouch = @game.moment() }
  @game.gather()
}

pub fn Attempt.relax(edit self) { @game.relax() }

pub fn Attempt.release(edit self) {
  @game.release()
  if @game.leaps > @takeoffs.size { @takeoffs.push(@crouch) }
}

pub fn Attempt.advance(edit self, seconds: F64) {
  require 0.0 <= seconds <= longest_step

  if not @is_still { @game.advance(seconds) }
}

pub fn Attempt.take_events(edit self) -> List<Event> { @game.take_events() }

// How far to go back: Take back undoes a leap, and Back to the den undoes a trip.
pub type Stretch = leap | trip

pub fn Attempt.can_go_back(self) -> Bool { @game.leaps > 0 and @game.ending() != :all_home }

pub fn Attempt.go_back(edit self, stretch: Stretch) {
  if not @can_go_back() { return }
  standing = match stretch {
    :leap => @takeoffs.size - 1
    :trip => @start_of_last_trip()
  }

  @leaps_taken_back += @takeoffs.size - standing
  @game = @takeoffs[standing]
  @takeoffs.truncate(standing)
  @is_still = true
}

// A trip is all the leaps that were made with the same number of cubs home. This counts the leaps
// before the trip that her last leap was part of, whether or not she has since finished it.
fn Attempt.start_of_last_trip(self) -> Size {
  cubs_home = @takeoffs[@takeoffs.size - 1].family.home_count()
  @takeoffs.find_where(takeoff => takeoff.family.home_count() == cubs_home)
    else panic("the last leap is part of its own trip")
}
