// A game together with the moments that it can go back to.
import ./drift { longest_step }
import ./game { Event, Game }

pub type Attempt {
  pub readonly game: Game,
  // The moment when she began to gather each leap that stands, from the first to the last.
  takeoffs: List<Game> = [],
  // The moment when she last began to gather. It only becomes a takeoff if she leaps.
  crouch: Game,
  pub readonly leaps_taken_back: Int = 0,
  // After going back, nothing moves until the player is ready.
  pub readonly is_still: Bool = false,
}
  // The leaps that count are the ones that can be taken back.
  claim @takeoffs.size == @game.leaps
  claim every i, takeoff in @takeoffs { takeoff.leaps == i and can_resume(takeoff, @game) }
  claim if @game.held_seconds is not none {
    @crouch.leaps == @game.leaps and can_resume(@crouch, @game)
  }

// Going back never ends a game or leaves her in mid leap, and it's the same river with as much ice.
spec fn can_resume(moment: Game, game: Game) -> Bool {
  moment.can_leap()
    and moment.held_seconds is none
    and identical(moment.river, game.river)
    and moment.ice.starting_area == game.ice.starting_area
}

pub fn Attempt.new(game: Game) -> Attempt {
  require game.leaps == 0 and game.held_seconds is none
  claim identical(result.game, game) and result.leaps_taken_back == 0 and not result.is_still

  Attempt { game, crouch: game }
}

pub fn Attempt.wake(edit self) {
  claim identical(self, Attempt { ..old self, is_still: false })

  @is_still = false
}

pub fn Attempt.gather(edit self) {
  claim identical(self, Attempt { ..old self, game: @game, crouch: @crouch, is_still: false })
  claim if old @game.held_seconds is none and @game.held_seconds is not none {
    identical(@crouch, (old @game).moment())
  } else {
    identical(@crouch, old @crouch)
  }

  @wake()
  if @game.can_leap() and @game.held_seconds is none { @crouch = @game.moment() }
  @game.gather()
}

pub fn Attempt.relax(edit self) {
  claim identical(self, Attempt { ..old self, game: @game })

  @game.relax()
}

pub fn Attempt.release(edit self) {
  claim identical(self, Attempt { ..old self, game: @game, takeoffs: @takeoffs })

  // A tap or a called-off jump leaves nothing to take back.
  claim if (old @game).planned_leap() is none {
    identical(@takeoffs, old @takeoffs)
  } else {
    identical(@takeoffs, old @takeoffs + [@crouch])
  }

  @game.release()
  if @game.leaps > @takeoffs.size { @takeoffs.push(@crouch) }
}

pub fn Attempt.advance(edit self, seconds: F64) {
  require 0.0 <= seconds <= longest_step
  claim identical(self, Attempt { ..old self, game: @game })
  claim if @is_still { identical(@game, old @game) }

  if not @is_still { @game.advance(seconds) }
}

pub fn Attempt.take_events(edit self) -> List<Event> {
  claim identical(self, Attempt { ..old self, game: @game })

  @game.take_events()
}

// These two say what has come of her last leap that stands.
pub fn Attempt.is_wet(self) -> Bool {
  @takeoffs.last() is some(takeoff) and @game.swims > takeoff.swims
}

pub fn Attempt.is_fish_new(self) -> Bool {
  @takeoffs.last() is some(takeoff) and takeoff.fish != :carried and @game.fish == :carried
}

// How far to go back: Take back undoes a leap, and Back to the den undoes a trip.
pub type Stretch = leap | trip

pub fn Attempt.can_go_back(self) -> Bool { @game.leaps > 0 and @game.ending() != :all_home }

pub fn Attempt.go_back(edit self, stretch: Stretch) {
  spec earlier = old @takeoffs
  spec is_refused = old @game.leaps == 0 or (old @game).ending() == :all_home
  claim if is_refused { identical(self, old self) }

  // The game is just as it was before one of her leaps, and those before that still stand.
  claim if not is_refused {
    @game.leaps < earlier.size
      and identical(@game, earlier[@game.leaps])
      and identical(@takeoffs, earlier[..@game.leaps])
      and @is_still
  }

  // Take back goes back one leap. Back to the den goes to the first leap that she made with as many
  // cubs home as there were for her last.
  claim if not is_refused {
    match stretch {
      :leap => @game.leaps == earlier.size - 1
      :trip => @game.family.home_count() == earlier[earlier.size - 1].family.home_count()
        and every takeoff in @takeoffs { takeoff.family.home_count() != @game.family.home_count() }
    }
  }

  // No leap goes uncounted, so going back can't pass for a clean game.
  claim @game.leaps + @leaps_taken_back == old @game.leaps + old @leaps_taken_back

  // The river has the ice that it began with, and she's left where she can play on.
  claim @game.ice.floes.sum(floe => floe.shape.area) == old @game.ice.starting_area
  claim is_refused or (@game.can_leap() and @game.held_seconds is none)

  if not @can_go_back() { return }
  standing = match stretch {
    :leap => @takeoffs.size - 1
    :trip => @start_of_last_trip()
  }

  @leaps_taken_back += @takeoffs.size - standing
  @game = @takeoffs[standing]
  @takeoffs.truncate(standing)
  @is_still = true
}

// A trip is all the leaps that were made with the same number of cubs home. This counts the leaps
// before the trip that her last leap was part of, whether or not she has since finished it.
fn Attempt.start_of_last_trip(self) -> Size {
  cubs_home = @takeoffs[@takeoffs.size - 1].family.home_count()
  @takeoffs.find_where(takeoff => takeoff.family.home_count() == cubs_home)
    else panic("the last leap is part of its own trip")
}
