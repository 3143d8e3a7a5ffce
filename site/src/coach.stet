// Chooses the line of advice at the foot of the screen.
import ./game { Event, Game }

// After this many seconds without a leap, the player may be stuck.
const patience = 25.0

pub type Coach { did_ice_give_way: Bool = false, last_leap_time: F64 = 0.0 }

pub fn Coach.new() -> Coach { Coach {} }

pub fn Coach.notice(edit self, event: Event, time: F64) {
  match event {
    :leapt => @last_leap_time = time
    :splashed(ice_gave_way) => @did_ice_give_way = ice_gave_way
    else => {}
  }
}

pub fn Coach.advice(self, game: Game) -> Text {
  load = game.family.load()
  if game.ending() is not none { return "" }
  if game.fox is :swimming(_) {
    cause = if @did_ice_give_way { "That piece couldn’t bear {load} kg." } else { "Open water!" }
    return "{cause} She swims back."
  }

  if game.leaps == 0 {
    return "Hold Space, or press and hold anywhere, to gather a jump. Let go on green."
  }

  if game.time - @last_leap_time > patience {
    return "Nothing in reach? Wait for the current, or start over."
  }

  if game.family.carried() is some(cub) {
    return "Carry {cub.title} home. The ice now has to bear {load} kg."
  }

  if game.family.home_count() > 0 {
    return "Back for the next cub. Small floes will do on the way out."
  }

  first_lessons(game.leaps)
}

table first_lessons(leaps: Int) -> Str {
  1    => "She faces outward as the floe turns. A quick tap turns it the other way."
  2    => "Land in the middle and a floe is halved. Clip its edge, and most of it is saved."
  else => "Reach the far bank. She fetches the cub that she lands nearest to."
}
