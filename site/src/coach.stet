// Chooses the line of advice at the foot of the screen.
import ./attempt { Attempt }
import ./fish { fish_kilos }
import ./game { Event }

// After this many seconds without a leap, the player may be bored, and then stuck.
const long_wait = 15.0
const patience = 25.0

// Going back starts a new coach, so whatever has to outlast that is asked of the attempt. She never
// goes back to the middle of a swim.
pub type Coach { did_ice_give_way: Bool = false, waiting_since: F64 }

pub fn Coach.new(time: F64 = 0.0) -> Coach { Coach { waiting_since: time } }

pub fn Coach.notice(edit self, event: Event, time: F64) {
  match event {
    :leapt => @waiting_since = time
    :splashed(ice_gave_way) => @did_ice_give_way = ice_gave_way
    else => {}
  }
}

pub fn Coach.advice(self, attempt: Attempt) -> Text {
  game = attempt.game
  load = game.load()
  if game.ending() is not none { return "" }
  if attempt.is_still {
    return "Taken back. Everything stands still until you jump or Hurry."
  }

  if game.fox is :swimming(_) {
    cause = if @did_ice_give_way { "That piece couldn’t bear {load} kg." } else { "Open water!" }
    return "{cause} She swims back. Take back (Z) undoes it."
  }

  waited = game.time - @waiting_since
  if game.leaps == 0 {
    return if waited > long_wait {
      "Hold Space, or anywhere, and let go on green. Hurry (F) shortens the wait."
    } else {
      "Hold Space, or press and hold anywhere, to gather a jump. Let go on green."
    }
  }

  if waited > patience {
    return "Nothing in reach? Hold Hurry (F) to speed the current, or start over."
  }

  if waited > long_wait {
    return "Waiting for a floe? Hold Hurry (F) to speed the current."
  }

  if attempt.is_wet() {
    return "Wet paws! Leap on, or Take back (Z) to try that leap again."
  }

  if attempt.is_fish_new() {
    return "She has the fish! It adds {fish_kilos} kg until she leaves it at the den."
  }

  if game.fox is :riding(perch) and game.fish.lies_on(perch.footing.floe) {
    return "This piece couldn’t bear the fish too, so she leaves it."
  }

  if game.family.carried() is some(cub) {
    return "Carry {cub.title} home. The ice now has to bear {load} kg."
  }

  if game.family.home_count() > 0 {
    return "Back for the next cub. Small floes will do on the way out."
  }

  first_lessons(game.leaps)
}

table first_lessons(leaps: Int) -> Str {
  1    => "She faces outward as the floe turns. A quick tap turns it the other way."
  2    => "Land in the middle and a floe is halved. Clip its edge, and most of it is saved."
  else => "Reach the far bank. She fetches the cub that she lands nearest to."
}
