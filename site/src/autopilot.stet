// A player that uses the same button, and sees the same forecast, as a person does. It shows the
// game off behind the title, and lets the tests show that each river can be crossed.
import ./attempt { Attempt }
import ./forecast { Forecast, forecast }
import ./fox
import ./game { Game }
import ./plane { Vec, angle_of, direction, distance, turn_between, vec }

pub type Move = wait | press | release | tap

// `waited` is how long it has been looking for its next leap.
pub type Autopilot { waited: F64 = 0.0 }

pub fn Autopilot.new() -> Autopilot { Autopilot {} }

pub fn Autopilot.play(edit self, edit attempt: Attempt, seconds: F64) {
  match @choose(attempt.game, seconds) {
    :wait => {}
    :press => attempt.gather()
    :release => attempt.release()
    :tap => {
      attempt.gather()
      attempt.release()
    }
  }
}

// What to do with the button, given that `seconds` have passed since it was last asked.
pub fn Autopilot.choose(edit self, game: Game, seconds: F64) -> Move {
  @waited = if game.can_leap() { @waited + seconds } else { 0.0 }
  if not game.can_leap() { return :wait }

  if game.held_seconds is some(held) {
    is_good = forecast(game) is some(it) and it.is_safe and worth(game, it) >= @standard()
    has_run_out = held > fox.seconds_to_full_stretch and game.planned_leap() is none
    return if is_good or has_run_out { :release } else { :wait }
  }

  if @sees_a_chance(game) { :press } else if is_turning_away(game) { :tap } else { :wait }
}

// The longer it has waited, the less it will settle for.
fn Autopilot.standard(self) -> F64 { max(150.0 - @waited * 14.0, -40.0) }

fn gain(game: Game, place: Vec) -> F64 { (place.x - game.place().x) * game.destination().side }

// A leap is worth the ground that it gains, less something for the share of a floe that it sheds.
fn worth(game: Game, forecast: Forecast) -> F64 {
  match forecast.landing {
    :bank(bank) if bank == game.destination() => F64.infinity()
    :ice(split) => {
      shed_share = F64(split.shed.area) / F64(split.kept.area + split.shed.area)
      gain(game, forecast.mark) - shed_share * 120.0
    }
    else => -F64.infinity()
  }
}

// A rough look along the way that she's facing, for the bank or for a floe that might do.
fn Autopilot.sees_a_chance(self, game: Game) -> Bool {
  for step in 3..=12 {
    reach = fox.longest_leap * F64(step) / 12.0
    lead = game.turning * 0.3 * F64(step) / 12.0
    place = game.place() + direction(game.facing() + lead) * reach
    if game.river.inland(game.destination(), place) > 10.0 { return true }
    if gain(game, place) < @standard() + 30.0 { continue }
    for floe in game.ice.floes {
      is_near = distance(place, floe.motion.position) < floe.radius * 0.7
      if is_near and floe.bears(game.load() + 2) { return true }
    }
  }

  false
}

fn is_turning_away(game: Game) -> Bool {
  onward = angle_of(vec(game.destination().side, 0))
  game.fox is :riding(_) and turn_between(onward, game.facing()) * game.turning > 1.7
}
