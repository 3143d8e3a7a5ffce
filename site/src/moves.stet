// What happens in a game as time passes: she turns, flies, lands, trots and swims.
part of game

// Moves everything on by a moment. Its claims are grouped as in README.md, under "What's proved".
pub fn Game.advance(edit self, seconds: F64) {
  require 0.0 <= seconds <= longest_step

  // --- The ice ---
  // The ice has the area that it began with, and only changes shape at the end of a leap.
  claim @ice.starting_area == old @ice.starting_area and identical(@river, old @river)
  claim if old @fox is not :leaping(_) or @fox is :leaping(_) { have_same_shapes(@ice, old @ice) }

  // --- Leaps ---
  // A leap keeps its course until its time is up, and isn't counted again.
  claim if seconds > 0.0 and old @fox is :leaping(leap) {
    if seconds < leap.duration - leap.elapsed {
      identical(@fox, :leaping(Leap { ..leap, elapsed: leap.elapsed + seconds }))
    } else {
      @fox is not :leaping(_)
    }
  }

  claim @leaps == old @leaps

  // It ends on the bank that it was aimed at, or else on the ice or the water as they then lie.
  claim if old @fox is :leaping(leap) and @fox is not :leaping(_) {
    if leap.footing is none and @river.bank_at(leap.to) is some(bank) {
      @has_landed_ashore(leap, bank, old @ice)
    } else {
      @has_come_down(leap, @ice_at_end_of(leap, old @ice, seconds), old @load())
    }
  }

  // --- The fox ---
  // Until she leaps, she stays on the same piece, however it's jostled.
  claim if old @fox is :riding(before) {
    @fox is :riding(after) and after.footing.floe == before.footing.floe
  }

  // Only a leap gets her across. A swim or a trot ends on the bank that it set out for.
  claim if (old @fox).bank() is some(bank) { @fox.bank() == bank }

  // Each fall counts as one swim, and she swims for the bank that this crossing began from.
  claim if old @fox is not :swimming(_) and @fox is :swimming(journey) {
    @swims == old @swims + 1 and (journey.bank == :home) == (@family.carried() is none)
  } else {
    @swims == old @swims
  }

  // --- The cubs ---
  // No cub is picked up or dropped on the river.
  claim old @fox is :trotting(_) or identical(@family, old @family)

  // She only takes one up on the far bank, and only lets go of it once it's home.
  claim if old @family.carried() is some(cub) {
    @family.carried() == cub or @family.home_count() > old @family.home_count()
  } else {
    @family.carried() is none or (old @fox).bank() == :far
  }

  // No fewer are ever home, and she can only bring one there by carrying it to the den.
  claim @family.home_count() == old @family.home_count()
    or (@family.home_count() == old @family.home_count() + 1
      and old @family.carried() is not none
      and old @fox is :trotting(journey)
      and journey.bank == :home)

  // --- The fish ---
  // The fish keeps its spot of ice until she lands on the piece that has it, and picks it up.
  claim if old @fish is :on_ice(before) {
    match @fish {
      :on_ice(after) => @is_same_spot(before, after, old @ice)
      :carried => old @fox is :leaping(_)
        and @fox is :riding(perch)
        and @is_same_spot(before, Spot { ..before, floe: perch.footing.floe }, old @ice)
      :at_den => false
    }
  }

  // She keeps hold of it until she's at the den, and there it stays.
  claim if old @fish is not :on_ice(_) {
    is_at_den = @fox is :watching(lookout) and lookout.bank == :home
    @fish == if is_at_den { Fish.at_den } else { old @fish }
  }

  // --- Time ---
  // Two frames can carry the same time, and the second mustn't alter how the game goes.
  claim if seconds == 0.0 { identical(self, old self) }

  if seconds == 0.0 { return }
  @time += seconds
  @held_seconds = @held_seconds.map(held => held + seconds)
  if @fox is :leaping(leap) { return @fly(copy leap, seconds) }

  @ice.drift(@river, @time, seconds)
  match copy @fox {
    :watching(lookout) => {
      @fox = :watching(Lookout { ..lookout, phase: lookout.phase + @turning_speed() * seconds })
    }
    :riding(perch) => @ride(perch, seconds)
    :trotting(journey) => @trot(journey, seconds)
    :swimming(journey) => @swim(journey, seconds)
    :leaping(_) => {}
  }
}

spec fn Game.can_stand_on(self, footing: Spot) -> Bool {
  @ice.is_under(footing) and @ice.floes[footing.floe].bears(@load())
}

// It's the same point of the same floe, or of a piece that has just broken off that floe.
spec fn Game.is_same_spot(self, before: Spot, after: Spot, earlier: Ice) -> Bool {
  @ice.is_under(after)
    and after.point == before.point
    and (after.floe == before.floe
      or (after.floe == earlier.floes.size
        and @ice.floes[before.floe].shape.area + @ice.floes[after.floe].shape.area
          == earlier.floes[before.floe].shape.area))
}

// She's on the very spot of the bank that she leapt at, and has cracked nothing.
spec fn Game.has_landed_ashore(self, leap: Leap, bank: Bank, before: Ice) -> Bool {
  @fox is :trotting(journey)
    and journey.bank == bank
    and identical(journey.place, leap.to)
    and have_same_shapes(@ice, before)
}

// Where the ice has drifted to as she comes down, at the end of a step that began with `earlier`.
spec fn Game.ice_at_end_of(self, leap: Leap, earlier: Ice, seconds: F64) -> Ice {
  earlier.drifted(@river, @time, min(seconds, leap.duration - leap.elapsed), leap.footing?.floe)
}

// She hits the floe that she aimed for, or else any that has drifted under her. That one splits in
// two, whether or not it then sinks her, and she rides just if her piece bears the load that she
// leapt with, so picking up the fish never sinks her. If she hits none, or finds no crack in it,
// she swims and every shape is left alone.
spec fn Game.has_come_down(self, leap: Leap, before: Ice, load: Int) -> Bool {
  hit = if leap.footing is none { before.footing_at(leap.to) } else { leap.footing }
  if hit is some(footing) and before.crack_from(leap.from, footing) is not none {
    is_split_under(before, @ice, footing)
      and if @ice.floes[footing.floe].bears(load) {
        @fox is :riding(perch) and perch.footing == footing
      } else {
        @fox is :swimming(_)
      }
  } else {
    have_same_shapes(@ice, before) and @fox is :swimming(_)
  }
}

fn Game.turning_speed(self) -> F64 {
  @turning * if @held_seconds is none { fox.turning_speed } else { fox.crouched_turning_speed }
}

fn Game.ride(edit self, perch: Perch, seconds: F64) {
  proved require @fox is :riding(current) and identical(current, perch)

  spin = perch.spin + (@turning_speed() - perch.spin) * seconds * 8.0
  @ice.set_spin(perch.footing.floe, spin)
  footing = @ice.step_from(perch.footing, perch.stance, 70.0 * seconds)
  @fox = :riding(Perch { ..perch, footing, spin })
}

fn Game.trot(edit self, journey: Journey, seconds: F64) {
  place = @river.step_along(journey.bank, journey.place, journey.goal, fox.trotting_speed * seconds)
  if place != journey.goal {
    @fox = :trotting(Journey { ..journey, place })
    return
  }

  @fox = :watching(Lookout { bank: journey.bank, place })
  if journey.bank == :home {
    if @fish == :carried { @fish = :at_den }
    if @family.put_down() is some(cub) { @events.push(:brought_home(cub)) }
  } else if @cub_to_visit(place) is some(index) and @family.pick_up(index) is some(cub) {
    @events.push(:picked_up(cub))
  }
}

fn Game.swim(edit self, journey: Journey, seconds: F64) {
  place = step_toward(journey.place, journey.goal, fox.swimming_speed * seconds)
  onward = Journey { ..journey, place }
  @fox = if @river.inland(journey.bank, place) >= 0.0 {
    :trotting(onward)
  } else {
    :swimming(onward)
  }
}

// The floe that she's aiming for holds its course, and time stops short at the landing. Both make
// the leap turn out just as it was forecast.
fn Game.fly(edit self, leap: Leap, seconds: F64) {
  proved require @fox is :leaping(current) and identical(current, leap)

  remaining = leap.duration - leap.elapsed
  @ice.drift(@river, @time, min(seconds, remaining), steady: leap.footing?.floe)
  if seconds < remaining {
    @fox = :leaping(Leap { ..leap, elapsed: leap.elapsed + seconds })
  } else if leap.footing is some(footing) {
    @land_on_ice(leap.from, footing)
  } else if @river.bank_at(leap.to) is some(bank) {
    @events.push(:landed_ashore)
    @fox = :trotting(@journey(bank, leap.to))
  } else if @ice.footing_at(leap.to) is some(lucky) {
    @land_on_ice(leap.from, lucky)
  } else {
    @fall_in(leap.to, ice_gave_way: false)
  }
}

fn Game.land_on_ice(edit self, takeoff: Vec, footing: Spot) {
  proved require @fox is :leaping(leap) and (leap.footing else footing) == footing
  proved require @ice.is_under(footing)

  claim have_same_shapes(@ice, old @ice) or is_split_under(old @ice, @ice, footing)

  // Once the ice has cracked, she stays dry exactly when the piece under her paws bears the load.
  claim if @ice.floes.size > old @ice.floes.size {
    (@fox is :riding(perch) and perch.footing == footing) == @can_stand_on(footing)
  }

  place = @ice.place_of(footing)
  crack = @ice.crack_from(takeoff, footing) else return @fall_in(place, ice_gave_way: false)
  whole = @ice.floes[footing.floe]
  @events.push(:cracked(crack.bends.map(bend => whole.to_river(to_vec(bend)))))
  @ice.split(footing, crack)
  @fish = @fish.after_split(@ice)
  if @ice.floes[footing.floe].bears(@load()) {
    @settle(footing)
  } else {
    @fall_in(place, ice_gave_way: true)
  }
}

// She faces outward, and the floe starts to turn her the short way round to where she's going.
fn Game.settle(edit self, footing: Spot) {
  proved require @can_stand_on(footing)

  // Picking up the fish mustn't sink her, so she leaves it if her piece has no kilogram to spare.
  if @fish.lies_on(footing.floe) and @ice.floes[footing.floe].bears(@load() + fish_kilos) {
    @fish = :carried
    @events.push(:picked_up_fish)
  }

  center = @ice.floes[footing.floe].center
  outward = to_vec(footing.point) - center
  stance = center + outward.normalize_or_zero() * min(outward.length() / 2.0, 16.0)
  @fox = :riding(Perch { footing, outward: angle_of(outward), stance })
  onward = angle_of(vec(@destination().side, 0))
  @turning = if turn_between(@facing(), onward) < 0.0 { -1.0 } else { 1.0 }
}

// She swims back to the bank that this crossing began from, and keeps hold of what she carries.
fn Game.fall_in(edit self, place: Vec, ice_gave_way: Bool = false) {
  @fox = :swimming(@journey(if @destination() == :far { :home } else { :far }, place))
  @events.push(:splashed(ice_gave_way))
  @swims += 1
}
