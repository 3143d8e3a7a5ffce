// One game on one river, from the first leap until the cubs are home or she has to give up.
import ./drift { longest_step }
import ./family { Cub, Family }
import ./fish { Fish, fish_kilos }
import ./fox { Fox, Journey, Leap, Lookout, Perch }
import ./fracture { to_vec }
import ./ice { Ice, Spot, have_same_shapes, is_split_under }
import ./plane { Vec, angle_of, direction, distance, step_toward, turn_between, vec }
import ./river { Bank, River }

part moves

// After this many swims she's too cold to go on.
pub const max_swims = 3

pub type Ending = all_home | too_cold | too_little_ice

// The things that the page marks with a sound or a flourish.
pub type Event =
  | leapt
  | turned
  | cracked(along: List<Vec>)
  | splashed(ice_gave_way: Bool)
  | landed_ashore
  | picked_up(Cub)
  | brought_home(Cub)
  | picked_up_fish

pub type Game {
  pub readonly river: River,
  pub readonly ice: Ice,
  pub readonly family: Family,
  pub readonly fox: Fox,
  pub readonly fish: Fish,
  // How long she has been gathering a jump, if she is.
  pub readonly held_seconds: F64? = none,
  // This is 1 while she turns clockwise, and -1 otherwise.
  pub readonly turning: F64 = 1.0,
  pub readonly time: F64 = 0.0,
  pub readonly leaps: Int = 0,
  pub readonly swims: Int = 0,
  events: List<Event> = [],
}
  // She only ever rides a floe that's under her paws, and that bears her and all that she carries.
  claim if @fox is :riding(perch) {
    @ice.is_under(perch.footing) and @ice.floes[perch.footing.floe].bears(@load())
  }
  claim if @fox is :leaping(leap) and leap.footing is some(footing) { @ice.is_under(footing) }
  // The fish is never lost in the water.
  claim if @fish is :on_ice(spot) { @ice.is_under(spot) }
  // She only leaves it lying on the piece that she rides if that couldn't bear it too.
  claim if @fox is :riding(perch) and @fish.lies_on(perch.footing.floe) {
    not @ice.floes[perch.footing.floe].bears(@load() + 1)
  }
  // She never still has it once she's at the den.
  claim if @fox is :watching(lookout) and lookout.bank == :home { @fish != :carried }

pub fn Game.new(river: River, take ice: Ice, litter: [Cub], fish: Fish) -> Game {
  require if fish is :on_ice(spot) { ice.is_under(spot) } else { fish == :at_den }

  Game {
    river,
    ice,
    family: Family(litter),
    fox: :watching(Lookout { bank: :home, place: river.lookout(:home, 0.0) }),
    fish,
  }
}

// What the ice under her has to bear.
pub fn Game.load(self) -> Int {
  claim result == @family.load() + Int(@fish == :carried)

  @family.load() + if @fish == :carried { fish_kilos } else { 0 }
}

// Where the fox is on the river.
pub fn Game.place(self) -> Vec {
  match @fox {
    :watching(lookout) => lookout.place
    :trotting(journey) | :swimming(journey) => journey.place
    :riding(perch) => @ice.place_of(perch.footing)
    :leaping(leap) => leap.from.mix(leap.to, leap.progress())
  }
}

pub fn Game.facing(self) -> F64 {
  match @fox {
    :watching(lookout) => lookout.facing()
    :trotting(Journey { bank, place, goal }) =>
      angle_of(@river.step_along(bank, place, goal, 1.0) - place)
    :swimming(journey) => angle_of(journey.goal - journey.place)
    :riding(perch) => @ice.floes[perch.footing.floe].motion.angle + perch.outward
    :leaping(leap) => angle_of(leap.to - leap.from)
  }
}

// The bank that she's trying to reach.
pub fn Game.destination(self) -> Bank {
  if @family.carried() is none { :far } else { :home }
}

// Where the family's member with this index waits on the far bank.
pub fn Game.cub_place(self, index: Int) -> Vec {
  @river.lookout(:far, (F64(index) - F64(@family.members.size - 1) / 2.0) * 115.0)
}

// The cub that she's carrying, or else the waiting one that's nearest to `place`.
pub fn Game.cub_to_visit(self, place: Vec) -> Size? {
  var nearest: Size? = none, least = F64.infinity()
  for i, member in @family.members {
    if member.whereabouts == :carried { return i }
    gap = distance(place, @cub_place(i))
    if member.whereabouts == :waiting and gap < least { (nearest, least) = (i, gap) }
  }

  nearest
}

// Her way from `place` to the den, or to a cub's spot on the far bank.
fn Game.journey(self, bank: Bank, place: Vec) -> Journey {
  goal = match (bank, @cub_to_visit(place)) {
    (:far, some(index)) => @cub_place(index)
    else => @river.lookout(bank, 0.0)
  }

  Journey { bank, place, goal }
}

// A game only ends when she's safe on a bank.
pub fn Game.ending(self) -> Ending? {
  claim if result == :all_home { @family.members.all(member => member.whereabouts == :home) }
  claim if result == :too_cold { @swims >= max_swims }
  claim if result == :too_little_ice {
    every floe in @ice.floes { not floe.bears(@family.heaviest_load_to_come()) }
  }

  // It never ends while she's under way. Once she's at rest, it ends whenever it has a reason to,
  // and bringing the last cub home wins it whatever else has happened.
  claim if @fox is :watching(_) {
    (result == :all_home) == @family.members.all(member => member.whereabouts == :home)
      and if result is none {
        @swims < max_swims
          and any floe in @ice.floes { floe.bears(@family.heaviest_load_to_come()) }
      }
  } else {
    result is none
  }

  if @fox is not :watching(_) { return none }
  if @family.is_all_home() { return :all_home }
  if @swims >= max_swims { return :too_cold }
  load = @family.heaviest_load_to_come()
  if @ice.floes.any(floe => floe.bears(load)) { none } else { :too_little_ice }
}

pub fn Game.can_leap(self) -> Bool { @fox is :watching(_) | :riding(_) and @ending() is none }

pub fn Game.is_jumping(self) -> Bool { @held_seconds is not none or @fox is :leaping(_) }

// The events since this was last called.
pub fn Game.take_events(edit self) -> List<Event> {
  claim identical(self, Game { ..old self, events: [] })

  replace(edit @events, [])
}

// The game as it is now, to come back to. She has nothing gathered, and no event is heard twice.
pub fn Game.moment(self) -> Game { Game { ..self, held_seconds: none, events: [] } }

// The button goes down. It does nothing if she's busy, or is already gathering.
pub fn Game.gather(edit self) {
  claim identical(self, Game { ..old self, held_seconds: @held_seconds })

  if @can_leap() and @held_seconds is none { @held_seconds = 0.0 }
}

// Calls off the jump that she's gathering.
pub fn Game.relax(edit self) {
  claim identical(self, Game { ..old self, held_seconds: none })

  @held_seconds = none
}

// The spot that she's aiming at, if she has gathered enough for a leap.
spec fn Game.target(self) -> Vec? {
  reach = fox.reach_after(try @held_seconds)
  if reach < fox.shortest_leap { none } else { @place() + direction(@facing()) * reach }
}

// The leap that she'd make if the button were let go now.
pub fn Game.planned_leap(self) -> Leap? {
  claim (result is none) == (@target() is none)
  claim if result is some(leap) and leap.footing is some(footing) { @ice.is_under(footing) }

  // A leap at a bank goes to that very spot, whatever ice is touching it. Anywhere else, she goes
  // for the ice if there is any.
  claim if result is some(leap) and @target() is some(target) {
    if @river.bank_at(target) is none {
      leap.footing == @ice.footing_at(target)
    } else {
      leap.footing is none and identical(leap.to, target)
    }
  }

  reach = fox.reach_after(try @held_seconds)
  if reach < fox.shortest_leap { return none }
  from = @place()
  aim = from + direction(@facing()) * reach
  duration = fox.flight_seconds(from, aim)
  footing = if @river.bank_at(aim) is none { @ice.footing_at(aim) } else { none }

  // She allows for a floe's drift, so she lands on the very spot that she was aiming at.
  to = if footing is some(spot) { @ice.place_of(spot, after: duration) } else { aim }
  Leap { from, to, footing, duration }
}

// The button comes up.
pub fn Game.release(edit self) {
  claim identical(@ice, old @ice) and identical(@family, old @family)
  claim identical(@river, old @river) and @swims == old @swims and @fish == old @fish

  // She makes the leap that was planned, if there was one, and it's counted.
  claim if (old self).planned_leap() is some(leap) {
    identical(@fox, :leaping(leap)) and @leaps == old @leaps + 1
  } else {
    identical(@fox, old @fox) and @leaps == old @leaps
  }

  held_seconds = @held_seconds else return
  if @planned_leap() is some(leap) {
    @events.push(:leapt)
    @fox = :leaping(leap)
    @leaps += 1
  } else if held_seconds < fox.tap_seconds {
    @events.push(:turned)
    @turning = -@turning
  }

  @held_seconds = none
}
