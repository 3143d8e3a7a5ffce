import ./fish { lying_at, spot_of_fish }
import ./floe { Floe, slab }
import ./level { Level }

// The water is still, and about 300 wide, so a floe in the middle is one leap from either bank.
const pond = River { half_width: 150.0, current: :wheel, speed: 0.0 }

// Unless it's given a place, the fish is out of the way at the den.
pub fn game_with(take floes: List<Floe>, litter: [Cub] = [:rowan], fish: Fish = :at_den) -> Game {
  Game(pond, Ice(floes), litter, fish)
}

// This much ice lies out of the way, so that the game isn't over for want of any.
pub fn spare_floe() -> Floe { slab(100, 100, vec(0, 250)) }

fn Game.pass(edit self, seconds: F64) {
  for _ in 0..(seconds * 100.0).round().to_int_clamped() { @advance(0.01) }
}

// Faces the target and gathers a jump that reaches it, without any time passing.
fn Game.aim_at(edit self, target: Vec) {
  way = target - @place()
  turn = turn_between(@facing(), angle_of(way))
  match copy @fox {
    :watching(lookout) => {
      @fox = :watching(Lookout { ..lookout, phase: (lookout.phase.sin() + turn / 1.1).asin() })
    }
    :riding(perch) => @fox = :riding(Perch { ..perch, outward: perch.outward + turn })
    else => panic("she can't leap now")
  }

  @held_seconds = way.length() / 240.0 * 1.25
}

fn Game.leap_to(edit self, target: Vec) {
  @aim_at(target)
  @release()
  while @fox is :leaping(_) { @advance(0.01) }
}

fn Game.finish_moving(edit self) {
  while @fox is :trotting(_) | :swimming(_) { @advance(0.01) }
}

fn Game.capacities(self) -> List<Int> { @ice.floes.map(floe => floe.capacity()) }

test "a landing in the middle halves a floe, and she rides the piece under her paws" {
  var game = game_with([slab(100, 100, vec(0, 0))])
  game.leap_to(vec(0, 0))
  expect game.capacities() == [13, 11]
  expect game.fox is :riding(perch) and perch.footing.floe == 0
  expect distance(game.place(), vec(0, 0)) < 0.1
}

test "she faces outward from her floe, which turns her toward the cubs" {
  var game = game_with([slab(100, 100, vec(0, 0))])
  game.leap_to(vec(0, each(-30.0, 30.0)))
  game.pass(0.5)
  before = turn_between(game.facing(), 0.0).abs()
  game.pass(0.5)
  expect (before - turn_between(game.facing(), 0.0).abs()).is_near(0.42, 0.05)
  expect turn_between(game.facing(), angle_of(game.place() - game.ice.floes[0].motion.position))
      .abs()
    < 0.05
}

test "ice that held before the crack gives way if her piece is too small" {
  var game = game_with([slab(60, 60, vec(0, 0)), spare_floe()])
  game.leap_to(vec(0, 0))
  expect game.capacities() == [4, 25, 4] and game.swims == 1
  expect game.take_events().last() is some(:splashed(true))
  game.finish_moving()
  expect game.place() == pond.lookout(:home, 0.0)
}

test "a piece that bears her alone doesn't bear her with a cub" {
  var game = game_with([slab(80, 80, vec(0, -60)), slab(80, 80, vec(0, 60)), spare_floe()])
  game.leap_to(vec(0, -60))
  expect game.capacities()[0] == 8 and game.swims == 0
  game.leap_to(vec(190, 0))
  game.finish_moving()
  expect game.load() == 10

  game.leap_to(game.ice.floes[1].motion.position)
  expect game.capacities()[1] == 8 and game.swims == 1
  game.finish_moving()
  expect game.place() == game.cub_place(0) and game.family.carried() == :rowan
}

test "she fetches the cub nearest to her landing, and wins when the last one is home" {
  var game = game_with([slab(170, 170, vec(0, 0))], litter: [:pip, :sorrel])
  for (y, cub) in [(40.0, Cub.sorrel), (40.0, Cub.pip)] {
    expect game.ending() is none
    for bank in [Bank.far, Bank.home] {
      largest = game.ice.floes.max_by(floe => floe.shape.area) else panic("there's no ice")
      game.leap_to(copy largest.motion.position)
      game.leap_to(vec(bank.side * 165.0, y))
      game.finish_moving()
      expect game.family.carried() == if bank == :far { cub } else { none }
    }
  }

  expect game.ending() == :all_home and game.leaps == 8
}

test "the third swim ends the game, but only once she's ashore" {
  var game = game_with([spare_floe()])
  for _ in 0..3 {
    expect game.can_leap()
    game.leap_to(vec(0, 0))
    expect game.fox is :swimming(_) and game.ending() is none
    game.finish_moving()
  }

  expect game.ending() == :too_cold
  game.gather()
  expect game.held_seconds is none
}

test "the game is over when no floe could bear the heaviest cub that's still away" {
  expect game_with([slab(60, 60, vec(0, 0))], litter: [:pip, :rowan]).ending() == :too_little_ice
  expect game_with([slab(60, 60, vec(0, 0))], litter: [:pip]).ending() is none
}

test "a tap turns her the other way, and a hold that has run back to nothing does nothing" {
  var game = game_with([spare_floe()])
  for held in [0.1, 2.45] {
    game.gather()
    game.pass(held)
    game.release()
    expect game.turning == -1.0 and game.leaps == 0 and game.held_seconds is none
  }
}

test "she lands on the spot that she aimed at, though its floe is drifting" {
  var floe = slab(100, 100, vec(0, 0))
  floe.motion.velocity = vec(0, 60)
  var game = game_with([floe])
  game.leap_to(vec(0, -40))
  expect game.fox is :riding(perch) and distance(to_vec(perch.footing.paws), vec(50, 10)) < 0.1
}

test "ice that drifts under a leap at open water catches her" {
  var floe = slab(100, 100, vec(0, -65))
  floe.motion.velocity = vec(0, 90)
  var game = game_with([floe])
  game.leap_to(vec(0, 0))
  expect game.fox is :riding(_) and game.ice.floes.size == 2
}

test "a leap at a bank ends on the bank, even where a floe is touching that spot" {
  bank = each(Bank.all)
  target = vec(pond.shore(bank, 100.0) + bank.side, 100)
  touching = slab(60, 60, target - vec(bank.side * 29.0, 0))
  var game = game_with([slab(100, 100, vec(0, 0)), touching])
  game.leap_to(vec(0, 0))
  game.ice = Ice([game.ice.floes[0], touching])
  expect game.ice.footing_at(target)?.floe == 1

  game.leap_to(target)
  expect game.fox is :trotting(journey) and journey.bank == bank
  expect distance(game.place(), target) < 1e-6 and game.capacities() == [13, 9]
}

test "a frame that takes no time changes nothing, even just after she lands on a spinning floe" {
  var floe = slab(100, 100, vec(0, 0))
  floe.motion.spin = 0.5
  var game = game_with([floe])
  game.leap_to(vec(0, 0))
  motion = copy game.ice.floes[0].motion
  game.advance(0.0)
  expect game.fox is :riding(_) and motion.spin > 0.4
  expect game.ice.floes[0].motion == motion
}

// She's on the home bank, gathering a jump that would land on `target`. Her cub weighs 4 kg.
pub fn aiming_at(target: Vec, take floes: List<Floe>, has_cub: Bool = false) -> Game {
  var game = game_with(floes)
  if has_cub { _ = game.family.pick_up(0) }
  game.aim_at(target)
  game
}

// A game that she has won with these figures, and without the fish.
pub fn won_after(leaps: Int, swims: Int) -> Game {
  var game = game_with([spare_floe()], fish: lying_at(vec(0, 250), [spare_floe()]))
  _ = game.family.pick_up(0)
  _ = game.family.put_down()
  Game { ..game, leaps, swims }
}

test "the heaviest cub counts whether it's waiting or being carried" {
  var game = game_with([slab(60, 60, vec(0, 0))], litter: [:rowan, :pip])
  expect game.ending() == :too_little_ice
  _ = game.family.pick_up(0)
  expect game.ending() == :too_little_ice
  _ = game.family.put_down()
  expect game.ending() is none
}

test "on a bank, a tap sends her gaze back the way that it came" {
  var game = game_with([spare_floe()])
  game.pass(0.5)
  expect game.facing() > 0.4
  game.gather()
  game.release()
  game.pass(0.5)
  expect game.facing().abs() < 1e-9
}

test "she goes round the bay to a cub at the other end of the bank, and not over the water" {
  var game = game_with([slab(100, 100, vec(0, 150))], litter: Cub.all)
  for index in 1..5 {
    _ = game.family.pick_up(index)
    _ = game.family.put_down()
  }

  game.leap_to(vec(0, 120))
  game.leap_to(vec(pond.shore(:far, 200.0) + 5.0, 200))
  expect game.fox is :trotting(_)
  while game.fox is :trotting(_) {
    expect pond.bank_at(game.place()) == :far
    (place, facing) = (game.place(), game.facing())
    game.advance(0.01)
    expect turn_between(facing, angle_of(game.place() - place)).abs() < 0.05
  }

  expect game.family.carried() == :pip
}

// These cover all that a leap can reach: the pool, the water past the rocks, and far up each bank.
type Downstream = Int where -560 <= it <= 560
type Inland = Int where -240 <= it <= 240
type FrameMillis = Int where 4 <= it <= 50

test "wherever she comes down, she trots only on land and swims only in water, and soon arrives" (
  level: Level,
  bank: Bank,
  y: Downstream,
  inland: Inland,
  cub: u8,
  is_carrying: Bool,
  frame: FrameMillis,
) {
  river = level.start().river
  var game = Game(river, Ice([]), Cub.all, :at_den)
  last_cub = Int(cub) % 5
  for index in 0..5 {
    if index == last_cub { continue }
    _ = game.family.pick_up(index)
    _ = game.family.put_down()
  }

  if is_carrying { _ = game.family.pick_up(last_cub) }
  to = vec(river.shore(bank, F64(y)) + bank.side * F64(inland), F64(y))
  game.fox = :leaping(Leap { from: vec(0, 0), to, footing: none, duration: 0.3 })
  ends_on = river.bank_at(to) else if is_carrying { Bank.far } else { Bank.home }

  while game.fox is not :watching(_) {
    game.advance(F64(frame) / 1000.0)
    expect game.time < 8.0
    match game.fox {
      :leaping(_) => {}
      :swimming(_) => expect river.bank_at(game.place()) is none
      else => expect river.bank_at(game.place()) == ends_on
    }
  }

  expect game.place()
    == if ends_on == :far { game.cub_place(last_cub) } else { river.lookout(:home, 0.0) }
}

// The fish lies at this place, on the first floe.
pub fn game_with_fish(place: Vec, floes: [Floe], litter: [Cub] = [:rowan]) -> Game {
  game_with(floes + [spare_floe()], litter: litter, fish: lying_at(place, floes))
}

fn Game.fish_place(self) -> Vec { @ice.place_of(spot_of_fish(self)) }

test "the fish drifts off on the other piece, from just where it lay" {
  var game = game_with_fish(vec(0, -30), [slab(100, 100, vec(0, 0), angle: each(0.0, 1.0, 3.0))])
  game.leap_to(vec(0, -5))
  expect game.fox is :riding(_) and spot_of_fish(game).floe == 2
  expect distance(game.fish_place(), vec(0, -30)) < 0.1
  game.pass(1.0)
  expect game.fish_place().y < -35.0
}

test "a piece that bears 8 kg doesn't give her a fish that's on the other one" {
  var game = game_with_fish(vec(0, 20), [slab(80, 80, vec(0, 0))])
  game.leap_to(vec(0, 1))
  game.pass(3.0)
  expect game.fox is :riding(_) and game.capacities()[0] == 8
  expect game.load() == 6 and game.fish.lies_on(2)
}

test "the fish stays on the piece beneath it when she sinks, whichever piece that is" {
  (y, piece) = each((-20.0, 0), (20.0, 2))
  var game = game_with_fish(vec(0, y), [slab(60, 60, vec(0, 0))])
  game.leap_to(vec(0, 1))
  expect game.swims == 1 and spot_of_fish(game).floe == piece
  expect distance(game.fish_place(), vec(0, y)) < 0.1
}

test "a crack in another floe leaves the fish alone, though the two shapes share its point" {
  var game = game_with_fish(vec(0, -180), [slab(100, 100, vec(0, -150)), slab(100, 100, vec(0, 0))])
  before = game.fish
  game.leap_to(vec(0, -5))
  expect game.ice.floes[3].shape.covers(spot_of_fish(game).paws) and game.fish == before
}

test "she picks the fish up as she lands on its piece, and it adds a kilogram, cub or no cub" {
  has_cub = each(false, true)
  var game = game_with_fish(vec(30, 30), [slab(100, 100, vec(0, 0))])
  if has_cub { _ = game.family.pick_up(0) }
  expect game.load() == if has_cub { 10 } else { 6 }
  game.leap_to(vec(0, -20))
  expect game.fish == :carried and game.take_events().last() == :picked_up_fish
  expect game.load() == if has_cub { 11 } else { 7 }
}

// She's on the far bank, aiming at the fish's floe. Her piece would bear `kilos`, and have its
// spot.
pub fn aiming_at_fish(kilos: Int, has_cub: Bool = false, has_fish: Bool = false) -> Game {
  width = (F64(kilos) + 0.5) * 400.0 / 60.0
  var game = game_with_fish(vec(0, 40), [slab(width, 80, vec(0, 18))], litter: [:pip])
  if has_cub { _ = game.family.pick_up(0) }
  game.fox = :watching(Lookout { bank: :far, place: game.cub_place(0) })
  if has_fish { game.fish = :carried }
  game.aim_at(vec(0, 0))
  game
}

test "on a piece that only just bears her, she stays dry and leaves the fish lying" {
  (has_cub, spare) = (each(false, true), each(-1, 0, 1))
  kilos = 6 + Int(has_cub) + spare
  var game = aiming_at_fish(kilos, has_cub: has_cub)
  game.release()
  game.pass(3.0)
  expect game.capacities()[0] == kilos and (game.fox is :riding(_)) == (spare >= 0)
  expect if spare == 1 { game.fish == :carried } else { game.fish.lies_on(0) }
}

test "a piece that bears her alone doesn't bear her with the fish, and she swims home with it" {
  var game = game_with_fish(vec(0, -60), [slab(100, 100, vec(0, -90)), slab(70, 70, vec(0, 20))])
  game.leap_to(vec(0, -100))
  game.leap_to(copy game.ice.floes[1].motion.position)
  expect game.capacities()[1] == 6 and game.swims == 1
  while game.fox is not :watching(_) {
    expect game.fish == :carried and game.load() == 7
    game.advance(0.01)
  }

  expect game.fish == :at_den and game.load() == 6
}

test "she keeps the fish on the far bank and in a swim back to it, and brings it home with the cub" {
  var game = game_with_fish(vec(0, 30), [slab(140, 140, vec(0, 0))])
  game.leap_to(vec(0, -40))
  for target in [vec(190, 0), vec(60, -170)] {
    game.leap_to(target)
    game.finish_moving()
    expect game.place() == game.cub_place(0) and game.fish == :carried and game.load() == 11
  }

  game.leap_to(copy game.ice.floes[0].motion.position)
  game.leap_to(vec(-190, 0))
  game.finish_moving()
  expect game.swims == 1 and game.ending() == :all_home and game.fish == :at_den
}

test "she can take the fish straight home without a cub" {
  var game = game_with_fish(vec(0, 30), [slab(100, 100, vec(0, 0))])
  game.leap_to(vec(0, -20))
  game.leap_to(vec(-190, 0))
  game.finish_moving()
  expect game.fish == :at_den and game.swims == 0 and game.can_leap()
}

test "the fish doesn't count toward whether the ice has run out" {
  var game = game_with([slab(70, 60, vec(0, 0))])
  game.fox = :watching(Lookout { bank: :far, place: game.cub_place(0) })
  _ = game.family.pick_up(0)
  game.fish = :carried
  expect game.capacities() == [10] and game.load() == 11 and game.ending() is none
}

type Offset = Int where -70 <= it <= 70

// She keeps leaping from the den at the piece that the fish is on, until she gets it. Her twin's
// river has no fish on it.
test "however often its ice is split, the fish keeps its spot, and the ice is as it would be" (
  aims: [(Offset, Offset); 6],
  fish: (Offset, Offset),
) {
  floes = [slab(150, 150, vec(0, 0), angle: 0.3), slab(60, 60, vec(0, -200)), spare_floe()]
  start = vec(F64(fish.0), F64(fish.1)).rotate(direction(0.3))
  var game = game_with(floes, fish: lying_at(start, floes)), twin = game_with(floes)
  point = spot_of_fish(game).paws
  for (x, y) in aims {
    target = game.ice.floes[spot_of_fish(game).floe].motion.position + vec(F64(x), F64(y)) / 2.0
    leap = Leap { from: vec(-170, 3.0 * F64(x)), to: target, footing: none, duration: 0.3 }
    (game.fox, twin.fox) = (:leaping(leap), :leaping(leap))
    while game.fox is :leaping(_) {
      before = game.fish_place()
      game.advance(0.01)
      twin.advance(0.01)
      expect game.ice == twin.ice
      if game.fish == :carried {
        expect game.fox is :riding(perch)
          and game.ice.is_under(Footing { ..perch.footing, paws: point })
        return
      }

      expect spot_of_fish(game).paws == point and game.ice.is_under(spot_of_fish(game))
      expect distance(game.fish_place(), before) < 2.0
    }
  }
}
