// The fish's rules: where it starts, how it keeps its spot, and when she picks it up and leaves it.
import ./floe { slab }
import ./fracture { to_vec }
import ./game {
  aiming_at_fish, capacities, finish_moving, fish_place, game_with, game_with_fish, give_cub,
  give_fish, leap_to, lying_at, pass_seconds, put_in_air, put_on_far_bank, spare_floe, spot_of_fish,
}
import ./level { Level }
import ./plane { direction, distance, vec }

test "on each river it starts on the smallest floe that bears 12 kg, and adds no ice" {
  games = Level.all.map(level => level.start())
  expect games.map(game => game.ice.floes[spot_of_fish(game).floe].capacity())
    == [17, 13, 12, 27, 13, 12]
  expect games[0].ice.floes.size == 22
}

test "it starts about halfway from the middle to the edge, and is still there ten seconds later" {
  var game = each(Level.all).start()
  spot = spot_of_fish(game)
  floe = copy game.ice.floes[spot.floe]
  outward = to_vec(spot.point) - floe.center
  expect floe.shape.covers(to_point(floe.center + outward * 1.9))
  expect not floe.shape.covers(to_point(floe.center + outward * 2.1))

  for _ in 0..200 { game.advance(0.05) }
  expect game.fish == :on_ice(spot)
  expect distance(game.ice.place_of(spot), floe.to_river(to_vec(spot.point))) > 10.0
}

test "a floe of exactly 12 kg will do, and one that's just short of it won't" {
  floes = [(100.0, 100.0), (80.0, 59.9), (80.0, 60.0), (80.0, 60.1)]
  expect starting_spot(Ice(floes.map(((width, height)) => slab(width, height, vec(0, 0))))).floe
    == 2
}

test "the fish drifts off on the other piece, from just where it lay" {
  var game = game_with_fish(vec(0, -30), [slab(100, 100, vec(0, 0), angle: each(0.0, 1.0, 3.0))])
  leap_to(edit game, vec(0, -5))
  expect game.fox is :riding(_) and spot_of_fish(game).floe == 2
  expect distance(fish_place(game), vec(0, -30)) < 0.1
  pass_seconds(edit game, 1.0)
  expect fish_place(game).y < -35.0
}

test "a piece that bears 8 kg doesn't give her a fish that's on the other one" {
  var game = game_with_fish(vec(0, 20), [slab(80, 80, vec(0, 0))])
  leap_to(edit game, vec(0, 1))
  pass_seconds(edit game, 3.0)
  expect game.fox is :riding(_) and capacities(game)[0] == 8
  expect game.load() == 6 and game.fish.lies_on(2)
}

test "the fish stays on the piece beneath it when she sinks, whichever piece that is" {
  (y, piece) = each((-20.0, 0), (20.0, 2))
  var game = game_with_fish(vec(0, y), [slab(60, 60, vec(0, 0))])
  leap_to(edit game, vec(0, 1))
  expect game.swims == 1 and spot_of_fish(game).floe == piece
  expect distance(fish_place(game), vec(0, y)) < 0.1
}

test "a crack in another floe leaves the fish alone, though the two shapes share its point" {
  var game = game_with_fish(vec(0, -180), [slab(100, 100, vec(0, -150)), slab(100, 100, vec(0, 0))])
  before = game.fish
  leap_to(edit game, vec(0, -5))
  expect game.ice.floes[3].shape.covers(spot_of_fish(game).point) and game.fish == before
}

test "she picks the fish up as she lands on its piece, and it adds a kilogram, cub or no cub" {
  has_cub = each(false, true)
  var game = game_with_fish(vec(30, 30), [slab(100, 100, vec(0, 0))])
  if has_cub { give_cub(edit game, 0) }
  expect game.load() == if has_cub { 10 } else { 6 }
  leap_to(edit game, vec(0, -20))
  expect game.fish == :carried and game.take_events().last() == :picked_up_fish
  expect game.load() == if has_cub { 11 } else { 7 }
}

test "on a piece that only just bears her, she stays dry and leaves the fish lying" {
  (has_cub, spare) = (each(false, true), each(-1, 0, 1))
  kilos = 6 + Int(has_cub) + spare
  var game = aiming_at_fish(kilos, has_cub: has_cub)
  game.release()
  pass_seconds(edit game, 3.0)
  expect capacities(game)[0] == kilos and (game.fox is :riding(_)) == (spare >= 0)
  expect if spare == 1 { game.fish == :carried } else { game.fish.lies_on(0) }
}

test "a piece that bears her alone doesn't bear her with the fish, and she swims home with it" {
  var game = game_with_fish(vec(0, -60), [slab(100, 100, vec(0, -90)), slab(70, 70, vec(0, 20))])
  leap_to(edit game, vec(0, -100))
  leap_to(edit game, copy game.ice.floes[1].motion.position)
  expect capacities(game)[1] == 6 and game.swims == 1
  while game.fox is not :watching(_) {
    expect game.fish == :carried and game.load() == 7
    game.advance(0.01)
  }

  expect game.fish == :at_den and game.load() == 6
}

test "she keeps the fish on the far bank and in a swim back to it, and brings it home with the cub" {
  var game = game_with_fish(vec(0, 30), [slab(140, 140, vec(0, 0))])
  leap_to(edit game, vec(0, -40))
  for target in [vec(190, 0), vec(60, -170)] {
    leap_to(edit game, target)
    finish_moving(edit game)
    expect game.place() == game.cub_place(0) and game.fish == :carried and game.load() == 11
  }

  leap_to(edit game, copy game.ice.floes[0].motion.position)
  leap_to(edit game, vec(-190, 0))
  finish_moving(edit game)
  expect game.swims == 1 and game.ending() == :all_home and game.fish == :at_den
}

test "she can take the fish straight home without a cub" {
  var game = game_with_fish(vec(0, 30), [slab(100, 100, vec(0, 0))])
  leap_to(edit game, vec(0, -20))
  leap_to(edit game, vec(-190, 0))
  finish_moving(edit game)
  expect game.fish == :at_den and game.swims == 0 and game.can_leap()
}

test "the fish doesn't count toward whether the ice has run out" {
  var game = game_with([slab(70, 60, vec(0, 0))])
  put_on_far_bank(edit game)
  give_cub(edit game, 0)
  give_fish(edit game)
  expect capacities(game) == [10] and game.load() == 11 and game.ending() is none
}

type Offset = Int where -70 <= it <= 70

// She keeps leaping from the den at the piece that the fish is on, until she gets it. Her twin's
// river has no fish on it.
test "however often its ice is split, the fish keeps its spot, and the ice is as it would be" (
  aims: [(Offset, Offset); 6],
  fish: (Offset, Offset),
) {
  floes = [slab(150, 150, vec(0, 0), angle: 0.3), slab(60, 60, vec(0, -200)), spare_floe()]
  start = vec(F64(fish.0), F64(fish.1)).rotate(direction(0.3))
  var game = game_with(floes, fish: lying_at(start, floes)), twin = game_with(floes)
  point = spot_of_fish(game).point
  for (x, y) in aims {
    target = game.ice.floes[spot_of_fish(game).floe].motion.position + vec(F64(x), F64(y)) / 2.0
    takeoff = vec(-170, 3.0 * F64(x))
    put_in_air(edit game, takeoff, target)
    put_in_air(edit twin, takeoff, target)
    while game.fox is :leaping(_) {
      before = fish_place(game)
      game.advance(0.01)
      twin.advance(0.01)
      expect game.ice == twin.ice
      if game.fish == :carried {
        expect game.fox is :riding(perch) and game.ice.is_under(Spot { ..perch.footing, point })
        return
      }

      expect spot_of_fish(game).point == point and game.ice.is_under(spot_of_fish(game))
      expect distance(fish_place(game), before) < 2.0
    }
  }
}
