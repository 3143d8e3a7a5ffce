import ./floe { slab }
import ./fracture { to_vec }
import ./game { spot_of_fish }
import ./level { Level }
import ./plane { distance, vec }

test "on each river it starts on the floe that the ticket names, and adds no ice" {
  games = Level.all.map(level => level.start())
  expect games.map(game => game.ice.floes[spot_of_fish(game).floe].capacity())
    == [17, 13, 12, 27, 13, 12]
  expect games[0].ice.floes.size == 22
}

test "it starts about halfway from the middle to the edge, and is still there ten seconds later" {
  var game = each(Level.all).start()
  spot = spot_of_fish(game)
  floe = copy game.ice.floes[spot.floe]
  outward = to_vec(spot.paws) - floe.center
  expect floe.shape.covers(to_point(floe.center + outward * 1.9))
  expect not floe.shape.covers(to_point(floe.center + outward * 2.1))

  for _ in 0..200 { game.advance(0.05) }
  expect game.fish == :on_ice(spot)
  expect distance(game.ice.place_of(spot), floe.to_river(to_vec(spot.paws))) > 10.0
}

test "a floe of exactly 12 kg will do, and one that's just short of it won't" {
  floes = [(100.0, 100.0), (80.0, 59.9), (80.0, 60.0), (80.0, 60.1)]
  expect starting_spot(Ice(floes.map(((width, height)) => slab(width, height, vec(0, 0))))).floe
    == 2
}
