import ./level { Level }

test "a landing in the middle halves a floe, and she rides the piece under her paws" {
  var game = game_with([slab(100, 100, vec(0, 0))])
  leap_to(edit game, vec(0, 0))
  expect capacities(game) == [13, 11]
  expect game.fox is :riding(perch) and perch.footing.floe == 0
  expect distance(game.place(), vec(0, 0)) < 0.1
}

test "she faces outward from her floe, which turns her toward the cubs" {
  var game = game_with([slab(100, 100, vec(0, 0))])
  leap_to(edit game, vec(0, each(-30.0, 30.0)))
  pass_seconds(edit game, 0.5)
  before = turn_between(game.facing(), 0.0).abs()
  pass_seconds(edit game, 0.5)
  expect (before - turn_between(game.facing(), 0.0).abs()).is_near(0.42, 0.05)
  expect turn_between(game.facing(), angle_of(game.place() - game.ice.floes[0].motion.position))
      .abs()
    < 0.05
}

test "ice that held before the crack gives way if her piece is too small" {
  var game = game_with([slab(60, 60, vec(0, 0)), spare_floe()])
  leap_to(edit game, vec(0, 0))
  expect capacities(game) == [4, 25, 4] and game.swims == 1
  expect game.take_events().last() is some(:splashed(true))
  finish_moving(edit game)
  expect game.place() == pond.lookout(:home, 0.0)
}

test "a piece that bears her alone doesn't bear her with a cub" {
  var game = game_with([slab(80, 80, vec(0, -60)), slab(80, 80, vec(0, 60)), spare_floe()])
  leap_to(edit game, vec(0, -60))
  expect capacities(game)[0] == 8 and game.swims == 0
  leap_to(edit game, vec(190, 0))
  finish_moving(edit game)
  expect game.load() == 10

  leap_to(edit game, game.ice.floes[1].motion.position)
  expect capacities(game)[1] == 8 and game.swims == 1
  finish_moving(edit game)
  expect game.place() == game.cub_place(0) and game.family.carried() == :rowan
}

test "she fetches the cub nearest to her landing, and wins when the last one is home" {
  var game = game_with([slab(170, 170, vec(0, 0))], litter: [:pip, :sorrel])
  for (y, cub) in [(40.0, Cub.sorrel), (40.0, Cub.pip)] {
    expect game.ending() is none
    for bank in [Bank.far, Bank.home] {
      largest = game.ice.floes.max_by(floe => floe.shape.area) else panic("there's no ice")
      leap_to(edit game, copy largest.motion.position)
      leap_to(edit game, vec(bank.side * 165.0, y))
      finish_moving(edit game)
      expect game.family.carried() == if bank == :far { cub } else { none }
    }
  }

  expect game.ending() == :all_home and game.leaps == 8
}

test "the third swim ends the game, but only once she's ashore" {
  var game = game_with([spare_floe()])
  for _ in 0..3 {
    expect game.can_leap()
    leap_to(edit game, vec(0, 0))
    expect game.fox is :swimming(_) and game.ending() is none
    finish_moving(edit game)
  }

  expect game.ending() == :too_cold
  game.gather()
  expect game.held_seconds is none
}

test "the game is over when no floe could bear the heaviest cub that's still away" {
  expect game_with([slab(60, 60, vec(0, 0))], litter: [:pip, :rowan]).ending() == :too_little_ice
  expect game_with([slab(60, 60, vec(0, 0))], litter: [:pip]).ending() is none
}

test "a tap turns her the other way, and a hold that has run back to nothing does nothing" {
  var game = game_with([spare_floe()])
  for held in [0.1, 2.45] {
    game.gather()
    pass_seconds(edit game, held)
    game.release()
    expect game.turning == -1.0 and game.leaps == 0 and game.held_seconds is none
  }
}

test "she lands on the spot that she aimed at, though its floe is drifting" {
  var floe = slab(100, 100, vec(0, 0))
  floe.motion.velocity = vec(0, 60)
  var game = game_with([floe])
  leap_to(edit game, vec(0, -40))
  expect game.fox is :riding(perch) and distance(to_vec(perch.footing.point), vec(50, 10)) < 0.1
}

test "ice that drifts under a leap at open water catches her" {
  var floe = slab(100, 100, vec(0, -65))
  floe.motion.velocity = vec(0, 90)
  var game = game_with([floe])
  leap_to(edit game, vec(0, 0))
  expect game.fox is :riding(_) and game.ice.floes.size == 2
}

test "a leap at a bank ends on the bank, even where a floe is touching that spot" {
  bank = each(Bank.all)
  target = vec(pond.shore(bank, 100.0) + bank.side, 100)
  touching = slab(60, 60, target - vec(bank.side * 29.0, 0))
  var game = game_with([slab(100, 100, vec(0, 0)), touching])
  leap_to(edit game, vec(0, 0))
  game.ice = Ice([game.ice.floes[0], touching])
  expect game.ice.footing_at(target)?.floe == 1

  leap_to(edit game, target)
  expect game.fox is :trotting(journey) and journey.bank == bank
  expect distance(game.place(), target) < 1e-6 and capacities(game) == [13, 9]
}

test "a frame that takes no time changes nothing, even just after she lands on a spinning floe" {
  var floe = slab(100, 100, vec(0, 0))
  floe.motion.spin = 0.5
  var game = game_with([floe])
  leap_to(edit game, vec(0, 0))
  motion = copy game.ice.floes[0].motion
  game.advance(0.0)
  expect game.fox is :riding(_) and motion.spin > 0.4
  expect game.ice.floes[0].motion == motion
}

test "the heaviest cub counts whether it's waiting or being carried" {
  var game = game_with([slab(60, 60, vec(0, 0))], litter: [:rowan, :pip])
  expect game.ending() == :too_little_ice
  give_cub(edit game, 0)
  expect game.ending() == :too_little_ice
  _ = game.family.put_down()
  expect game.ending() is none
}

test "on a bank, a tap sends her gaze back the way that it came" {
  var game = game_with([spare_floe()])
  pass_seconds(edit game, 0.5)
  expect game.facing() > 0.4
  game.gather()
  game.release()
  pass_seconds(edit game, 0.5)
  expect game.facing().abs() < 1e-9
}

test "she goes round the bay to a cub at the other end of the bank, and not over the water" {
  var game = game_with([slab(100, 100, vec(0, 150))], litter: Cub.all)
  for index in 1..5 {
    give_cub(edit game, index)
    _ = game.family.put_down()
  }

  leap_to(edit game, vec(0, 120))
  leap_to(edit game, vec(pond.shore(:far, 200.0) + 5.0, 200))
  expect game.fox is :trotting(_)
  while game.fox is :trotting(_) {
    expect pond.bank_at(game.place()) == :far
    (place, facing) = (game.place(), game.facing())
    game.advance(0.01)
    expect turn_between(facing, angle_of(game.place() - place)).abs() < 0.05
  }

  expect game.family.carried() == :pip
}

// These cover all that a leap can reach: the pool, the water past the rocks, and far up each bank.
type Downstream = Int where -560 <= it <= 560
type Inland = Int where -240 <= it <= 240
type FrameMillis = Int where 4 <= it <= 50

test "wherever she comes down, she trots only on land and swims only in water, and soon arrives" (
  level: Level,
  bank: Bank,
  y: Downstream,
  inland: Inland,
  cub: u8,
  is_carrying: Bool,
  frame: FrameMillis,
) {
  river = level.start().river
  var game = Game(river, Ice([]), Cub.all, :at_den)
  last_cub = Int(cub) % 5
  for index in 0..5 {
    if index == last_cub { continue }
    give_cub(edit game, index)
    _ = game.family.put_down()
  }

  if is_carrying { give_cub(edit game, last_cub) }
  to = vec(river.shore(bank, F64(y)) + bank.side * F64(inland), F64(y))
  put_in_air(edit game, vec(0, 0), to)
  ends_on = river.bank_at(to) else if is_carrying { Bank.far } else { Bank.home }

  while game.fox is not :watching(_) {
    game.advance(F64(frame) / 1000.0)
    expect game.time < 8.0
    match game.fox {
      :leaping(_) => {}
      :swimming(_) => expect river.bank_at(game.place()) is none
      else => expect river.bank_at(game.place()) == ends_on
    }
  }

  expect game.place()
    == if ends_on == :far { game.cub_place(last_cub) } else { river.lookout(:home, 0.0) }
}
