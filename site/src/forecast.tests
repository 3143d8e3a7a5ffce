import random { Rng }
import ./autopilot { Autopilot }
import ./floe { slab }
import ./fracture { to_vec }
import ./game { aiming_at, aiming_at_fish, spare_floe }
import ./level { Level }
import ./plane { distance, vec }

// She waits for this many twentieths of a second, and then holds the button for this many.
type Pause = Int where 0 <= it <= 80
type Hold = Int where 0 <= it <= 50

fn pass(edit game: Game, steps: Int) {
  for _ in 0..steps { game.advance(0.05) }
}

test "a leap turns out just as it was forecast" (level: Level, moves: [(Pause, Hold); 4]) {
  var game = level.start()
  for (pause, hold) in moves {
    pass(edit game, pause)
    game.gather()
    pass(edit game, hold)
    expected = forecast(game)
    (swims, leaps) = (game.swims, game.leaps)
    game.release()
    expect game.leaps == leaps + Int(expected is not none)
    while game.fox is :leaping(_) { game.advance(0.05) }

    Forecast { landing, is_safe, mark } = expected else continue
    match landing {
      :ice(split) => {
        expect game.ice.floes[split.footing.floe].shape.area == split.kept.area
        expect game.ice.floes.last()?.shape.area == split.shed.area
        expect (game.swims == swims) == is_safe
      }
      :bank(bank) => expect game.fox is :trotting(journey) and journey.bank == bank and is_safe
      // Ice may drift under her as she flies, so this is the one forecast that can be too gloomy.
      :water => expect distance(game.place(), mark) < 9.0 and not is_safe
    }
  }
}

// A frame of a fast screen, of a slow one, or of no time at all.
fn uneven_frame(edit rng: Rng) -> F64 {
  if rng.below(10) == 0 { 0.0 } else { rng.float() * 0.05 }
}

// Lets go of a jump at ice, and flies it to its end.
fn check_landing(edit game: Game, edit rng: Rng, split: Split, is_safe: Bool) {
  leap = game.planned_leap() else panic("she isn't aiming")
  whole = copy game.ice.floes[split.footing.floe]
  game.release()
  while game.fox is :leaping(_) { game.advance(uneven_frame(edit rng)) }

  expect (game.fox is :riding(_)) == is_safe
  expect distance(game.place(), leap.to) < 1e-6
  hers = game.ice.floes[split.footing.floe]
  other = game.ice.floes.last() else panic("there's no ice")
  expect hers.shape == split.kept and other.shape == split.shed

  // Neither piece jumps as it breaks off.
  for piece in [hers, other] {
    for edge in piece.shape.edges {
      corner = to_vec(edge.from)
      expect distance(piece.to_river(corner), whole.to_river(corner, after: leap.duration)) < 1e-6
    }
  }
}

test "all through a game at an uneven frame rate, the pieces are those that were forecast" (
  level: Level,
  seed: Int,
) {
  set_time_limit(120s)
  var game = level.start(), pilot = Autopilot(), rng = random.new(seed), landings = 0
  while game.ending() is none and landings < 12 and game.time < 90.0 {
    seconds = uneven_frame(edit rng)

    // Now and then she lets go too soon, at ice that may not hold.
    move = pilot.choose(game, seconds)
    is_letting_go = move == :release or rng.below(100) == 0
    if is_letting_go and forecast(game) is some(it) and it.landing is :ice(split) {
      check_landing(edit game, edit rng, split, it.is_safe)
      landings += 1
    } else {
      if move is :press | :tap { game.gather() }
      if move is :release | :tap { game.release() }
    }

    game.advance(seconds)
  }

  expect landings > 0
}

test "a piece that bears 8 kg is safe for her alone, and not with a cub of 4" {
  has_cub = each(false, true)
  game = aiming_at(vec(0, 0), [slab(80, 80, vec(0, 0)), spare_floe()], has_cub: has_cub)
  expect forecast(game)?.is_safe == not has_cub
}

test "the fish counts in a forecast once she has it, and not while it lies on the piece" {
  for (kilos, has_fish, is_safe) in [(6, false, true), (6, true, false), (7, true, true)] {
    expect forecast(aiming_at_fish(kilos, has_fish: has_fish))?.is_safe == is_safe
  }
}
