import ./floe { slab }
import ./game { aiming_at, spare_floe }
import ./level { Level }
import ./plane { distance, vec }

// She waits for this many twentieths of a second, and then holds the button for this many.
type Pause = Int where 0 <= it <= 80
type Hold = Int where 0 <= it <= 50

fn pass(edit game: Game, steps: Int) {
  for _ in 0..steps { game.advance(0.05) }
}

test "a leap turns out just as it was forecast" (level: Level, moves: [(Pause, Hold); 4]) {
  var game = level.start()
  for (pause, hold) in moves {
    pass(edit game, pause)
    game.gather()
    pass(edit game, hold)
    expected = forecast(game)
    (swims, leaps) = (game.swims, game.leaps)
    game.release()
    expect game.leaps == leaps + Int(expected is not none)
    while game.fox is :leaping(_) { game.advance(0.05) }

    Forecast { landing, is_safe, mark } = expected else continue
    match landing {
      :ice(split) => {
        expect game.ice.floes[split.footing.floe].shape.area == split.kept.area
        expect game.ice.floes.last()?.shape.area == split.shed.area
        expect (game.swims == swims) == is_safe
      }
      :bank(bank) => expect game.fox is :trotting(journey) and journey.bank == bank and is_safe
      // Ice may drift under her as she flies, so this is the one forecast that can be too gloomy.
      :water => expect distance(game.place(), mark) < 9.0 and not is_safe
    }
  }
}

test "a piece that bears 8 kg is safe for her alone, and not with a cub of 4" {
  has_cub = each(false, true)
  game = aiming_at(vec(0, 0), [slab(80, 80, vec(0, 0)), spare_floe()], has_cub: has_cub)
  expect forecast(game)?.is_safe == not has_cub
}
