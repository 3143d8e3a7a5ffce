import ./level { Level }

// Plays a level for up to ten minutes, after first watching the river for `delay` seconds.
fn play_through(level: Level, delay: F64) -> Game {
  var attempt = Attempt(level.start()), pilot = Autopilot()
  while attempt.game.ending() is none and attempt.game.time < 600.0 {
    if attempt.game.time >= delay { pilot.play(edit attempt, 0.05) }
    attempt.advance(0.05)
  }

  attempt.game
}

test "every level can be won without a swim, and within its par" {
  set_time_limit(120s)
  level = each(Level.all)
  expect [0.0, 2.0, 4.0, 6.0, 8.0, 10.0].any(delay => {
    game = play_through(level, delay)
    game.ending() == :all_home and game.swims == 0 and game.leaps <= level.par
  })
}
