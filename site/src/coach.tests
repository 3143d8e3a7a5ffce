import ./level { Level }

test "the advice follows the game" {
  var game = Level.first_thaw.start(), coach = Coach()
  expect coach.advice(game).starts_with("Hold Space")

  game.gather()
  for _ in 0..12 { game.advance(0.05) }
  game.release()
  coach.notice(:leapt, game.time)
  for _ in 0..490 { game.advance(0.05) }
  expect coach.advice(game).starts_with("She faces outward")
  for _ in 0..20 { game.advance(0.05) }
  expect coach.advice(game).starts_with("Nothing in reach?")
}
