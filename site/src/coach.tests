import ./game { aiming_at_fish }
import ./level { Level }

test "the advice follows the game" {
  var game = Level.first_thaw.start(), coach = Coach()
  expect coach.advice(game).starts_with("Hold Space")

  game.gather()
  for _ in 0..12 { game.advance(0.05) }
  game.release()
  coach.notice(:leapt, game.time)
  for _ in 0..290 { game.advance(0.05) }
  expect coach.advice(game).starts_with("She faces outward")
  for _ in 0..20 { game.advance(0.05) }
  expect coach.advice(game).starts_with("Waiting for a floe? Hold Hurry")
  for _ in 0..180 { game.advance(0.05) }
  expect coach.advice(game).starts_with("Waiting for a floe? Hold Hurry")
  for _ in 0..20 { game.advance(0.05) }
  expect coach.advice(game).starts_with("Nothing in reach? Hold Hurry")
}

test "a long wait for the first leap mentions Hurry, and still says how to jump" {
  var game = Level.first_thaw.start()
  for _ in 0..310 { game.advance(0.05) }
  advice = Coach().advice(game)
  expect advice.starts_with("Hold Space") and advice.contains("Hurry")
}

test "Take back is mentioned from a swim until her next leap" {
  var game = Level.first_thaw.start(), coach = Coach()
  game.gather()
  for _ in 0..12 { game.advance(0.05) }
  game.release()
  coach.notice(:splashed(false), game.time)
  expect coach.advice(game).contains("Take back")
  coach.notice(:leapt, game.time)
  expect not coach.advice(game).contains("Take back")
}

test "the advice says that she has the fish or why she has left it, until her next leap" {
  (kilos, words) = each((7, "She has the fish!"), (6, "This piece couldn’t bear the fish too"))
  var game = aiming_at_fish(kilos), coach = Coach()
  game.release()
  for _ in 0..40 { game.advance(0.05) }
  for event in game.take_events() { coach.notice(event, game.time) }
  expect coach.advice(game).starts_with(words)

  game.gather()
  for _ in 0..12 { game.advance(0.05) }
  game.release()
  coach.notice(:leapt, game.time)
  expect not coach.advice(game).contains("fish")
}
