import ./attempt { crouched, fall_in, hold_for, pass }
import ./game { aiming_at_fish }
import ./level { Level }

test "the advice follows the game" {
  var attempt = Attempt(Level.first_thaw.start()), coach = Coach()
  expect coach.advice(attempt).starts_with("Hold Space")

  hold_for(edit attempt, 12)
  coach.notice(:leapt, attempt.game.time)
  pass(edit attempt, 290)
  expect coach.advice(attempt).starts_with("She faces outward")
  pass(edit attempt, 20)
  expect coach.advice(attempt).starts_with("Waiting for a floe? Hold Hurry")
  pass(edit attempt, 180)
  expect coach.advice(attempt).starts_with("Waiting for a floe? Hold Hurry")
  pass(edit attempt, 20)
  expect coach.advice(attempt).starts_with("Nothing in reach? Hold Hurry")
}

test "a long wait for the first leap mentions Hurry, and still says how to jump" {
  var attempt = Attempt(Level.first_thaw.start())
  pass(edit attempt, 310)
  advice = Coach().advice(attempt)
  expect advice.starts_with("Hold Space") and advice.contains("Hurry")
}

test "Take back is mentioned from a swim until her next leap" {
  var attempt = Attempt(Level.first_thaw.start())
  fall_in(edit attempt)
  expect Coach().advice(attempt).contains("Take back")
  pass(edit attempt, 100)
  expect attempt.game.can_leap() and Coach().advice(attempt).contains("Take back")
  hold_for(edit attempt, 12)
  expect not Coach().advice(attempt).contains("Take back")
}

test "the advice says that she has the fish or why she has left it, until her next leap" {
  (kilos, words) = each((7, "She has the fish!"), (6, "This piece couldn’t bear the fish too"))
  var attempt = crouched(aiming_at_fish(kilos))
  attempt.release()
  pass(edit attempt, 40)
  expect Coach().advice(attempt).starts_with(words)

  hold_for(edit attempt, 12)
  expect not Coach().advice(attempt).contains("fish")
}
