// The advice as the page gives it. coach.tests checks its lines with no page.
import random
import test_tabs { wait }
import ../game { Game }
import ../level { Level }
import ../test_helpers/hands { choose }
import ../test_helpers/reading { advice, cubs, leaps, load }
import ../test_helpers/twin { Twin, fetch_fish, hold_for, pass, play_until, swim }

with test_tabs

test "the advice sends her to the far bank after her third leap, and then back for the next cub" {
  set_time_limit(180s)
  var twin = Twin(level: :alder_bend, width: 480, height: 400)
  tab = twin.tab
  play_until(edit twin, game => game.leaps == 3)
  expect advice(tab) == "Reach the far bank. She fetches the cub that she lands nearest to."

  play_until(edit twin, game => game.family.home_count() == 1)
  expect leaps(tab) == "8 / 17" and cubs(tab) == ["Sorrel is waiting", "Rowan is home"]
  expect advice(tab) == "Back for the next cub. Small floes will do on the way out."
}

test "the advice remembers the fish after Take back, until she has waited 15 seconds more" {
  set_time_limit(120s)
  var twin = Twin(width: 480, height: 400)
  tab = twin.tab
  fetch_fish(edit twin)
  hold_for(edit twin, 12)
  pass(edit twin, 20)
  expect leaps(tab) == "2 / 8"

  tab.press("z")
  tab.press("f")
  expect load(tab) == "7 kg"
  for time in [0s, 14.9s] {
    wait(time)
    expect advice(tab) == "She has the fish! It adds 1 kg until she leaves it at the den."
  }

  wait(1.1s)
  expect advice(tab) == "Waiting for a floe? Hold Hurry (F) to speed the current."
}

test "the advice remembers a swim after Take back, until that's taken back too" {
  set_time_limit(120s)
  var twin = Twin(width: 480, height: 400)
  tab = twin.tab
  for _ in 0..2 { swim(edit twin) }
  for (left, expected) in [
    (1, "Wet paws! Leap on, or Take back (Z) to try that leap again."),
    (0, "Hold Space, or press and hold anywhere, to gather a jump. Let go on green."),
  ] {
    tab.press("z")
    tab.press("f")
    expect leaps(tab) == "{left} / 8" and advice(tab) == expected
  }
}

// The twin's game as she began a leap, and the advice from when she was first ready to make it.
data Takeoff { game: Game, advice: Text }

test "after going back either way, the advice is what it was at that moment" {
  set_time_limit(300s)
  var twin = Twin(level: each(Level.first_thaw, Level.alder_bend), width: 320, height: 320)
  var rng = random.new(each(0..3)), takeoffs = List<Takeoff>()
  tab = twin.tab
  for _ in 0..6 {
    // She stops short of a win or a third swim.
    for _ in 0..=rng.below(6) {
      if takeoffs.size >= twin.game.family.members.size * 7 { break }
      said = advice(tab)
      if twin.game.swims < 2 and rng.below(4) == 0 {
        swim(edit twin)
      } else {
        play_until(edit twin, game => game.leaps > takeoffs.size and game.can_leap())
      }

      takeoffs.push(Takeoff { game: twin.at_last_press, advice: said })
    }

    tab.click("Pause")
    choose(tab, if rng.below(4) == 0 { "Back to the den" } else { "Take back" })
    tab.press("f")
    standing = leaps(tab).cut(' ').0.to_int() else panic("the leaps are a number")
    expect advice(tab) == takeoffs[standing].advice
    twin.game = takeoffs[standing].game
    takeoffs.truncate(standing)
  }
}
