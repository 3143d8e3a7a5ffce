// Take back and Back to the den. attempt.tests checks their rules with no page.
import test_tabs { css, wait }
import ../level { Level }
import ../test_helpers/hands { choose }
import ../test_helpers/pixels { color_at, is_fur, rim_colors }
import ../test_helpers/reading { choices, cubs, figures, leaps, result_summary, warmth }
import ../test_helpers/screens { open_title }
import ../test_helpers/twin {
  Twin, hold_for, pass, play_until, press, release, set_going, swim, take_back,
}

with test_tabs

const still_advice = "Taken back. Everything stands still until you jump or Hurry."

test "Z takes a leap back, the river waits, and the same hold then makes the same pieces" {
  set_time_limit(120s)
  var twin = Twin(width: 480, height: 400)
  tab = twin.tab
  tab.press("z")
  pass(edit twin, 2)
  before = rim_colors(twin)
  expect not tab.is_visible(still_advice)

  hold_for(edit twin, 12)
  pass(edit twin, 40)
  after = rim_colors(twin)
  expect (before.size, after.size) == (22, 23) and leaps(tab) == "1 / 8"

  take_back(edit twin)
  for time in [50ms, 5s] {
    wait(time)
    expect rim_colors(twin) == before and is_fur(color_at(twin, twin.game.place()))
    expect leaps(tab) == "0 / 8" and tab.is_visible(still_advice)
  }

  hold_for(edit twin, 12)
  pass(edit twin, 40)
  expect rim_colors(twin) == after and not tab.is_visible(still_advice)
}

test "each press of Z takes back one leap, and a tap or a called-off jump isn't one" {
  set_time_limit(120s)
  var twin = Twin(width: 480, height: 400)
  tab = twin.tab
  play_until(edit twin, game => game.leaps == 2 and game.can_leap())
  for frames in [1, 49] { hold_for(edit twin, frames) }
  play_until(edit twin, game => game.leaps == 3)
  expect leaps(tab) == "3 / 8"

  tab.key_down("z")
  for _ in 0..4 {
    wait(500ms)
    tab.key_repeat("z")
  }

  tab.key_up("z")
  expect leaps(tab) == "2 / 8"
  for left in [1, 0, 0] {
    tab.press("z")
    expect leaps(tab) == "{left} / 8"
  }

  twin.game = Level.first_thaw.start()
  hold_for(edit twin, 12)
  pass(edit twin, 2)
  expect twin.game.fox is :leaping(_) and leaps(tab) == "1 / 8"
  tab.press("z")
  wait(1s)
  expect figures(tab) == ["6 kg", "0 / 8", "3 of 3", "Pip is waiting"]
}

test "with no leap to take back, Z leaves a jump and a dialog alone, and no dialog offers it" {
  var twin = Twin(width: 480, height: 400)
  tab = twin.tab
  tab.click("Pause")
  tab.press("z")
  expect choices(tab) == ["Carry on", "Start over", "All rivers"]
  tab.click("Carry on")

  press(edit twin)
  pass(edit twin, 12)
  tab.press("z")
  release(edit twin)
  expect leaps(tab) == "1 / 8"
  tab.click("Pause")
  expect choices(tab) == ["Carry on", "Take back", "Back to the den", "Start over", "All rivers"]
  tab.press("z")
  expect leaps(tab) == "0 / 8" and not tab.is_visible("Paused")
}

test "Z does nothing to the game behind the title" {
  tab = open_title()
  wait(5s)
  tab.press("z")
  expect tab.is_visible("Play First Thaw")
}

test "a third swim can be taken back, from the result or just before it" {
  set_time_limit(180s)
  var twin = Twin(width: 480, height: 400)
  tab = twin.tab
  for _ in 0..2 { swim(edit twin) }
  expect tab.is_visible("Wet paws! Leap on, or Take back (Z) to try that leap again.")
  swim(edit twin)

  (delay, is_from_dialog) = each((1.3s, true), (1.3s, false), (1.1s, false))
  wait(delay)
  expect tab.is_visible("Too cold to go on") == (delay == 1.3s)
  take_back(edit twin, is_from_dialog: is_from_dialog)
  wait(2s)
  expect not tab.is_visible("Too cold to go on") and tab.is_visible(still_advice)
  expect figures(tab) == ["6 kg", "2 / 8", "1 of 3", "Pip is waiting"]
  expect is_fur(color_at(twin, twin.game.place()))

  // The game can be lost again, and taken back again.
  swim(edit twin)
  wait(1.3s)
  expect result_summary(tab).ends_with("1 leap was taken back.")
  expect choices(tab) == ["Take back", "Back to the den", "Try again", "All rivers"]
  choose(tab, "Back to the den")
  expect figures(tab) == ["6 kg", "0 / 8", "3 of 3", "Pip is waiting"]
}

// On Alder Bend, the autopilot fetches Sorrel first if it starts this late.
fn with_sorrel_home() -> Twin {
  var twin = Twin(level: :alder_bend, width: 480, height: 400)
  pass(edit twin, 5)
  play_until(edit twin, game => game.family.home_count() == 1)
  expect cubs(twin.tab) == ["Sorrel is home", "Rowan is waiting"]
  twin
}

test "a cub that's home goes back into her mouth, and a Space that was held makes no leap" {
  set_time_limit(180s)
  var twin = with_sorrel_home()
  tab = twin.tab
  tab.key_down("space")
  wait(600ms)
  take_back(edit twin)
  wait(50ms)
  still = rim_colors(twin)

  tab.key_repeat("space")
  wait(600ms)
  tab.key_up("space")
  wait(600ms)
  expect figures(tab)
    == ["8 kg", "{twin.game.leaps} / 17", "3 of 3", "Sorrel is being carried", "Rowan is waiting"]
  expect twin.game.fox is :riding(_) and is_fur(color_at(twin, twin.game.place()))
  expect rim_colors(twin) == still and tab.is_visible(still_advice)
}

test "Back to the den takes back this trip, and then the one before" {
  set_time_limit(180s)
  var twin = with_sorrel_home()
  tab = twin.tab
  first_trip = copy twin.game.leaps
  swim(edit twin)
  play_until(edit twin, game => game.family.carried() == :rowan)
  expect warmth(tab) == "2 of 3"

  tab.click("Pause")
  choose(tab, "Back to the den")
  expect figures(tab)
    == ["6 kg", "{first_trip} / 17", "3 of 3", "Sorrel is home", "Rowan is waiting"]

  tab.click("Pause")
  choose(tab, "Back to the den")
  expect figures(tab) == ["6 kg", "0 / 17", "3 of 3", "Sorrel is waiting", "Rowan is waiting"]

  // Pausing and carrying on doesn't set the river going.
  tab.click("Pause")
  tab.click("Carry on")
  wait(200ms)
  expect tab.is_visible(still_advice)
}

test "a win after a swim was taken back earns two stars, and is final" {
  set_time_limit(180s)
  var twin = Twin(width: 480, height: 400)
  tab = twin.tab
  swim(edit twin)
  take_back(edit twin)
  set_going(edit twin)
  play_until(edit twin, game => game.ending() is not none)
  tab.press("z")
  tab.click("Pause")
  expect choices(tab) == ["Carry on", "Start over", "All rivers"]
  tab.click("Carry on")
  wait(1.3s)
  tab.press("z")
  expect result_summary(tab)
    == "It took 8 leaps and 0 swims. There's fish for supper. 1 leap was taken back."
  expect tab.texts(css(".feats li:not(.earned)")) == ["Missed: Dry paws"]
  expect choices(tab) == ["On to Alder Bend", "Play again", "All rivers"]
  expect tab.stored(:local, "records") == `{"stars":{"first_thaw":2}}`
}
