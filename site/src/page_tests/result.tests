// The result of a win or a loss: its choices, and what the keys do there.
import random
import test_tabs { css, wait }
import ../plane { vec }
import ../test_helpers/hands { let_go, put_down }
import ../test_helpers/reading {
  advice, choices, figures, focused_choice, highlighted_choice, leaps, open_dialog, outcome, warmth,
}
import ../test_helpers/screens { Screen, on_a_phone, showing }
import ../test_helpers/twin { Twin, leap_at_water, pass_until, play_until, swim }

with test_tabs

test "three swims end the game with no stars, and it can be tried again" {
  set_time_limit(180s)
  var twin = Twin(width: 480, height: 400)
  tab = twin.tab
  for left in [2, 1, 0] {
    leap_at_water(edit twin)
    pass_until(edit twin, game => game.fox is :swimming(_))
    expect tab.is_visible("Open water! She swims back. Take back (Z) undoes it.")
    expect warmth(tab) == "{left} of 3"
    pass_until(edit twin, game => game.fox is :watching(_))
  }

  wait(1.3s)
  expect tab.is_visible("Too cold to go on") and tab.stored(:local, "records") is none
  tab.click("Try again")
  expect figures(tab) == ["6 kg", "0 / 8", "3 of 3", "Pip is waiting"]
}

test "on a loss, Escape leaves the result open, and Space or Enter takes back one leap" {
  set_time_limit(120s)
  key = each("space", "enter")
  tab = showing(:lost).tab
  expect highlighted_choice(tab) == "Take back"
  for _ in 0..3 {
    tab.press("escape")
    expect open_dialog(tab) == "Too cold to go on"
    expect focused_choice(tab) == "Take back"
  }

  tab.press(key)
  wait(1s)
  expect open_dialog(tab) is none and leaps(tab) == "2 / 8" and warmth(tab) == "1 of 3"
  expect tab.has_text(css(".advice"), "stands still")

  // If she were crouching, this tap would let her go.
  tab.press("f")
  wait(600ms)
  tab.press("space")
  expect leaps(tab) == "2 / 8"
}

test "on a loss, Tab moves the focus along the choices, and Space then presses that one" {
  set_time_limit(120s)
  tab = showing(:lost).tab
  for choice in ["Back to the den", "Try again"] {
    tab.press("tab")
    expect focused_choice(tab) == choice
  }

  tab.press("space")
  expect open_dialog(tab) is none and leaps(tab) == "0 / 8" and warmth(tab) == "3 of 3"
  expect advice(tab) == "Hold Space, or press and hold anywhere, to gather a jump. Let go on green."
}

test "no run of Space and Escape discards a lost game" {
  set_time_limit(300s)
  var rng = random.new(each(0..12)), held = Set<Text>()
  var twin = Twin(width: 320, height: 320)
  tab = twin.tab
  for _ in 0..3 { swim(edit twin) }

  // The result opens during the first wait, unless the game is paused then.
  for _ in 0..24 {
    key = ["space", "escape"][rng.below(2)]
    match rng.below(5) {
      0 => wait(1.3s)
      1 | 2 => if held.add(key) { tab.key_down(key) } else { tab.key_repeat(key) }
      else => if held.swap_remove(key) { tab.key_up(key) }
    }

    // Her first two swims stand, whether or not the third has been taken back.
    expect outcome(tab) != "title" and warmth(tab) is "0 of 3" | "1 of 3"
  }
}

test "Space that was held from before a loss's result does nothing in it" {
  set_time_limit(120s)
  var twin = on_a_phone()
  tab = twin.tab
  for _ in 0..3 { swim(edit twin) }
  tab.key_down("space")
  wait(1.3s)
  tab.key_repeat("space")
  tab.key_up("space")
  expect open_dialog(tab) == "Too cold to go on" and leaps(tab) == "3 / 8"
}

test "R still starts a lost game over, and Escape still leaves a win" {
  set_time_limit(120s)
  (screen, key, expected) = each((Screen.lost, "r", "0 / 8"), (Screen.won, "escape", "title"))
  tab = showing(screen).tab
  tab.press(key)
  expect outcome(tab) == expected
}

test "after a win on the last river, Play again is highlighted, and Space starts it over" {
  set_time_limit(300s)
  var twin = Twin(level: :last_ice, width: 320, height: 320)
  tab = twin.tab
  play_until(edit twin, game => game.ending() is not none, deadline: 300.0)
  wait(1.3s)
  expect open_dialog(tab) == "Safe in the den" and leaps(tab) == "48 / 50"
  expect choices(tab) == ["Play again", "All rivers"]
  expect highlighted_choice(tab) == "Play again" and focused_choice(tab) == "Play again"

  tab.press("space")
  expect open_dialog(tab) is none and tab.texts(css("h1")) == ["6 Last Ice"]
  expect leaps(tab) == "0 / 50"
}

test "a click outside the result leaves it open, after a loss or a win" {
  set_time_limit(120s)
  (screen, heading, count) =
    each((Screen.lost, "Too cold to go on", 3), (Screen.won, "Safe in the den", 8))
  tab = showing(screen).tab
  put_down(tab, :mouse, vec(111, 80))
  let_go(tab, :mouse)
  expect open_dialog(tab) == heading and leaps(tab) == "{count} / 8"
}
