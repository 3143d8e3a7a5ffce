// Gathering a jump and letting it go, and who may end one.
import test_tabs { wait }
import ../forecast { forecast }
import ../plane { vec }
import ../test_helpers/hands { Control, leap_with_space, let_go, look_away, put_down }
import ../test_helpers/pixels { color_at, is_fur, is_green, is_white }
import ../test_helpers/reading { leaps, river }
import ../test_helpers/twin { Twin, pass, press, release }

with test_tabs

test "holding Space shows the piece that she'd keep, and letting go puts her on it" {
  var twin = Twin()
  bank = twin.game.place()
  expect is_fur(color_at(twin, bank))

  press(edit twin)
  pass(edit twin, 12)
  :ice(split) = forecast(twin.game)?.landing else panic("she isn't aiming at ice")
  kept = twin.game.ice.floes[split.footing.floe].motion.position - vec(0, 30)
  expect is_green(color_at(twin, kept))

  release(edit twin)
  pass(edit twin, 40)
  expect is_fur(color_at(twin, twin.game.place())) and not is_fur(color_at(twin, bank))
  expect is_white(color_at(twin, twin.game.ice.floes[0].motion.position + vec(0, 30)))
}

test "Space that's pressed in mid air starts the next jump once she has landed" {
  tab = Twin(width: 480, height: 400).tab
  leap_with_space(tab)
  tab.key_down("space")
  wait(1s)
  tab.key_up("space")
  expect leaps(tab) == "2 / 8"
}

test "a jump is ended by whatever began it, and by nothing else that comes and goes" {
  set_time_limit(120s)
  (holder, other) = (each(Control.all), each(Control.all))

  // A test can only cancel every touch at once, so two fingers have a test of their own.
  if holder == other or (holder is :finger | :palm and other is :finger | :palm) { return }
  tab = Twin(width: 480, height: 400, has_touch: true).tab
  put_down(tab, holder, vec(200, 200))
  wait(600ms)
  put_down(tab, other, vec(100, 300))
  let_go(tab, other)
  expect leaps(tab) == "0 / 8"
  let_go(tab, holder)
  expect leaps(tab) == if holder == :palm { "0 / 8" } else { "1 / 8" }
}

test "only the finger that began a jump ends it, and a canceled touch doesn't" {
  tab = Twin(width: 390, height: 600, has_touch: true).tab
  tab.finger_down(river(), 100, 300)
  wait(600ms)
  tab.cancel_touch()
  wait(100ms)
  expect leaps(tab) == "0 / 8"

  tab.finger_down(river(), 100, 300)
  wait(600ms)
  tab.finger_down(river(), 200, 300, finger: 2)
  tab.finger_up(finger: 2)
  expect leaps(tab) == "0 / 8"
  tab.finger_up()
  expect leaps(tab) == "1 / 8"
}

test "a palm that brushes the screen doesn't call off a jump that Space is gathering" {
  tab = Twin(width: 480, height: 400, has_touch: true).tab
  tab.key_down("space")
  wait(600ms)
  tab.finger_down(river(), 100, 300)
  tab.cancel_touch()
  tab.key_up("space")
  expect leaps(tab) == "1 / 8"
}

test "a mouse that's let go over the Pause button still leaps" {
  tab = Twin(width: 480, height: 400).tab
  tab.point_at(river(), 200, 200)
  tab.pointer_down()
  wait(600ms)
  tab.point_at("Pause", 10, 10)
  tab.pointer_up()
  expect leaps(tab) == "1 / 8"
}

test "a jump that's interrupted never happens, and the next one works" {
  tab = Twin(width: 480, height: 400).tab
  tab.key_down("space")
  wait(600ms)
  if each(true, false) { tab.click("Pause") } else { look_away(tab) }
  tab.key_repeat("space")
  tab.key_up("space")
  tab.click("Carry on")
  wait(200ms)

  // If she were still crouching, this tap would let her go.
  tab.press("space")
  expect leaps(tab) == "0 / 8"

  leap_with_space(tab)
  expect leaps(tab) == "1 / 8" and not tab.is_visible("Paused")
}
