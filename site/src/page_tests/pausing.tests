// The pause dialog: what it stops, what it lists, and how a finger closes and scrolls it.
import test_tabs { css, wait }
import ../plane { vec }
import ../test_helpers/hands { crowd, let_go, middles, put_down, slide, touch }
import ../test_helpers/pixels { color_at, is_fur }
import ../test_helpers/reading { leaps, open_dialog, river }
import ../test_helpers/screens { on_a_phone }
import ../test_helpers/twin { Twin, pass, press, release }

with test_tabs

test "nothing moves while the game is paused" {
  var twin = Twin()
  press(edit twin)
  pass(edit twin, 12)
  release(edit twin)
  pass(edit twin, 4)
  twin.tab.click("Pause")
  wait(1s)
  twin.tab.click("Carry on")
  pass(edit twin, 24)
  expect is_fur(color_at(twin, twin.game.place()))
}

test "the pause dialog lists the keys for Take back and Hurry" {
  tab = Twin().tab
  tab.click("Pause")
  expect tab.texts(css(".keys dt"))[..2] == ["Take back", "Hurry (hold)"]
  expect tab.texts(css(".keys dd"))[..2] == ["Z", "F"]
}

test "a click outside closes the pause dialog" {
  tab = on_a_phone().tab
  tab.click("Pause")
  put_down(tab, :mouse, vec(111, 80))
  expect open_dialog(tab) == "Paused"
  let_go(tab, :mouse)
  expect open_dialog(tab) is none
}

test "a tap outside closes the pause dialog, and fingers that were left on it don't stop a jump" {
  tab = on_a_phone().tab
  tab.tap("Pause")
  if each(false, true) { crowd(tab) }
  touch(tab, vec(111, 80), finger: 2)
  tab.finger_up(finger: 2)
  expect open_dialog(tab) is none

  tab.finger_down(river(), 111, 430, finger: 2)
  wait(600ms)
  tab.finger_up(finger: 2)
  expect leaps(tab) == "1 / 8"
}

test "a finger can scroll a dialog that's too tall for the window, and that presses nothing" {
  tab = Twin(width: 390, height: 240, has_touch: true).tab
  tab.tap("Pause")
  expect middles(tab, "dialog h2")[0].y < 0.0

  touch(tab, vec(195, 50))
  slide(tab, vec(195, 238))
  tab.finger_up()
  expect open_dialog(tab) == "Paused" and middles(tab, "dialog h2")[0].y > 20.0
}
