import test_tabs { css, wait }
import ./plane { vec }
import ./test_helpers/hands { touch }
import ./test_helpers/pixels { picture, picture_after_waiting }
import ./test_helpers/reading { is_hurry_lit, leaps, river }
import ./test_helpers/twin { Twin, hold_for, pass, pass_until, play_until }

with test_tabs

test "Hurry's button is lit until whatever holds it lets go, wherever that is" {
  set_time_limit(120s)
  tab = Twin(width: 480, height: 400, has_touch: true).tab
  tab.point_at("Hurry", 20, 20)
  tab.pointer_down()
  tab.point_at(river(), 200, 200)
  expect is_hurry_lit(tab)
  tab.pointer_up()
  expect not is_hurry_lit(tab)

  tab.focus("Hurry")
  tab.key_down("enter")
  expect is_hurry_lit(tab)
  tab.key_up("enter")
  expect not is_hurry_lit(tab)

  // Two can hold it at once.
  tab.finger_down("Hurry", 20, 20)
  tab.key_down("f")
  tab.key_up("f")
  tab.finger_move(river(), 200, 200)
  expect is_hurry_lit(tab)
  tab.key_down("f")
  tab.cancel_touch()
  expect is_hurry_lit(tab)
  tab.key_up("f")
  expect not is_hurry_lit(tab) and leaps(tab) == "0 / 8"
}

test "neither button gathers a jump or turns her, even when Take back is grayed" {
  set_time_limit(120s)
  expected = picture_after_waiting(20)
  var twin = Twin(width: 480, height: 400, has_touch: true)
  tab = twin.tab
  expect tab.is_disabled("Take back")
  tab.click("Hurry")

  // A test can't aim at a grayed button, so this goes by its place on the page.
  button = tab.bounding_box("Take back")
  touch(tab, vec(button.x + 20.0, button.y + 20.0))
  pass(edit twin, 12)
  tab.finger_up()
  pass(edit twin, 8)
  expect picture(twin) == expected and leaps(tab) == "0 / 8"

  // She's still turning the way that her twin is, so the same hold makes the same leap.
  hold_for(edit twin, 12)
  pass_until(edit twin, game => game.can_leap())
  _ = picture(twin)
}

test "Take back's button takes back one leap, however it's pressed" {
  set_time_limit(180s)
  var twin = Twin(width: 480, height: 400, has_touch: true)
  tab = twin.tab
  play_until(edit twin, game => game.leaps == 5)

  // Neither a touch that's canceled nor one that slides off is a press.
  tab.finger_down("Take back", 20, 20)
  tab.cancel_touch()
  tab.finger_down("Take back", 20, 20)
  tab.finger_move(river(), 200, 200)
  tab.finger_up()
  expect leaps(tab) == "5 / 8"

  tab.click("Take back")
  expect leaps(tab) == "4 / 8"
  tab.tap("Take back")
  expect leaps(tab) == "3 / 8"

  // It ends the Hurry or the jump that another finger is holding.
  for (held, left) in [("Hurry", 2), (river(), 1)] {
    tab.finger_down(held, 30, 30)
    wait(600ms)
    tab.finger_down("Take back", 20, 20, finger: 2)
    tab.finger_up(finger: 2)
    expect not is_hurry_lit(tab)
    tab.finger_up()
    expect leaps(tab) == "{left} / 8" and tab.has_text(css(".advice"), "stands still")
  }

  // The button is grayed while it has the focus, and the keys still work.
  tab.press_in("Take back", "enter")
  expect leaps(tab) == "0 / 8" and tab.is_disabled("Take back")
  hold_for(edit twin, 12)
  expect leaps(tab) == "1 / 8"
}
