// Which presses the buttons act on, in play and in the two dialogs.
import test_tabs { BrowserTab, css, wait }
import ../plane { Vec, distance, vec }
import ../test_helpers/hands {
  Control, crowd, let_go, middles, point, put_down, slide, tap_with_another, touch,
}
import ../test_helpers/pixels { picture, picture_after_waiting }
import ../test_helpers/reading {
  figures, focused_choice, highlighted_choice, is_hurry_lit, leaps, open_dialog, outcome, river,
}
import ../test_helpers/screens { Screen, on_a_phone, showing }
import ../test_helpers/twin { Twin, hold_for, pass, pass_until, play_until, swim, take_back }

with test_tabs

// These are found on the page, so a button that's added later is tried too.
fn buttons(tab: BrowserTab) -> List<Vec> {
  middles(tab, if open_dialog(tab) is none { "button" } else { "dialog button" })
}

// The outcome of each of a screen's buttons, in the page's order.
table outcomes(screen: Screen) -> List<Text> {
  :playing => ["muted", "Paused", "1 / 8", "2 / 8"]
  :paused  => ["2 / 8", "1 / 8", "0 / 8", "0 / 8", "title"]
  :lost    => ["2 / 8", "0 / 8", "0 / 8", "title"]
  :won     => ["0 / 17", "0 / 8", "title"]
}

test "every button acts on a tap, just once, whatever other fingers are down" {
  set_time_limit(600s)
  screen = each(Screen.all)
  (index, is_crowded) = (each(0..outcomes(screen).size), each(false, true))
  tab = showing(screen).tab
  places = buttons(tab)
  expect places.size == outcomes(screen).size

  if is_crowded { crowd(tab) }
  touch(tab, places[index], finger: 2)
  tab.finger_up(finger: 2)
  expect outcome(tab) == outcomes(screen)[index]

  if is_crowded {
    for finger in [1, 3] { tab.finger_up(finger: finger) }
  }

  expect outcome(tab) == outcomes(screen)[index]
}

test "a tap that only just misses Pause still presses it" {
  tab = on_a_phone().tab
  pause = tab.bounding_box("Pause")
  touch(tab, vec(pause.x + 20.0, pause.y + pause.height + 2.0))
  tab.finger_up()
  expect open_dialog(tab) == "Paused"
}

test "Take back's button takes back one leap, however it's pressed" {
  set_time_limit(180s)
  var twin = Twin(width: 480, height: 400, has_touch: true)
  tab = twin.tab
  play_until(edit twin, game => game.leaps == 5)

  // Neither a touch that's canceled nor one that slides off is a press.
  tab.finger_down("Take back", 20, 20)
  tab.cancel_touch()
  tab.finger_down("Take back", 20, 20)
  tab.finger_move(river(), 200, 200)
  tab.finger_up()
  expect leaps(tab) == "5 / 8"

  tab.click("Take back")
  expect leaps(tab) == "4 / 8"
  tab.tap("Take back")
  expect leaps(tab) == "3 / 8"

  // It ends the Hurry or the jump that another finger is holding.
  for (held, left) in [("Hurry", 2), (river(), 1)] {
    tab.finger_down(held, 30, 30)
    wait(600ms)
    tab.finger_down("Take back", 20, 20, finger: 2)
    tab.finger_up(finger: 2)
    expect not is_hurry_lit(tab)
    tab.finger_up()
    expect leaps(tab) == "{left} / 8" and tab.has_text(css(".advice"), "stands still")
  }

  // The button is grayed while it has the focus, and the keys still work.
  tab.press_in("Take back", "enter")
  expect leaps(tab) == "0 / 8" and tab.is_disabled("Take back")
  hold_for(edit twin, 12)
  expect leaps(tab) == "1 / 8"
}

test "neither button gathers a jump or turns her, even when Take back is grayed" {
  set_time_limit(120s)
  expected = picture_after_waiting(20)
  var twin = Twin(width: 480, height: 400, has_touch: true)
  tab = twin.tab
  expect tab.is_disabled("Take back")
  tab.click("Hurry")

  // A test can't aim at a grayed button, so this goes by its place on the page.
  button = tab.bounding_box("Take back")
  touch(tab, vec(button.x + 20.0, button.y + 20.0))
  pass(edit twin, 12)
  tab.finger_up()
  pass(edit twin, 8)
  expect picture(twin) == expected and leaps(tab) == "0 / 8"

  // She's still turning the way that her twin is, so the same hold makes the same leap.
  hold_for(edit twin, 12)
  pass_until(edit twin, game => game.can_leap())
  _ = picture(twin)
}

test "no button acts on a press that begins or ends anywhere else" {
  set_time_limit(300s)
  tab = showing(each(Screen.all)).tab
  before = tab.screen()
  places =
    buttons(tab) + middles(tab, if open_dialog(tab) is none { "canvas" } else { "dialog h2" })
  for from in places {
    for to in places.filter(place => place != from) {
      put_down(tab, :mouse, from)
      point(tab, to)
      tab.pointer_up()
      expect tab.screen() == before

      touch(tab, from)
      slide(tab, to)
      tab.finger_up()
      expect tab.screen() == before
    }
  }
}

test "a mouse that's pressed on Pause or Mute, and let go over Take back, presses neither" {
  var twin = on_a_phone()
  tab = twin.tab
  hold_for(edit twin, 12)
  pass(edit twin, 20)
  for button in ["Pause", "Mute"] {
    tab.point_at(button, 20, 20)
    tab.pointer_down()
    tab.point_at("Take back", 20, 20)
    tab.pointer_up()
    expect leaps(tab) == "1 / 8" and open_dialog(tab) is none and tab.is_visible("Mute")
  }

  tab.click("Take back")
  expect leaps(tab) == "0 / 8"
}

test "a right click presses no button" {
  var twin = Twin(width: 480, height: 400)
  tab = twin.tab
  swim(edit twin)
  for button in ["Take back", "Mute", "Pause"] {
    tab.right_click(button)
    expect leaps(tab) == "1 / 8" and tab.is_visible("Mute") and open_dialog(tab) is none
  }
}

test "a press that Take back was grayed for takes nothing back" {
  var twin = on_a_phone()
  tab = twin.tab
  pointer = each(Control.mouse, Control.finger)
  put_down(tab, pointer, middles(tab, "button:disabled")[0])
  hold_for(edit twin, 12)
  let_go(tab, pointer)
  expect leaps(tab) == "1 / 8"
}

test "with a finger on Hurry, another can mute, pause and carry on" {
  set_time_limit(120s)
  var twin = on_a_phone()
  pass(edit twin, 20)
  expected = picture(twin)
  twin.tab.close()

  twin = on_a_phone()
  tab = twin.tab
  tab.finger_down("Hurry", 20, 20)
  tap_with_another(tab, "Mute")
  expect tab.is_visible("Unmute") and is_hurry_lit(tab)
  tap_with_another(tab, "Pause")
  expect open_dialog(tab) == "Paused" and not is_hurry_lit(tab)
  tap_with_another(tab, "Carry on")
  expect open_dialog(tab) is none and not is_hurry_lit(tab)

  pass(edit twin, 20)
  expect picture(twin) == expected
  tab.finger_up()
  tab.tap("Unmute")
  expect tab.is_visible("Mute")
}

test "while a finger gathers a jump, another's tap on Pause calls it off, and one on Mute doesn't" {
  tab = on_a_phone().tab
  tab.finger_down(river(), 111, 430)
  wait(600ms)
  tap_with_another(tab, "Pause")
  tab.finger_up()
  expect open_dialog(tab) == "Paused"
  tab.tap("Carry on")

  // If she were still crouching, this tap would let her go.
  tab.press("space")
  expect open_dialog(tab) is none and leaps(tab) == "0 / 8"

  tab.finger_down(river(), 111, 430)
  wait(600ms)
  tap_with_another(tab, "Mute")
  expect tab.is_visible("Unmute") and leaps(tab) == "0 / 8"
  tab.finger_up()
  expect leaps(tab) == "1 / 8"
}

test "a finger that's still on Hurry doesn't stop a tap on the result's Take back" {
  set_time_limit(120s)
  var twin = on_a_phone()
  tab = twin.tab
  for _ in 0..3 { swim(edit twin) }
  tab.finger_down("Hurry", 20, 20)
  wait(1.3s)
  tap_with_another(tab, css("dialog button", text: "Take back"))
  expect open_dialog(tab) is none and leaps(tab) == "2 / 8"
}

test "once a dialog has opened, a finger that was on Mute still mutes, and Take back's does nothing" {
  var twin = on_a_phone()
  tab = twin.tab
  swim(edit twin)
  tab.finger_down("Mute", 20, 20)
  tab.finger_down("Take back", 20, 20, finger: 2)
  tab.press("escape")
  for finger in [1, 2] { tab.finger_up(finger: finger) }
  expect open_dialog(tab) == "Paused" and leaps(tab) == "1 / 8"
  expect tab.stored(:local, "is_muted") == "true"
}

test "a press that began before a dialog opened does nothing in it, and doesn't move its focus" {
  set_time_limit(300s)
  (screen, pointer) = (each(Screen.paused, Screen.lost), each(Control.mouse, Control.finger))
  var twin = showing(screen)
  tab = twin.tab

  // The river is pressed wherever a part of the dialog will be, and above it.
  for place in middles(tab, "button, dialog h2") + [vec(111, 80)] {
    take_back(edit twin)
    swim(edit twin)
    put_down(tab, pointer, place)
    if screen == :paused { tab.press("escape") } else { wait(1.3s) }

    before = (tab.texts(css("dialog")), focused_choice(tab), figures(tab))
    expect before.0.size == 1
    let_go(tab, pointer)
    expect (tab.texts(css("dialog")), focused_choice(tab), figures(tab)) == before
  }
}

test "a finger that's on the river as a loss's result opens presses nothing in it" {
  set_time_limit(180s)
  (x, hold) = (each(111.0, 279.0), each(300ms, 2.5s))
  var twin = on_a_phone()
  tab = twin.tab
  for _ in 0..3 { swim(edit twin) }
  wait(1s)
  tab.finger_down(river(), x, 430)
  wait(hold)
  tab.finger_up()
  expect open_dialog(tab) == "Too cold to go on" and leaps(tab) == "3 / 8"

  tab.tap("Try again")
  expect open_dialog(tab) is none and leaps(tab) == "0 / 8"
}

test "a finger on the river presses nothing in a win's result, and Space goes on to the next river" {
  set_time_limit(180s)
  earlier = showing(:won).tab
  [place] = middles(earlier, "dialog .primary") else panic("one button is highlighted")
  expect highlighted_choice(earlier) == "On to Alder Bend"
  earlier.close()

  var twin = on_a_phone()
  tab = twin.tab
  play_until(edit twin, game => game.ending() is not none)
  wait(1s)
  tab.finger_down(river(), place.x, place.y)
  wait(300ms)
  tab.finger_up()
  expect open_dialog(tab) == "Safe in the den"

  tab.press("space")
  expect tab.texts(css("h1")) == ["2 Alder Bend"] and leaps(tab) == "0 / 17"
}

test "a finger that's on a dialog as it closes presses nothing on the title" {
  set_time_limit(120s)
  tab = showing(:won).tab
  touch(tab, vec(195, 640))
  tab.press("escape")
  expect middles(tab, "button.river").any(place => distance(place, vec(195, 640)) < 25.0)
  tab.finger_up()
  expect outcome(tab) == "title"
}
