// The keys that pause, start over and mute, and keys that are held down.
import test_tabs { wait }
import ../test_helpers/hands { leap_with_space }
import ../test_helpers/reading { leaps }
import ../test_helpers/twin { Twin }

with test_tabs

test "Escape pauses and carries on, and R starts over even from the dialog" {
  tab = Twin(width: 480, height: 400).tab
  leap_with_space(tab)
  tab.press("escape")
  expect tab.is_visible("Paused")
  tab.press("escape")
  expect not tab.is_visible("Paused") and leaps(tab) == "1 / 8"

  tab.press("escape")
  tab.press("r")
  expect not tab.is_visible("Paused") and leaps(tab) == "0 / 8"
}

test "muting is remembered, and Space jumps without pressing the focused button" {
  tab = Twin(width: 480, height: 400).tab
  tab.click("Mute")
  leap_with_space(tab)
  expect leaps(tab) == "1 / 8" and tab.is_visible("Unmute")

  tab.reload()
  tab.press("space")
  expect tab.is_visible("Unmute")
  tab.press("m")
  expect tab.is_visible("Mute")
}

test "a game stays paused when Escape is held down" {
  tab = Twin(width: 480, height: 400).tab
  tab.key_down("escape")
  wait(500ms)
  tab.key_repeat("escape")
  tab.key_up("escape")
  wait(500ms)
  expect tab.is_visible("Paused")
}

test "a key that's held down does no more than its first press did" {
  set_time_limit(120s)
  tab = Twin(width: 480, height: 400).tab
  (key, control) = each(
    ("escape", "Pause"),
    ("enter", "Pause"),
    ("enter", "Mute"),
    ("m", "Pause"),
    ("escape", "Carry on"),
    ("enter", "Carry on"),
    ("enter", "All rivers"),
    ("m", "Carry on"),
  )
  if control is "Carry on" | "All rivers" { tab.click("Pause") }
  tab.focus(control)
  before = tab.screen()
  tab.key_down(key)
  wait(500ms)
  after_press = tab.screen()
  expect after_press != before

  for _ in 0..2 {
    tab.key_repeat(key)
    wait(300ms)
    expect tab.screen() == after_press
  }
}
