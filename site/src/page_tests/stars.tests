// The stars that a game on the page earns, and how they're saved.
import test_tabs { css, open_blank_tab, wait }
import ../level { Level }
import ../test_helpers/reading { figures, leaps, open_dialog, result_summary, stars }
import ../test_helpers/screens { open_title }
import ../test_helpers/twin { Twin, hold_for, leap_at_water, pass, play_until }

with test_tabs

test "a cub is followed all the way home, and the stars are kept" {
  set_time_limit(180s)
  var twin = Twin(width: 480, height: 400)
  expect figures(twin.tab) == ["6 kg", "0 / 8", "3 of 3", "Pip is waiting"]

  // After this wait, the autopilot's way doesn't take it by the fish.
  pass(edit twin, 60)
  play_until(edit twin, game => game.family.carried() is not none)
  expect figures(twin.tab) == ["7 kg", "4 / 8", "3 of 3", "Pip is being carried"]
  expect twin.tab.is_visible("Carry Pip home. The ice now has to bear 7 kg.")

  play_until(edit twin, game => game.ending() is not none)
  tab = twin.tab
  expect figures(tab) == ["6 kg", "8 / 8", "3 of 3", "Pip is home"]

  wait(1.3s)
  expect result_summary(tab) == "It took 8 leaps and 0 swims."
  expect tab.texts(css(".feats .earned")).size == 3
  tab.click("On to Alder Bend")
  expect figures(tab) == ["6 kg", "0 / 17", "3 of 3", "Sorrel is waiting", "Rowan is waiting"]

  tab.reload()
  expect (stars(tab, 1), stars(tab, 2)) == ("3 of 3 stars", "0 of 3 stars")
  expect tab.is_focused("Play Alder Bend")
}

test "a win with a swim saves two stars, for the river that was played" {
  set_time_limit(180s)
  var twin = Twin(level: :alder_bend, width: 480, height: 400)
  leap_at_water(edit twin)
  play_until(edit twin, game => game.family.home_count() == 1)
  play_until(edit twin, game => game.ending() is not none)
  expect twin.game.ending() == :all_home and twin.game.swims == 1 and twin.game.leaps <= 17

  wait(1.3s)
  expect twin.tab.texts(css(".feats li:not(.earned)")) == ["Missed: Dry paws"]
  twin.tab.reload()
  expect (stars(twin.tab, 1), stars(twin.tab, 2)) == ("0 of 3 stars", "2 of 3 stars")
}

test "R just after a win keeps its stars, and the result never opens" {
  set_time_limit(180s)
  var twin = Twin(width: 480, height: 400)
  tab = twin.tab
  play_until(edit twin, game => game.ending() is not none)
  wait(500ms)
  expect open_dialog(tab) is none and leaps(tab) == "8 / 8"
  tab.press("r")
  wait(2s)
  expect open_dialog(tab) is none and leaps(tab) == "0 / 8"

  tab.reload()
  expect stars(tab, 1) == "3 of 3 stars"
}

test "starting afresh forgets what was taken back, and Hurry costs no star" {
  set_time_limit(180s)
  var twin = Twin(width: 480, height: 400)
  tab = twin.tab
  hold_for(edit twin, 12)
  tab.press("z")
  tab.press("r")
  twin.game = Level.first_thaw.start()
  play_until(edit twin, game => game.fox is :trotting(way) and way.bank == :home)
  tab.key_down("f")
  wait(3s)
  expect result_summary(tab) == "It took 8 leaps and 0 swims. There's fish for supper."
  expect tab.stored(:local, "records") == `{"stars":{"first_thaw":3}}`
}

test "the autopilot behind the title earns the player no stars" {
  set_time_limit(180s)
  tab = open_title()

  // It wins after about 22 seconds.
  wait(30s)
  expect stars(tab, 1) == "0 of 3 stars" and tab.stored(:local, "records") is none
}

test "saved stars that can't be read count as none" {
  tab = open_blank_tab()
  tab.resize(360, 640)
  tab.store(:local, "records", `{"stars":{"first_thaw":99}}`)
  tab.visit("/")
  expect stars(tab, 1) == "0 of 3 stars"
  tab.click(css("#river-6"))
  expect leaps(tab) == "0 / 50"
}
