import test_tabs { TestColor, css, open_blank_tab, wait }
import ./forecast { forecast }
import ./game { is_aimed_at_water }
import ./plane { vec }
import ./test_helpers/pixels { color_at, is_dark, is_fur, is_pale_blue, is_white }
import ./test_helpers/reading { figures, leaps, load, result_summary, stars }
import ./test_helpers/screens { open_title }
import ./test_helpers/twin { Twin, leap_at_water, pass, pass_until, play_until, press, release }

with test_tabs

test "a cub is followed all the way home, and the stars are kept" {
  set_time_limit(180s)
  var twin = Twin(width: 480, height: 400)
  expect figures(twin.tab) == ["6 kg", "0 / 8", "3 of 3", "Pip is waiting"]

  // After this wait, the autopilot's way doesn't take it by the fish.
  pass(edit twin, 60)
  play_until(edit twin, game => game.family.carried() is not none)
  expect figures(twin.tab) == ["7 kg", "4 / 8", "3 of 3", "Pip is being carried"]
  expect twin.tab.is_visible("Carry Pip home. The ice now has to bear 7 kg.")

  play_until(edit twin, game => game.ending() is not none)
  tab = twin.tab
  expect figures(tab) == ["6 kg", "8 / 8", "3 of 3", "Pip is home"]

  wait(1.3s)
  expect result_summary(tab) == "It took 8 leaps and 0 swims."
  expect tab.texts(css(".feats .earned")).size == 3
  tab.click("On to Alder Bend")
  expect figures(tab) == ["6 kg", "0 / 17", "3 of 3", "Sorrel is waiting", "Rowan is waiting"]

  tab.reload()
  expect (stars(tab, 1), stars(tab, 2)) == ("3 of 3 stars", "0 of 3 stars")
  expect tab.is_focused("Play Alder Bend")
}

test "after two minutes on the last river, the page still shows its twin's game" {
  set_time_limit(300s)
  var twin = Twin(level: :last_ice, width: 480, height: 400)

  // With a fresh autopilot every five seconds, one press comes in the very frame that she lands.
  for round in 0..24 {
    play_until(edit twin, game => game.time > F64(round) * 5.0)
    expect leaps(twin.tab) == "{twin.game.leaps} / 50"
    if twin.game.can_leap() { expect is_fur(color_at(twin, twin.game.place())) }
  }

  expect twin.game.leaps > 20
}

test "a win with a swim saves two stars, for the river that was played" {
  set_time_limit(180s)
  var twin = Twin(level: :alder_bend, width: 480, height: 400)
  leap_at_water(edit twin)
  play_until(edit twin, game => game.family.home_count() == 1)
  play_until(edit twin, game => game.ending() is not none)
  expect twin.game.ending() == :all_home and twin.game.swims == 1 and twin.game.leaps <= 17

  wait(1.3s)
  expect twin.tab.texts(css(".feats li:not(.earned)")) == ["Missed: Dry paws"]
  twin.tab.reload()
  expect (stars(twin.tab, 1), stars(twin.tab, 2)) == ("0 of 3 stars", "2 of 3 stars")
}

test "the autopilot behind the title earns the player no stars" {
  set_time_limit(180s)
  tab = open_title()

  // It wins after about 22 seconds.
  wait(30s)
  expect stars(tab, 1) == "0 of 3 stars" and tab.stored(:local, "records") is none
}

test "a long gap between frames counts as a short one" {
  var twin = Twin()
  press(edit twin)
  pass(edit twin, 12)
  release(edit twin)
  twin.tab.set_frame_rate(2)
  wait(10s)
  for _ in 0..20 { twin.game.advance(0.05) }
  expect twin.game.fox is :riding(_) and is_fur(color_at(twin, twin.game.place()))
}

// A patch of this floe that's clear of its number.
fn color_of_floe(twin: Twin, capacity: Int) -> TestColor {
  floe = twin.game.ice.floes.first_where(it => it.capacity() == capacity)
    else panic("there's no such floe")
  color_at(twin, floe.motion.position + vec(0, 12))
}

test "ice is white, blue or dark by what it bears, and is judged afresh when she picks up a cub" {
  set_time_limit(180s)
  var twin = Twin(level: :clover_pool)
  pass(edit twin, 1)
  expect is_white(color_of_floe(twin, 13)) and is_pale_blue(color_of_floe(twin, 11))
  expect is_dark(color_of_floe(twin, 3))

  play_until(edit twin, game => game.family.carried() is not none)
  expect load(twin.tab) == "8 kg"
  expect is_white(color_of_floe(twin, 16)) and is_pale_blue(color_of_floe(twin, 13))
  expect is_pale_blue(color_of_floe(twin, 8)) and is_dark(color_of_floe(twin, 7))
}

test "a leap that would get her wet is marked in red" {
  var twin = Twin()
  press(edit twin)
  pass_until(edit twin, is_aimed_at_water)
  mark = forecast(twin.game)?.mark else panic("she isn't aiming")
  color = color_at(twin, mark + vec(7, 0))
  expect color.r > 220 and color.g < 110
}

test "saved stars that can't be read count as none, and the scoreboard fits a small phone" {
  tab = open_blank_tab()
  tab.resize(360, 640)
  tab.store(:local, "records", `{"stars":{"first_thaw":99}}`)
  tab.visit("/")
  expect stars(tab, 1) == "0 of 3 stars"
  tab.click(css("#river-6"))
  expect not tab.overflows_horizontally(css(".scoreboard"))
}

test "the Pause button is on the screen of a phone that's 320 pixels wide" {
  pause = Twin(level: :last_ice, width: 320, height: 568).tab.bounding_box("Pause")
  expect pause.x + pause.width <= 320.0
}

test "the whole scoreboard shows at every width, with five cubs and long figures" {
  set_time_limit(180s)
  var twin = Twin(level: :last_ice, width: 320, height: 400)

  // After this wait, the autopilot goes for a heavy cub early.
  pass(edit twin, 10)
  play_until(edit twin, game => game.leaps >= 10 and game.load() >= 10)
  tab = twin.tab
  tab.set_frame_rate(1)

  // The layout changes at 760 and at 1050, and has the least room from just there.
  for width in [320, 330, 344, 360, 375, 390, 412, 568, 759, 760, 1049, 1050] {
    tab.resize(width, 400)
    bar = tab.bounding_box(css(".scoreboard"))
    parts = tab.bounding_boxes(css(".cubs li, .scoreboard dl > div, .tools button"))
    expect parts.size == 10
    for i, part in parts {
      expect 0.0 <= part.x and part.x + part.width <= F64(width)
      expect 0.0 <= part.y and part.y + part.height <= bar.height
      expect not parts[..i].any(other => other.overlaps(part))
    }
  }
}
