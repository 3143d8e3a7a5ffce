import test_tabs { TestColor, css, open_blank_tab, wait }
import ./forecast { forecast }
import ./game { is_aimed_at_water }
import ./plane { vec }
import ./test_helpers/hands { Control, leap_with_space, let_go, look_away, put_down }
import ./test_helpers/pixels { color_at, is_dark, is_fur, is_green, is_pale_blue, is_white }
import ./test_helpers/reading { figures, leaps, load, result_summary, river, stars, warmth }
import ./test_helpers/twin { Twin, leap_at_water, pass, pass_until, play_until, press, release }

with test_tabs

test "holding Space shows the piece that she'd keep, and letting go puts her on it" {
  var twin = Twin()
  bank = twin.game.place()
  expect is_fur(color_at(twin, bank))

  press(edit twin)
  pass(edit twin, 12)
  :ice(split) = forecast(twin.game)?.landing else panic("she isn't aiming at ice")
  kept = twin.game.ice.floes[split.footing.floe].motion.position - vec(0, 30)
  expect is_green(color_at(twin, kept))

  release(edit twin)
  pass(edit twin, 40)
  expect is_fur(color_at(twin, twin.game.place())) and not is_fur(color_at(twin, bank))
  expect is_white(color_at(twin, twin.game.ice.floes[0].motion.position + vec(0, 30)))
}

test "a cub is followed all the way home, and the stars are kept" {
  set_time_limit(180s)
  var twin = Twin(width: 480, height: 400)
  expect figures(twin.tab) == ["6 kg", "0 / 8", "3 of 3", "Pip is waiting"]

  // After this wait, the autopilot's way doesn't take it by the fish.
  pass(edit twin, 60)
  play_until(edit twin, game => game.family.carried() is not none)
  expect figures(twin.tab) == ["7 kg", "4 / 8", "3 of 3", "Pip is being carried"]
  expect twin.tab.is_visible("Carry Pip home. The ice now has to bear 7 kg.")

  play_until(edit twin, game => game.ending() is not none)
  tab = twin.tab
  expect figures(tab) == ["6 kg", "8 / 8", "3 of 3", "Pip is home"]

  wait(1.3s)
  expect result_summary(tab) == "It took 8 leaps and 0 swims."
  expect tab.texts(css(".feats .earned")).size == 3
  tab.click("On to Alder Bend")
  expect figures(tab) == ["6 kg", "0 / 17", "3 of 3", "Sorrel is waiting", "Rowan is waiting"]

  tab.reload()
  expect (stars(tab, 1), stars(tab, 2)) == ("3 of 3 stars", "0 of 3 stars")
  expect tab.is_focused("Play Alder Bend")
}

test "after two minutes on the last river, the page still shows its twin's game" {
  set_time_limit(300s)
  var twin = Twin(level: :last_ice, width: 480, height: 400)

  // With a fresh autopilot every five seconds, one press comes in the very frame that she lands.
  for round in 0..24 {
    play_until(edit twin, game => game.time > F64(round) * 5.0)
    expect leaps(twin.tab) == "{twin.game.leaps} / 50"
    if twin.game.can_leap() { expect is_fur(color_at(twin, twin.game.place())) }
  }

  expect twin.game.leaps > 20
}

test "three swims end the game with no stars, and it can be tried again" {
  set_time_limit(180s)
  var twin = Twin(width: 480, height: 400)
  tab = twin.tab
  for left in [2, 1, 0] {
    leap_at_water(edit twin)
    pass_until(edit twin, game => game.fox is :swimming(_))
    expect tab.is_visible("Open water! She swims back. Take back (Z) undoes it.")
    expect warmth(tab) == "{left} of 3"
    pass_until(edit twin, game => game.fox is :watching(_))
  }

  wait(1.3s)
  expect tab.is_visible("Too cold to go on") and tab.stored(:local, "records") is none
  tab.click("Try again")
  expect figures(tab) == ["6 kg", "0 / 8", "3 of 3", "Pip is waiting"]
}

test "a win with a swim saves two stars, for the river that was played" {
  set_time_limit(180s)
  var twin = Twin(level: :alder_bend, width: 480, height: 400)
  leap_at_water(edit twin)
  play_until(edit twin, game => game.family.home_count() == 1)
  play_until(edit twin, game => game.ending() is not none)
  expect twin.game.ending() == :all_home and twin.game.swims == 1 and twin.game.leaps <= 17

  wait(1.3s)
  expect twin.tab.texts(css(".feats li:not(.earned)")) == ["Missed: Dry paws"]
  twin.tab.reload()
  expect (stars(twin.tab, 1), stars(twin.tab, 2)) == ("0 of 3 stars", "2 of 3 stars")
}

test "the autopilot behind the title earns the player no stars" {
  set_time_limit(180s)
  tab = open_blank_tab()
  tab.resize(480, 400)
  tab.set_frame_rate(20)
  tab.visit("/")

  // It wins after about 22 seconds.
  wait(30s)
  expect stars(tab, 1) == "0 of 3 stars" and tab.stored(:local, "records") is none
}

test "a long gap between frames counts as a short one" {
  var twin = Twin()
  press(edit twin)
  pass(edit twin, 12)
  release(edit twin)
  twin.tab.set_frame_rate(2)
  wait(10s)
  for _ in 0..20 { twin.game.advance(0.05) }
  expect twin.game.fox is :riding(_) and is_fur(color_at(twin, twin.game.place()))
}

test "a jump that's interrupted never happens, and the next one works" {
  tab = Twin(width: 480, height: 400).tab
  tab.key_down("space")
  wait(600ms)
  if each(true, false) { tab.click("Pause") } else { look_away(tab) }
  tab.key_repeat("space")
  tab.key_up("space")
  tab.click("Carry on")
  wait(200ms)

  // If she were still crouching, this tap would let her go.
  tab.press("space")
  expect leaps(tab) == "0 / 8"

  leap_with_space(tab)
  expect leaps(tab) == "1 / 8" and not tab.is_visible("Paused")
}

test "nothing moves while the game is paused" {
  var twin = Twin()
  press(edit twin)
  pass(edit twin, 12)
  release(edit twin)
  pass(edit twin, 4)
  twin.tab.click("Pause")
  wait(1s)
  twin.tab.click("Carry on")
  pass(edit twin, 24)
  expect is_fur(color_at(twin, twin.game.place()))
}

test "only the finger that began a jump ends it, and a canceled touch doesn't" {
  tab = Twin(width: 390, height: 600, has_touch: true).tab
  tab.finger_down(river(), 100, 300)
  wait(600ms)
  tab.cancel_touch()
  wait(100ms)
  expect leaps(tab) == "0 / 8"

  tab.finger_down(river(), 100, 300)
  wait(600ms)
  tab.finger_down(river(), 200, 300, finger: 2)
  tab.finger_up(finger: 2)
  expect leaps(tab) == "0 / 8"
  tab.finger_up()
  expect leaps(tab) == "1 / 8"
}

test "a mouse that's let go over the Pause button still leaps" {
  tab = Twin(width: 480, height: 400).tab
  tab.point_at(river(), 200, 200)
  tab.pointer_down()
  wait(600ms)
  tab.point_at("Pause", 10, 10)
  tab.pointer_up()
  expect leaps(tab) == "1 / 8"
}

test "Space that's pressed in mid air starts the next jump once she has landed" {
  tab = Twin(width: 480, height: 400).tab
  leap_with_space(tab)
  tab.key_down("space")
  wait(1s)
  tab.key_up("space")
  expect leaps(tab) == "2 / 8"
}

test "Escape pauses and carries on, and R starts over even from the dialog" {
  tab = Twin(width: 480, height: 400).tab
  leap_with_space(tab)
  tab.press("escape")
  expect tab.is_visible("Paused")
  tab.press("escape")
  expect not tab.is_visible("Paused") and leaps(tab) == "1 / 8"

  tab.press("escape")
  tab.press("r")
  expect not tab.is_visible("Paused") and leaps(tab) == "0 / 8"
}

test "muting is remembered, and Space jumps without pressing the focused button" {
  tab = Twin(width: 480, height: 400).tab
  tab.click("Mute")
  leap_with_space(tab)
  expect leaps(tab) == "1 / 8" and tab.is_visible("Unmute")

  tab.reload()
  tab.press("space")
  expect tab.is_visible("Unmute")
  tab.press("m")
  expect tab.is_visible("Mute")
}

// A patch of this floe that's clear of its number.
fn color_of_floe(twin: Twin, capacity: Int) -> TestColor {
  floe = twin.game.ice.floes.first_where(it => it.capacity() == capacity)
    else panic("there's no such floe")
  color_at(twin, floe.motion.position + vec(0, 12))
}

test "ice is white, blue or dark by what it bears, and is judged afresh when she picks up a cub" {
  set_time_limit(180s)
  var twin = Twin(level: :clover_pool)
  pass(edit twin, 1)
  expect is_white(color_of_floe(twin, 13)) and is_pale_blue(color_of_floe(twin, 11))
  expect is_dark(color_of_floe(twin, 3))

  play_until(edit twin, game => game.family.carried() is not none)
  expect load(twin.tab) == "8 kg"
  expect is_white(color_of_floe(twin, 16)) and is_pale_blue(color_of_floe(twin, 13))
  expect is_pale_blue(color_of_floe(twin, 8)) and is_dark(color_of_floe(twin, 7))
}

test "a leap that would get her wet is marked in red" {
  var twin = Twin()
  press(edit twin)
  pass_until(edit twin, is_aimed_at_water)
  mark = forecast(twin.game)?.mark else panic("she isn't aiming")
  color = color_at(twin, mark + vec(7, 0))
  expect color.r > 220 and color.g < 110
}

test "saved stars that can't be read count as none, and the scoreboard fits a small phone" {
  tab = open_blank_tab()
  tab.resize(360, 640)
  tab.store(:local, "records", `{"stars":{"first_thaw":99}}`)
  tab.visit("/")
  expect stars(tab, 1) == "0 of 3 stars"
  tab.click(css("#river-6"))
  expect not tab.overflows_horizontally(css(".scoreboard"))
}

test "the Pause button is on the screen of a phone that's 320 pixels wide" {
  pause = Twin(level: :last_ice, width: 320, height: 568).tab.bounding_box("Pause")
  expect pause.x + pause.width <= 320.0
}

test "the whole scoreboard shows at every width, with five cubs and long figures" {
  set_time_limit(180s)
  var twin = Twin(level: :last_ice, width: 320, height: 400)

  // After this wait, the autopilot goes for a heavy cub early.
  pass(edit twin, 10)
  play_until(edit twin, game => game.leaps >= 10 and game.load() >= 10)
  tab = twin.tab
  tab.set_frame_rate(1)

  // The layout changes at 760 and at 1050, and has the least room from just there.
  for width in [320, 330, 344, 360, 375, 390, 412, 568, 759, 760, 1049, 1050] {
    tab.resize(width, 400)
    bar = tab.bounding_box(css(".scoreboard"))
    parts = tab.bounding_boxes(css(".cubs li, .scoreboard dl > div, .tools button"))
    expect parts.size == 10
    for i, part in parts {
      expect 0.0 <= part.x and part.x + part.width <= F64(width)
      expect 0.0 <= part.y and part.y + part.height <= bar.height
      expect not parts[..i].any(other => other.overlaps(part))
    }
  }
}

test "a game stays paused when Escape is held down" {
  tab = Twin(width: 480, height: 400).tab
  tab.key_down("escape")
  wait(500ms)
  tab.key_repeat("escape")
  tab.key_up("escape")
  wait(500ms)
  expect tab.is_visible("Paused")
}

test "a key that's held down does no more than its first press did" {
  set_time_limit(120s)
  tab = Twin(width: 480, height: 400).tab
  (key, control) = each(
    ("escape", "Pause"),
    ("enter", "Pause"),
    ("enter", "Mute"),
    ("m", "Pause"),
    ("escape", "Carry on"),
    ("enter", "Carry on"),
    ("enter", "All rivers"),
    ("m", "Carry on"),
  )
  if control is "Carry on" | "All rivers" { tab.click("Pause") }
  tab.focus(control)
  before = tab.screen()
  tab.key_down(key)
  wait(500ms)
  after_press = tab.screen()
  expect after_press != before

  for _ in 0..2 {
    tab.key_repeat(key)
    wait(300ms)
    expect tab.screen() == after_press
  }
}

test "a palm that brushes the screen doesn't call off a jump that Space is gathering" {
  tab = Twin(width: 480, height: 400, has_touch: true).tab
  tab.key_down("space")
  wait(600ms)
  tab.finger_down(river(), 100, 300)
  tab.cancel_touch()
  tab.key_up("space")
  expect leaps(tab) == "1 / 8"
}

test "a jump is ended by whatever began it, and by nothing else that comes and goes" {
  set_time_limit(120s)
  (holder, other) = (each(Control.all), each(Control.all))

  // A test can only cancel every touch at once, so two fingers have a test of their own.
  if holder == other or (holder is :finger | :palm and other is :finger | :palm) { return }
  tab = Twin(width: 480, height: 400, has_touch: true).tab
  put_down(tab, holder, vec(200, 200))
  wait(600ms)
  put_down(tab, other, vec(100, 300))
  let_go(tab, other)
  expect leaps(tab) == "0 / 8"
  let_go(tab, holder)
  expect leaps(tab) == if holder == :palm { "0 / 8" } else { "1 / 8" }
}
