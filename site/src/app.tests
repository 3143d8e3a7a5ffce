import test_tabs { BrowserTab, TestColor, css }
import ./forecast { forecast }
import ./plane { vec }
import ./twin { Twin, color_at, pass, play_until, press, release, river }

with test_tabs

fn is_fur(color: TestColor) -> Bool { color.r > 200 and 70 < color.g < 130 and color.b < 60 }

fn is_green(color: TestColor) -> Bool { color.g > color.r + 40 and color.g > color.b }

fn is_white(color: TestColor) -> Bool { color.r > 220 and color.g > 230 and color.b > 240 }

test "holding Space shows the piece that she'd keep, and letting go puts her on it" {
  var twin = Twin()
  bank = twin.game.place()
  expect is_fur(color_at(twin, bank))

  press(edit twin)
  pass(edit twin, 12)
  :ice(split) = forecast(twin.game)?.landing else panic("she isn't aiming at ice")
  kept = twin.game.ice.floes[split.footing.floe].motion.position - vec(0, 30)
  expect is_green(color_at(twin, kept))

  release(edit twin)
  pass(edit twin, 40)
  expect is_fur(color_at(twin, twin.game.place())) and not is_fur(color_at(twin, bank))
  expect is_white(color_at(twin, twin.game.ice.floes[0].motion.position + vec(0, 30)))
}

// The load, the leaps, the warmth and then each cub.
fn figures(tab: BrowserTab) -> List<Text> {
  tab.texts(css("#load, #leaps")) + [tab.name_of(css("#warmth"))] + tab.texts(css(".cubs li"))
}

test "the scoreboard follows a cub all the way home" {
  set_time_limit(120s)
  var twin = Twin()
  expect figures(twin.tab) == ["6 kg", "0 / 8", "3 of 3", "Pip is waiting"]

  play_until(edit twin, game => game.family.carried() is not none)
  expect figures(twin.tab) == ["7 kg", "4 / 8", "3 of 3", "Pip is being carried"]
  expect twin.tab.is_visible("Carry Pip home. The ice now has to bear 7 kg.")

  play_until(edit twin, game => game.ending() is not none)
  expect figures(twin.tab) == ["6 kg", "8 / 8", "3 of 3", "Pip is home"]
}
