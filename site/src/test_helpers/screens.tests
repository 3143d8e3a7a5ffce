// Opens the page at one screen or another.
import test_tabs { BrowserTab, open_blank_tab, wait }
import ./reading { open_dialog }
import ./twin { Twin, play_until, swim }

pub fn open_title() -> BrowserTab {
  tab = open_blank_tab()
  tab.resize(480, 400)
  tab.set_frame_rate(20)
  tab.visit("/")
  tab
}

pub fn on_a_phone() -> Twin { Twin(width: 390, height: 700, has_touch: true) }

pub type Screen = playing | paused | lost | won

// A game in which every button of this screen has something to do.
pub fn showing(screen: Screen) -> Twin {
  var twin = on_a_phone()
  match screen {
    :playing | :paused => for _ in 0..2 { swim(edit twin) }
    :lost => for _ in 0..3 { swim(edit twin) }
    :won => play_until(edit twin, game => game.ending() is not none)
  }

  if screen == :paused { twin.tab.press("escape") }
  if screen is :lost | :won { wait(1.3s) }
  expect (open_dialog(twin.tab) is none) == (screen == :playing)
  twin
}
