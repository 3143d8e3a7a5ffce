// Which presses the buttons act on, in play and in the two dialogs.
import test_tabs { BrowserTab, css }
import ./twin { Twin, figures, hold_for, pass }

with test_tabs

fn on_a_phone() -> Twin { Twin(width: 390, height: 700, has_touch: true) }

fn leaps(tab: BrowserTab) -> Text { figures(tab)[1] }

fn open_dialog(tab: BrowserTab) -> Text? { tab.texts(css("dialog h2")).first() }

test "a mouse that's pressed on Pause or Mute, and let go over Take back, presses neither" {
  var twin = on_a_phone()
  tab = twin.tab
  hold_for(edit twin, 12)
  pass(edit twin, 20)
  for button in ["Pause", "Mute"] {
    tab.point_at(button, 20, 20)
    tab.pointer_down()
    tab.point_at("Take back", 20, 20)
    tab.pointer_up()
    expect leaps(tab) == "1 / 8" and open_dialog(tab) is none and tab.is_visible("Mute")
  }

  tab.click("Take back")
  expect leaps(tab) == "0 / 8"
}
