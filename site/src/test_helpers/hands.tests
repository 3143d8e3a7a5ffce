// What a player does to the page, with the keyboard, the mouse and their fingers.
import test_tabs { BrowserTab, css, wait }
import ./reading { open_dialog }
import ../plane { Vec, vec }

// A palm is a touch that the browser cancels.
pub type Control = space | mouse | finger | palm

// A place is in the window's pixels. Space needs none.
pub fn put_down(tab: BrowserTab, control: Control, place: Vec) {
  match control {
    :space => tab.key_down("space")
    :mouse => {
      point(tab, place)
      tab.pointer_down()
    }
    :finger | :palm => touch(tab, place)
  }
}

pub fn let_go(tab: BrowserTab, control: Control) {
  match control {
    :space => tab.key_up("space")
    :mouse => tab.pointer_up()
    :finger => tab.finger_up()
    :palm => tab.cancel_touch()
  }
}

pub fn point(tab: BrowserTab, place: Vec) {
  (front, at) = locate(tab, place)
  tab.point_at(front, at.x, at.y)
}

pub fn touch(tab: BrowserTab, place: Vec, finger: Int = 1) {
  (front, at) = locate(tab, place)
  tab.finger_down(front, at.x, at.y, finger: finger)
}

pub fn slide(tab: BrowserTab, place: Vec) {
  (front, at) = locate(tab, place)
  tab.finger_move(front, at.x, at.y)
}

// A step has to give its place within whatever is in front.
fn locate(tab: BrowserTab, place: Vec) -> (Text, Vec) {
  front = css(if open_dialog(tab) is none { "main" } else { "dialog" })
  box = tab.bounding_box(front)
  (front, place - vec(box.x, box.y))
}

pub fn middles(tab: BrowserTab, selector: Str) -> List<Vec> {
  tab.bounding_boxes(css(selector)).map(it => vec(it.x + it.width / 2.0, it.y + it.height / 2.0))
}

// A second finger comes and goes, and leaves the first where it is.
pub fn tap_with_another(tab: BrowserTab, button: Str) {
  tab.finger_down(button, 20, 20, finger: 2)
  tab.finger_up(finger: 2)
}

// One finger slides about and stays down, and another rests where Hurry is.
pub fn crowd(tab: BrowserTab) {
  [place] = middles(tab, if open_dialog(tab) is none { "canvas" } else { "dialog h2" })
    else panic("there's one river, and a dialog has one heading")
  touch(tab, place)
  slide(tab, place + vec(0, 40))
  touch(tab, vec(354, 668), finger: 3)
}

pub fn choose(tab: BrowserTab, choice: Str) { tab.click(css("dialog button", text: choice)) }

// At the start of First Thaw, this lands her on ice. It doesn't keep a twin in step.
pub fn leap_with_space(tab: BrowserTab) {
  tab.key_down("space")
  wait(600ms)
  tab.key_up("space")
}

pub fn look_away(tab: BrowserTab) {
  tab.hide()
  tab.show()
}
