// How the page follows the mouse, fingers and pens.
//
// Left to itself, the browser turns touches into clicks and scrolls, and neither suits a game
// that's played with two thumbs. A tap makes no click while another finger is down, and otherwise
// clicks and focuses whatever has come under it since it began. Once a finger slides, the browser
// takes it for a scroll, and reports no other until it has lifted.
//
// So outside the title, `Page` calls `keep_from_browser` for each touch, and the page does those
// jobs itself:
// - Whatever can be pressed follows its own `presses`, in place of hearing clicks. That's the
//   river, Hurry, a dialog's backdrop and each `Button`. A new button has to be a `Button` too.
// - A dialog that's too tall is scrolled by `let_fingers_scroll`.
//
// The title scrolls as any page does, so it leaves touches to the browser, and has plain buttons.
import browser
import ./plane { Vec, distance, vec }

pub fn keep_from_browser(touch: BasicEvent) { touch.prevent_default() }

// An element can be pressed on its face, and a dialog on the backdrop that's round it.
pub type Area = face | backdrop

// A pointer that has been let go. A tap is a finger or a pen that's about where it came down.
pub data Lift { id: Int, is_inside: Bool, is_tap: Bool }

// A finger that has moved fewer pixels than this has tapped, and not slid.
const shortest_slide = 15.0

// The presses on one element. Each begins with `on.down`, and ends with either `on.up` or
// `on.cancel`, wherever its pointer has gone by then. The element's `on.mount` calls `follow`.
pub helper presses(on.down: Int, on.up: Lift, on.cancel: Int) {
  // Where each pointer came down, by its id.
  var starts = Map<Int, Vec>()

  pub fn follow(element: HTMLElement, area: Area = :face) {
    element.on_pointerdown(event => {
      if not begins_press(event, element, area) { return }

      // This keeps the pointer with the element, even if it's let go outside.
      element.set_pointer_capture(event.pointer_id)
      @starts[event.pointer_id] = place_of(event)
      on.down(event.pointer_id)
    })

    // A move mustn't scroll a dialog, or a button would follow the finger that's sliding off it.
    element.on_pointermove(event => event.stop_propagation())
    element.on_pointerup(event => {
      start = @starts.swap_remove(event.pointer_id) else return
      is_tap = not is_mouse(event) and distance(start, place_of(event)) < shortest_slide
      on.up(Lift { id: event.pointer_id, is_inside: is_inside(event, element), is_tap })
    })

    element.on_pointercancel(event => cancel(event.pointer_id))
    element.on_lostpointercapture(event => cancel(event.pointer_id))
  }

  fn cancel(id: Int) {
    if @starts.swap_remove(id) is not none { on.cancel(id) }
  }
}

fn begins_press(event: browser.PointerEvent, element: HTMLElement, area: Area) -> Bool {
  match area {
    :face => event.button == 0 and not element.matches(":disabled")

    // The mouse still clicks, and a dialog hears that for itself.
    :backdrop => not is_mouse(event) and event.target == element and not is_inside(event, element)
  }
}

pub fn let_fingers_scroll(panel: HTMLElement) {
  panel.on_pointermove(event => {
    if not is_mouse(event) and event.buttons != 0 { panel.scroll_top -= event.movement_y }
  })
}

fn is_mouse(event: browser.PointerEvent) -> Bool { event.pointer_type == "mouse" }

fn place_of(event: browser.PointerEvent) -> Vec { vec(event.client_x, event.client_y) }

fn is_inside(event: browser.PointerEvent, element: HTMLElement) -> Bool {
  box = element.get_bounding_client_rect()
  box.left <= event.client_x <= box.right and box.top <= event.client_y <= box.bottom
}
