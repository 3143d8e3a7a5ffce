// A button that follows each pointer for itself. The browser's click won't do: a tap makes none while
// another finger is down, and otherwise makes one on whatever has come under it since it began.
import ./plane { Vec, distance, vec }

// It acts once for each press that begins on it and is let go there.
pub view Button(on.press, children: view(), disabled: Bool = false, ...button) {
  // Where each pointer that's holding it came down.
  var starts = Map<Int, Vec>()

  <button
    ...
    disabled={disabled}
    on.pointerdown={if event.button == 0 and not disabled { @starts[event.id] = place_of(event) }}
    // Listening for moves keeps the pointer with the button, even if it's let go outside.
    on.pointermove={}
    on.pointerup={
      start = @starts.get(event.id) else return
      // The browser also gives a button the taps that only just miss it.
      if is_inside(event) or (event.touch and is_tap(start, event)) { on.press() }
    }
    on.lostpointercapture={_ = @starts.swap_remove(event.id)}
    // That leaves the clicks that no pointer made, such as Enter's.
    on.click={if event.click_count == 0 { on.press() }}
  >
    children()
  </button>
}

fn place_of(event: PointerEvent) -> Vec { vec(event.client_x, event.client_y) }

fn is_inside(event: PointerEvent) -> Bool {
  0.0 <= event.x <= event.width and 0.0 <= event.y <= event.height
}

// A finger that has moved fewer pixels than this has tapped, and not slid.
const shortest_slide = 15.0

fn is_tap(start: Vec, lift: PointerEvent) -> Bool { distance(start, place_of(lift)) < shortest_slide }
