// A button for any screen but the title, where a tap makes no click (see pointer.stet).
import browser
import ./pointer

// It acts once for each press that begins on it and is let go there.
pub view Button(on.press, children: view(), ...button) {
  // The browser also gives a button the taps that only just miss it.
  live presses = pointer.presses(on.up: if value.is_inside or value.is_tap { on.press() })

  <button
    ...
    on.mount={@presses.follow(element)}
    // That leaves the clicks that no pointer made, such as Enter's.
    on.click={if event.click_count == 0 { on.press() }}
  >
    children()
  </button>
}
