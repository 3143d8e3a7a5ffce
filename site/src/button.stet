// A button that follows each pointer for itself. The browser's click won't do: a tap makes none
// while another finger is down, and otherwise makes one on whatever has come under it since it
// began.
import ./presses { Presses, is_inside }

// It acts once for each press that begins on it and is let go there.
pub view Button(on.press, children: view(), disabled: Bool = false, ...button) {
  var presses = Presses()

  <button
    ...
    disabled={disabled}
    on.pointerdown={if event.button == 0 and not disabled { @presses.begin(event) }}
    // Listening for moves keeps the pointer with the button, even if it's let go outside. They
    // mustn't scroll a dialog, or the button would follow a finger that's trying to slide off it.
    on.pointermove={event.stop_propagation()}
    on.pointerup={
      // The browser also gives a button the taps that only just miss it.
      if (@presses.has(event) and is_inside(event)) or @presses.is_tap(event) { on.press() }
    }
    on.lostpointercapture={@presses.end(event)}
    // That leaves the clicks that no pointer made, such as Enter's.
    on.click={if event.click_count == 0 { on.press() }}
  >
    children()
  </button>
}
