// A button that follows each pointer for itself, since a tap makes no click while another finger is
// down.

// It acts once for each press that begins on it and is let go there.
pub view Button(on.press, children: view(), disabled: Bool = false, ...button) {
  var pointers = Set<Int>()

  <button
    ...
    disabled={disabled}
    on.pointerdown={if event.button == 0 and not disabled { _ = @pointers.add(event.id) }}
    // Listening for moves keeps the pointer with the button, even if it's let go outside.
    on.pointermove={}
    on.pointerup={if @pointers.has(event.id) and is_inside(event) { on.press() }}
    on.lostpointercapture={_ = @pointers.swap_remove(event.id)}
    // That leaves the clicks that no pointer made, such as Enter's.
    on.click={if event.click_count == 0 { on.press() }}
  >
    children()
  </button>
}

fn is_inside(event: PointerEvent) -> Bool {
  0.0 <= event.x <= event.width and 0.0 <= event.y <= event.height
}
