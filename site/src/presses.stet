// The pointers that came down on one element, and haven't yet been let go.
import ./plane { Vec, distance, vec }

// A finger that has moved fewer pixels than this has tapped, and not slid.
const shortest_slide = 15.0

pub type Presses { starts: Map<Int, Vec> = Map() }

pub fn Presses.new() -> Presses { Presses {} }

pub fn Presses.begin(edit self, event: PointerEvent) { @starts[event.id] = place_of(event) }

pub fn Presses.end(edit self, event: PointerEvent) { _ = @starts.swap_remove(event.id) }

pub fn Presses.has(self, event: PointerEvent) -> Bool { @starts.has(event.id) }

// Whether this is one of them, and is a finger or a pen that's still about where it came down.
pub fn Presses.is_tap(self, event: PointerEvent) -> Bool {
  start = @starts.get(event.id) else return false
  (event.touch or event.pen) and distance(start, place_of(event)) < shortest_slide
}

fn place_of(event: PointerEvent) -> Vec { vec(event.client_x, event.client_y) }

// A pointer that has slid off an element still reports to it, as does one on a dialog's backdrop.
pub fn is_inside(event: PointerEvent) -> Bool {
  0.0 <= event.x <= event.width and 0.0 <= event.y <= event.height
}
