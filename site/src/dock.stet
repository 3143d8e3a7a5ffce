// The foot of the screen: the advice, with a button under each thumb.
import icons { Icon }
import ./session

pub view Dock() {
  <footer class="dock" on.contextmenu.prevent={}>
    <TakeBackButton/>
    <p class="advice" role="status">{session.advice}</p>
    <HurryButton/>
  </footer>
}

// A tap makes no click while another finger is down, so this listens for the pointer itself. That
// leaves the clicks that no pointer made, such as Enter's.
view TakeBackButton() {
  <button
    class="plain"
    aria-keyshortcuts="z"
    disabled={not session.can_go_back}
    on.pointerup={if event.button == 0 and is_inside(event) { session.go_back(:leap) }}
    on.click={if event.click_count == 0 { session.go_back(:leap) }}
  >
    <Icon name={icons.undo_2}/>"Take back"
  </button>
}

// A finger that has slid off a button still reports to it.
fn is_inside(event: PointerEvent) -> Bool {
  0.0 <= event.x <= event.width and 0.0 <= event.y <= event.height
}

view HurryButton() {
  <button
    class="plain"
    aria-keyshortcuts="f"
    aria-pressed={session.is_hurry_held}
    on.pointerdown={if event.button == 0 { session.press_hurry(:pointer(event.id)) }}
    // Listening for moves keeps the pointer with the button, even if it's let go outside.
    on.pointermove={}
    on.pointerup={session.release_hurry(:pointer(event.id))}
    on.pointercancel={session.release_hurry(:pointer(event.id))}
    on.keydown.enter={if not event.repeat { session.press_hurry(:key(event.code)) }}
  >
    <Icon name={icons.fast_forward}/>"Hurry"
  </button>
}
