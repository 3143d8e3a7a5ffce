// The foot of the screen: the advice, with a button under each thumb.
import browser
import icons { Icon }
import ./button { Button }
import ./controls
import ./pointer
import ./session
import ./stage

pub view Dock() {
  <footer class="dock" on.contextmenu.prevent={}>
    <TakeBackButton/>
    <p class="advice" role="status">{stage.advice}</p>
    <HurryButton/>
  </footer>
}

view TakeBackButton() {
  <Button
    class="plain"
    aria-keyshortcuts="z"
    disabled={not session.can_go_back}
    on.press={controls.press(:take_back)}
  >
    <Icon name={icons.undo_2}/>"Take back"
  </Button>
}

view HurryButton() {
  live presses = pointer.presses(
    on.down: controls.press(:hurry(:pointer(value))),
    on.up: controls.release(:pointer(value.id)),
    on.cancel: controls.cancel(:pointer(value)),
  )

  <button
    class="plain"
    aria-keyshortcuts="f"
    aria-pressed={controls.is_hurry_held}
    on.mount={@presses.follow(element)}
    on.keydown.enter={if not event.repeat { controls.press(:hurry(:key(event.code))) }}
  >
    <Icon name={icons.fast_forward}/>"Hurry"
  </button>
}
