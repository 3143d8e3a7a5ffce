// The foot of the screen: the advice, with a button under each thumb.
import browser
import icons { Icon }
import ./button { Button }
import ./pointer
import ./session

pub view Dock() {
  <footer class="dock" on.contextmenu.prevent={}>
    <TakeBackButton/>
    <p class="advice" role="status">{session.advice}</p>
    <HurryButton/>
  </footer>
}

view TakeBackButton() {
  <Button
    class="plain"
    aria-keyshortcuts="z"
    disabled={not session.can_go_back}
    // A dialog may have opened over it since the press began.
    on.press={if session.phase == :playing { session.go_back(:leap) }}
  >
    <Icon name={icons.undo_2}/>"Take back"
  </Button>
}

view HurryButton() {
  live presses = pointer.presses(
    on.down: session.press_hurry(:pointer(value)),
    on.up: session.release_hurry(:pointer(value.id)),
    on.cancel: session.release_hurry(:pointer(value)),
  )

  <button
    class="plain"
    aria-keyshortcuts="f"
    aria-pressed={session.is_hurry_held}
    on.mount={@presses.follow(element)}
    on.keydown.enter={if not event.repeat { session.press_hurry(:key(event.code)) }}
  >
    <Icon name={icons.fast_forward}/>"Hurry"
  </button>
}
