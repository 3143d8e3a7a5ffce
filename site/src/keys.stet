// The keyboard: Space to jump, and a few shortcuts.
import widgets/shortcuts { Command }
import ./controls
import ./session
import ./sound

pub type Shortcut = take_back | hurry | pause | start_over | mute

pub const commands: List<Command<Shortcut>> = [
  Command { id: Shortcut.take_back, label: "Take back", keys: "z" },
  Command { id: Shortcut.hurry, label: "Hurry (hold)", keys: "f" },
  Command { id: Shortcut.pause, label: "Pause", keys: "escape" },
  Command { id: Shortcut.start_over, label: "Start over", keys: "r" },
  Command { id: Shortcut.mute, label: "Sound on or off", keys: "m" },
]

var listener = shortcuts.Listener()

pub fn key_down(event: KeyEvent) {
  if event.repeat {
    // A key may still be held as the screen changes. It mustn't press a button or close a dialog.
    if event.code == "Space" or event.key is "Enter" | "Escape" { event.prevent_default() }
  } else if event.code == "Space" {
    if session.phase == :playing { event.prevent_default() }
    controls.press(:jump(:key(event.code)))
  } else if @listener.press(event, available()) is some(shortcut) {
    match shortcut {
      :take_back => session.go_back(:leap)
      :hurry => controls.press(:hurry(:key(event.code)))
      :pause => session.pause()
      :start_over => session.play(session.level)
      :mute => sound.toggle_mute()
    }
  }
}

pub fn key_up(event: KeyEvent) {
  // During play, Space is always the jump, even if one of the scoreboard's buttons has the focus.
  if event.code == "Space" and session.phase == :playing { event.prevent_default() }
  controls.release(:key(event.code))
}

// While a dialog is open, Escape is left for closing it.
fn available() -> List<Command<Shortcut>> {
  commands.filter(command => match command.id {
    :take_back => session.can_go_back
    :hurry | :pause => session.phase == :playing
    :start_over => session.phase != :title
    :mute => true
  })
}
