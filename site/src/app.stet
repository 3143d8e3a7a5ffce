// Every Landing Cracks It: a fox fetches her cubs across a river as the ice breaks up.
import browser
import ./clock
import ./controls
import ./dialogs { EndDialog, PauseDialog }
import ./dock { Dock }
import ./keys
import ./paint/light { light_of }
import ./paint/scene { Painter, Setting }
import ./pointer
import ./scoreboard { Scoreboard }
import ./session
import ./stage
import ./title { Title }

fn animate(canvas: HTMLCanvasElement) {
  var painter = Painter(canvas) else return
  var last_frame = await Window.next_frame()
  loop {
    now = await Window.next_frame()
    clock.tick((now - last_frame) / 1000.0)
    last_frame = now
    has_scoreboard = session.phase != :title
    painter.prepare(Setting(canvas, stage.game.river, light_of(session.level), has_scoreboard))
    painter.paint(stage.game, stage.drawn_facing, stage.flourishes)
  }
}

view Page() {
  <main
    class="dark"
    on.keydown={keys.key_down(event)}
    on.keyup={keys.key_up(event)}
    on.touchstart={if session.phase != :title { pointer.keep_from_browser(event) }}
  >
    <River/>
    if session.phase == :title {
      <Title/>
    } else {
      <Scoreboard/>
      <Dock/>
    }
    if session.phase == :paused { <PauseDialog/> }
    if session.phase == :finished and stage.ending is some(ending) {
      <EndDialog ending={ending}/>
    }
  </main>
}

view River() {
  live presses = pointer.presses(
    on.down: controls.press(:jump(:pointer(value))),
    on.up: controls.release(:pointer(value.id)),
    on.cancel: controls.cancel(:pointer(value)),
  )

  <canvas
    role="img"
    aria-label="The river"
    on.mount={
      @presses.follow(element)
      await animate(element)
    }
    on.contextmenu.prevent={}
  ></canvas>
}
