// Every Landing Cracks It: a fox fetches her cubs across a river as the ice breaks up.
import browser
import ./dialogs { EndDialog, PauseDialog }
import ./dock { Dock }
import ./keys
import ./paint/light { light_of }
import ./paint/scene { Painter, Setting }
import ./scoreboard { Scoreboard }
import ./session
import ./title { Title }

fn animate(canvas: HTMLCanvasElement) {
  var painter = Painter(canvas) else return
  var last_frame = await Window.next_frame()
  loop {
    now = await Window.next_frame()
    session.tick((now - last_frame) / 1000.0)
    last_frame = now
    has_scoreboard = session.phase != :title
    painter.prepare(Setting(canvas, session.game.river, light_of(session.level), has_scoreboard))
    painter.paint(session.game, session.drawn_facing, session.flourishes)
  }
}

view Page() {
  <main
    class="dark"
    on.keydown={keys.key_down(event)}
    on.keyup={keys.key_up(event)}
    // Otherwise the browser would click, and focus, whatever is under a finger when it lifts. It
    // would also take a finger that slides for a scroll, and report no others until that one had
    // lifted.
    on.touchstart={if session.phase != :title { event.prevent_default() }}
  >
    <River/>
    if session.phase == :title {
      <Title/>
    } else {
      <Scoreboard/>
      <Dock/>
    }
    if session.phase == :paused { <PauseDialog/> }
    if session.phase == :finished and session.ending is some(ending) {
      <EndDialog ending={ending}/>
    }
  </main>
}

view River() {
  <canvas
    role="img"
    aria-label="The river"
    on.mount={await animate(element)}
    on.pointerdown={if event.button == 0 { session.press(:pointer(event.id)) }}
    // Listening for moves keeps the pointer with the canvas, even if it's let go outside.
    on.pointermove={}
    on.pointerup={session.release(:pointer(event.id))}
    on.pointercancel={session.cancel(:pointer(event.id))}
    on.contextmenu.prevent={}
  ></canvas>
}
