// Every Landing Cracks It: a fox fetches her cubs across a river as the ice breaks up.
import browser
import ./dialogs { EndDialog, PauseDialog }
import ./paint/light { light_of }
import ./paint/scene { Painter, Setting }
import ./scoreboard { Scoreboard }
import ./session
import ./title { Title }

fn animate(canvas: HTMLCanvasElement) {
  var painter = Painter(canvas) else return
  var last_frame = await Window.next_frame()
  loop {
    now = await Window.next_frame()
    session.tick((now - last_frame) / 1000.0)
    last_frame = now
    painter.prepare(Setting(session.game.river, light_of(session.level)))
    painter.paint(session.game, session.drawn_facing, session.flourishes)
  }
}

// During play, Space is always the jump, even if one of the scoreboard's buttons has the focus.
fn claims_space(event: KeyEvent) -> Bool {
  is_jump = session.phase == :playing and event.code == "Space"
  if is_jump { event.prevent_default() }
  is_jump
}

view Page() {
  <main
    class="dark"
    on.keydown={if claims_space(event) and not event.repeat { session.press(:space) }}
    on.keyup={if claims_space(event) { session.release(:space) }}
  >
    <River/>
    if session.phase == :title { <Title/> } else { <Scoreboard/> }
    if session.phase == :paused { <PauseDialog/> }
    if session.phase == :finished and session.ending is some(ending) {
      <EndDialog ending={ending}/>
    }
  </main>
}

view River() {
  <canvas
    role="img"
    aria-label="The river"
    on.mount={await animate(element)}
    on.pointerdown={if event.button == 0 { session.press(:pointer(event.id)) }}
    // Listening for moves keeps the pointer with the canvas, even if it's let go outside.
    on.pointermove={}
    on.pointerup={session.release(:pointer(event.id))}
    on.pointercancel={session.call_off()}
    on.contextmenu.prevent={}
  ></canvas>
}
