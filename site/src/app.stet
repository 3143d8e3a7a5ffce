// Every Landing Cracks It: a fox fetches her cubs across a river as the ice breaks up.
import browser
import ./paint/light { light_of }
import ./paint/scene { Painter, Setting }
import ./scoreboard { Scoreboard }
import ./session

fn animate(canvas: HTMLCanvasElement) {
  var painter = Painter(canvas) else return
  var last_frame = await Window.next_frame()
  loop {
    now = await Window.next_frame()
    session.tick((now - last_frame) / 1000.0)
    last_frame = now
    painter.prepare(Setting(session.game.river, light_of(session.level)))
    painter.paint(session.game, session.drawn_facing, session.flourishes)
  }
}

view Page() {
  <main
    class="dark"
    on.keydown={
      if event.code == "Space" {
        event.prevent_default()
        if not event.repeat { session.press(:space) }
      }
    }
    on.keyup={if event.code == "Space" { session.release(:space) }}
  >
    <canvas
      role="img"
      aria-label="The river"
      on.mount={await animate(element)}
      on.pointerdown={if event.button == 0 { session.press(:pointer(event.id)) }}
      // Listening for moves keeps the pointer with the canvas, even if it's let go outside.
      on.pointermove={}
      on.pointerup={session.release(:pointer(event.id))}
      on.pointercancel={session.call_off()}
      on.contextmenu.prevent={}
    ></canvas>
    <Scoreboard/>
  </main>
}
