// Every Landing Cracks It: a fox fetches her cubs across a river as the ice breaks up.
import browser
import ./paint/light { light_of }
import ./paint/scene { Painter }
import ./session

fn animate(canvas: HTMLCanvasElement) {
  var painter = Painter(canvas) else return
  var last_frame = await Window.next_frame()
  loop {
    now = await Window.next_frame()
    session.tick((now - last_frame) / 1000.0)
    last_frame = now
    painter.paint(session.game, light_of(session.level))
  }
}

view Page() {
  <main class="dark">
    <canvas role="img" aria-label="The river" on.mount={await animate(element)}></canvas>
  </main>
}
