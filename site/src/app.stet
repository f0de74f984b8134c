import browser
import ./nursery
import ./paint_plant { Sprites, paint_plant }
import ./pen { fresh_pen }
import ./pose { Stance }

fn paint(canvas: HTMLCanvasElement) {
  pen = fresh_pen(canvas) else return
  var sprites = Sprites(512.0)
  pen.translate(350, 600)
  paint_plant(pen, edit sprites, nursery.first_plant(), Stance { turn: pose.turn_to_face(2) }, 0.0)
}

view Page() {
  <main>
    <h1>"Keeping the White Streak"</h1>
    <canvas class="stage" role="img" aria-label="The plant" on.mount={paint(element)}></canvas>
  </main>
}
