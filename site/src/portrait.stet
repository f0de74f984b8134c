// One leaf, by itself.
import browser
import json
import ./leaf { Leaf }
import ./paint_leaf
import ./pen { fresh_pen }

fn paint(canvas: HTMLCanvasElement, leaf: Leaf) {
  pen = fresh_pen(canvas) else return
  size = F64(canvas.client_width)
  pen.draw_image(paint_leaf.picture_of(leaf, F64(canvas.width)), 0, 0, size, size)
}

pub view Portrait(leaf: Leaf) {
  <canvas
    class="portrait"
    key={json.encode(leaf)}
    role="img"
    aria-label={leaf.description()}
    on.mount={ResizeObserver(_ => paint(element, leaf)).observe(element)}
  ></canvas>
}
