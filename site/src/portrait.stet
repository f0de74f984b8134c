// One leaf, by itself.
import browser
import json
import ./leaf { Leaf }
import ./paint_leaf
import ./pen { fresh_pen }

const margin = 0.05

fn paint(canvas: HTMLCanvasElement, leaf: Leaf) {
  pen = fresh_pen(canvas) else return
  size = F64(canvas.client_width)
  picture = paint_leaf.picture_of(leaf, F64(canvas.width) * 2.0)
  pen.shadow_color = "#2b130c60"
  pen.shadow_blur = 4
  pen.shadow_offset_y = 2
  pen.draw_image(
    picture,
    size * margin,
    size * margin,
    size * (1.0 - 2.0 * margin),
    size * (1.0 - 2.0 * margin),
  )
}

pub view Portrait(leaf: Leaf) {
  <canvas
    class="portrait"
    key={json.encode(leaf)}
    role="img"
    aria-label={leaf.description()}
    on.mount={ResizeObserver(_ => paint(element, leaf)).observe(element)}
  ></canvas>
}
