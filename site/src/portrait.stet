// One leaf, by itself.
import browser
import json
import ./cells
import ./leaf { Leaf, founder_count }
import ./paint_leaf
import ./pen { fresh_pen }

pub fn describe(leaf: Leaf) -> Text {
  "{leaf.pattern().title}, {cells.count_white(leaf.founders)} of {founder_count} cells white"
}

fn paint(canvas: HTMLCanvasElement, leaf: Leaf) {
  pen = fresh_pen(canvas) else return
  size = F64(canvas.client_width)
  pen.draw_image(paint_leaf.picture_of(leaf, F64(canvas.width)), 0, 0, size, size)
}

pub view Portrait(leaf: Leaf) {
  <canvas
    class="portrait"
    key={json.encode(leaf)}
    role="img"
    aria-label={describe(leaf)}
    on.mount={ResizeObserver(_ => paint(element, leaf)).observe(element)}
  ></canvas>
}
