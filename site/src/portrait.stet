// One leaf, by itself.
import browser
import json
import ./leaf { Leaf }
import ./paint_leaf
import ./pen { fresh_pen }
import ./picture { Picture }

const margin = 0.05

fn paint(canvas: HTMLCanvasElement, leaf: Leaf) {
  pen = fresh_pen(canvas) else return
  size = F64(canvas.client_width)
  picture = paint_leaf.picture_of(leaf, F64(canvas.width) * 2.0)
  pen.shadow_color = "#2b130c60"
  pen.shadow_blur = 4
  pen.shadow_offset_y = 2
  pen.draw_image(
    picture,
    size * margin,
    size * margin,
    size * (1.0 - 2.0 * margin),
    size * (1.0 - 2.0 * margin),
  )
}

pub view Portrait(leaf: Leaf) {
  <Picture
    class="portrait"
    role="img"
    aria-label={leaf.description()}
    subject={json.encode(leaf)}
    on.paint={paint(value, leaf)}
  />
}

fn paint_silhouette(canvas: HTMLCanvasElement) {
  pen = fresh_pen(canvas) else return
  size = F64(canvas.client_width)
  scale = size * (1.0 - 2.0 * margin) / paint_leaf.blade_span
  pen.transform(scale, 0, 0, scale, size / 2.0, size * margin - paint_leaf.blade_top * scale)
  pen.fill_style = "#dfd2b8"
  paint_leaf.fill_outline(pen)
}

// It stands in for a leaf that hasn't been grown.
pub view Silhouette() {
  <Picture class="silhouette" subject="outline" on.paint={paint_silhouette(value)}/>
}
