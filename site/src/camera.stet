// Fits a plant's picture into a canvas.
import ./geometry { Point }

// The widest plant reaches this far to each side, and its turntable this far below the soil.
const half_width = 285.0
const depth = 152.0

// The soil is at `origin` on the canvas, and each of the picture's units is `scale` pixels.
pub data Camera { origin: Point, scale: F64 }

pub fn fit(width: F64, height: F64, plant_height: F64) -> Camera {
  scale = min(width / (2.0 * half_width), height / (plant_height + depth + 20.0))
  Camera { origin: Point { x: width / 2.0, y: height - depth * scale }, scale }
}

pub fn Camera.on_canvas(self, point: Point) -> Point {
  @origin.moved(point.x * @scale, point.y * @scale)
}

pub fn Camera.in_picture(self, point: Point) -> Point {
  Point { x: (point.x - @origin.x) / @scale, y: (point.y - @origin.y) / @scale }
}

expect fit(285.0, 800.0, 300.0) == Camera { origin: Point { x: 142.5, y: 724.0 }, scale: 0.5 }
expect fit(2000.0, 944.0, 300.0).scale == 2.0
