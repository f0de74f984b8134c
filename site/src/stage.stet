// The big picture of the plant on the bench, which is turned by dragging.
import browser
import math { tau }
import extra/gestures
import ./choice
import ./game
import ./graphics
import ./paint_plant { Sprites }
import ./paint_scene { paint_marks, paint_scene }
import ./photo
import ./pen { fresh_pen }
import ./geometry { Point }
import ./pose
import ./scene { Scene }

const radians_per_pixel = 0.011

// A flick turns the plant as far as the hand would have gone in this many milliseconds.
const coasting_time = 200.0

// All that the stage's picture depends on. It moves, so it can't be a `Picture`, and is instead
// painted in each frame where this has changed. A graphics reset counts, since that wipes it.
data Painting { scene: Scene, width: F64, height: F64, pixel_ratio: F64, resets: Int }

var scene = Scene(game.garden.bench, game.garden.day, game.chosen)
var pointers = gestures.Pointers.new()
var flick = gestures.Flick.new()

// Moves the near side of the stem to the right, by some eighths of a turn.
pub fn turn(eighths: Int) { @scene.turntable.send_on(F64(-eighths) * tau / 8.0) }

// Chooses a bud and turns it to the front, even if it was chosen already.
pub fn show_bud(index: Int) {
  choice.pick(game.plant, index)
  @scene.face(game.chosen)
}

pub fn take_photo() { photo.save_photo(@scene) }

fn press(event: PointerEvent) {
  if event.button != 0 { return }
  @pointers.press(event)
  @flick = gestures.Flick.new()
}

fn drag(event: PointerEvent) {
  motion = @pointers.move(event) else return
  @flick.add(motion, event.time_stamp)
  @scene.turntable.drag(-motion.dx * radians_per_pixel)
}

fn release(event: PointerEvent) {
  if @pointers.count() == 0 { return }
  if @pointers.lift(event) {
    point = @scene.camera(event.width, event.height).in_picture(Point { x: event.x, y: event.y })
    if pose.node_at(game.plant, @scene.stance(), point) is some(index) { show_bud(index) }
  } else if @flick.speed(event.time_stamp) is some((across, _)) {
    @scene.turntable.send_on(-across * coasting_time * radians_per_pixel)
  }
}

fn animate(canvas: HTMLCanvasElement) {
  var sprites = Sprites(min(window.device_pixel_ratio, 2.0) * 320.0)
  var painted: Painting? = none
  var last_frame = await Window.next_frame()
  loop {
    now = await Window.next_frame()
    @scene.follow(game.garden.bench, game.garden.day, game.chosen)
    @scene.advance(min(now - last_frame, 50.0) / 1000.0)
    last_frame = now
    if Window.matches_media("(prefers-reduced-motion: reduce)") { @scene.settle() }

    // A plant that's standing still isn't painted again.
    (width, height) = (F64(canvas.client_width), F64(canvas.client_height))
    wanted = Painting {
      scene: @scene,
      width,
      height,
      pixel_ratio: window.device_pixel_ratio,
      resets: graphics.resets,
    }

    if painted == wanted { continue }
    pen = fresh_pen(canvas) else continue
    paint_scene(pen, edit sprites, @scene, width, height)
    paint_marks(pen, @scene)
    if @scene.offcut is none { sprites.keep_only(game.plant.leaves()) }
    painted = wanted
  }
}

pub view Stage() {
  <canvas
    class="stage"
    role="img"
    aria-label="{game.garden.bench.name()}, a plant with {game.plant.nodes.size.with_noun("leaf", "leaves")}"
    on.mount={await animate(element)}
    on.pointerdown={press(event)}
    on.pointermove={drag(event)}
    on.pointerup={release(event)}
    on.pointercancel={@pointers.cancel(event)}
  ></canvas>
}
