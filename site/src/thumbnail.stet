// A small picture of a plant on the shelf.
import browser
import json
import ./game
import ./paint_plant { Sprites, paint_specimen }
import ./paint_room { vessel_depth }
import ./pen { fresh_pen }
import ./picture { Picture }
import ./pose { Stance }
import ./specimen { Specimen }

// The picture is this wide, in the plant's own units.
const span = 550.0

// The whole shelf shares these, since every picture moves along when a cutting is added.
var sprites = Sprites(160.0)

task forget_leaves_that_left {
  restart on game.garden.shelf

  @sprites.keep_only(game.garden.shelf.flat_map(specimen => specimen.plant.leaves()))
}

// New leaves take a while to paint, so a full shelf is painted one plant to a frame.
action paint_in_turn(canvas: HTMLCanvasElement, specimen: Specimen, share_rooted: F64) {
  queue if running

  _ = await Window.next_frame()
  paint(canvas, specimen, share_rooted)
}

fn refresh(canvas: HTMLCanvasElement, specimen: Specimen, share_rooted: F64) {
  if specimen.plant.leaves().all(leaf => @sprites.has(leaf)) {
    paint(canvas, specimen, share_rooted)
  } else {
    paint_in_turn(canvas, specimen, share_rooted)
  }
}

fn paint(canvas: HTMLCanvasElement, specimen: Specimen, share_rooted: F64) {
  pen = fresh_pen(canvas) else return
  (width, height) = (F64(canvas.client_width), F64(canvas.client_height))
  foot = vessel_depth + 12.0
  scale = min(width / span, height / (pose.height_of(specimen.plant) + foot))

  // A lone leaf would hang off one side, so it's turned to stand over its jar and drawn larger.
  is_lone = specimen.plant.nodes.size == 1
  zoom = if is_lone { scale * 1.45 } else { scale }
  pen.translate(width / 2.0 - if is_lone { 55.0 * zoom } else { 0.0 }, height - foot * zoom)
  pen.scale(zoom, zoom)
  turn = if is_lone { -8.0 * pose.cell_angle } else { 0.0 }
  paint_specimen(pen, edit @sprites, specimen, Stance { turn }, share_rooted)
}

pub view Thumbnail(specimen: Specimen, day: Int) {
  live share_rooted = specimen.share_rooted(day)

  <Picture
    class="thumbnail"
    subject="{json.encode(specimen)} {@share_rooted}"
    on.paint={refresh(value, specimen, @share_rooted)}
  />
}
