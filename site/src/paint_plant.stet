// Paints a whole plant, from its stem and pictures of its leaves.
import browser
import ./cells { Cell }
import ./paint_room
import ./geometry { Point, mix, on_curve, ramp }
import ./graphics
import ./leaf { Leaf, founders_per_side }
import ./paint_leaf { blade_span, blade_top }
import ./paint_stem { paint_stem }
import ./pen { Pen, color_of, scratch_pen, stroke_line }
import ./plant { Plant }
import ./pose { Frond, Stance }
import ./specimen { Specimen }

// `resets` is how many there had been when it was painted, since the next one wipes it.
data Sprite { blade: HTMLCanvasElement, shadow: HTMLCanvasElement, resets: Int }

// Pictures of leaves, which are kept because a leaf takes too long to paint in every frame.
pub type Sprites { pixels: F64, made: Map<Leaf, Sprite> }

pub fn Sprites.new(pixels: F64) -> Sprites { Sprites { pixels, made: Map() } }

pub fn Sprites.keep_only(edit self, leaves: [Leaf]) { @made.retain((leaf, _) => leaves.has(leaf)) }

pub fn Sprites.has(self, leaf: Leaf) -> Bool { @made.get(leaf)?.resets == graphics.resets }

fn Sprites.of(edit self, leaf: Leaf) -> Sprite {
  if @has(leaf) { return @made[leaf] }
  blade = paint_leaf.picture_of(leaf, @pixels)
  sprite = Sprite { blade, shadow: shadow_of(blade), resets: graphics.resets }
  @made[leaf] = sprite
  sprite
}

// A shadow is small, so that it blurs when it's stretched.
fn shadow_of(blade: HTMLCanvasElement) -> HTMLCanvasElement {
  size = 56.0
  pen = scratch_pen(size, size)
  pen.image_smoothing_quality = :high
  pen.draw_image(blade, 0, 0, size, size)
  pen.global_composite_operation = :source_in
  pen.fill_style = "#2b130c"
  pen.fill_rect(0, 0, size, size)
  pen.canvas
}

// A plant in its pot or its jar.
pub fn paint_specimen(
  pen: Pen,
  edit sprites: Sprites,
  specimen: Specimen,
  stance: Stance,
  share_rooted: F64,
) {
  if specimen.is_potted {
    paint_room.paint_pot(pen, stance.turn)
    paint_plant(pen, edit sprites, specimen.plant, stance, 0.0)
  } else {
    paint_room.paint_roots(pen, stance.turn, share_rooted)
    paint_plant(pen, edit sprites, specimen.plant, stance, paint_room.water_depth)
    paint_room.paint_glass(pen)
  }
}

pub fn paint_plant(pen: Pen, edit sprites: Sprites, plant: Plant, stance: Stance, foot: F64) {
  joints = pose.joints(plant, stance)
  fronds = pose.fronds(joints, stance)
  for frond in fronds {
    paint_stalk(pen, frond)
    if frond.depth < 0.0 { paint_blade(pen, sprites.of(frond.leaf), frond, 1.0) }
  }

  paint_stem(pen, plant, joints, stance, foot)
  for frond in fronds {
    // A leaf fades as it passes in front of the stem, so that the stripes can always be read.
    opacity = mix(0.25, 1.0, ramp((frond.middle().x - frond.base.x).abs(), 30.0, 95.0))
    if frond.depth >= 0.0 { paint_blade(pen, sprites.of(frond.leaf), frond, opacity) }
  }
}

// The shadow that a plant's leaves cast on the wall behind it.
pub fn paint_shadow(pen: Pen, edit sprites: Sprites, plant: Plant, stance: Stance) {
  for frond in pose.fronds(pose.joints(plant, stance), stance) {
    stamp(
      pen,
      sprites.of(frond.leaf).shadow,
      frond,
      Point { x: 46.0 + frond.depth * 14.0, y: 30.0 },
      0.13,
    )
  }
}

fn paint_blade(pen: Pen, sprite: Sprite, frond: Frond, opacity: F64) {
  stamp(pen, sprite.shadow, frond, Point { x: 3.0, y: 4.0 }, 0.3 * opacity)
  stamp(pen, sprite.blade, frond, Point { x: 0.0, y: 0.0 }, opacity)
}

fn stamp(pen: Pen, picture: HTMLCanvasElement, frond: Frond, offset: Point, opacity: F64) {
  pen.save()
  pen.global_alpha *= opacity
  pen.translate(frond.end.x + offset.x, frond.end.y + offset.y)
  pen.rotate(frond.rotation)
  pen.scale(frond.length * frond.openness, frond.length)
  pen.draw_image(picture, -blade_span / 2.0, blade_top, blade_span, blade_span)
  pen.restore()
}

// A stalk is striped with the main color of each side of its leaf. It runs on into the midrib, so
// each stripe keeps to its own side of the stalk, whichever way that bends.
fn paint_stalk(pen: Pen, frond: Frond) {
  elbow = Point { x: mix(frond.base.x, frond.end.x, 0.45), y: mix(frond.base.y, frond.end.y, 1.1) }
  start = frond.base.moved((frond.end.x - frond.base.x) * 0.1, 0.0)
  line = List.filled_by(13, step => on_curve(start, elbow, frond.end, F64(step) / 12.0))
  stroke_line(pen, line, "#1b4a2e", 9.0)
  for side, founders in frond.leaf.founders.chunks(founders_per_side) {
    main: Cell = if cells.count_white(founders) * 2 > founders_per_side { :white } else { :green }
    stripe = geometry.beside(line, F64(side) * 3.4 - 1.7)
    stroke_line(pen, stripe, if main == :white { "#e6e6c4" } else { "#3c8050" }, 3.8)
  }
}
