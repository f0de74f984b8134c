// Paints the stage.
import browser
import math { tau }
import ./paint_plant { Sprites, paint_plant, paint_shadow, paint_specimen }
import ./paint_room { paint_bench, paint_wall }
import ./pen { Pen, fill_shape, gold, stroke_line }
import ./pose { Joint, Stance }
import ./geometry { Point, ramp }
import ./scene { Offcut, Scene }

pub fn paint_scene(pen: Pen, edit sprites: Sprites, scene: Scene, width: F64, height: F64) {
  (camera, stance) = (scene.camera(width, height), scene.stance())
  paint_wall(pen, width, height, scene.sun)
  pen.translate(camera.origin.x, camera.origin.y)
  pen.scale(camera.scale, camera.scale)
  pen.global_alpha = scene.arrived
  paint_shadow(pen, edit sprites, scene.specimen.plant, stance)
  pen.global_alpha = 1

  // However small the plant is drawn, the bench is deep enough for its label.
  paint_bench(pen, min(48.0, (height - 80.0 - camera.origin.y) / camera.scale), stance.turn)

  // A plant that has just been brought over is set down from the shelf's side.
  pen.translate((scene.arrived - 1.0) * 260.0, (scene.arrived - 1.0) * 50.0)
  paint_specimen(pen, edit sprites, scene.specimen, stance, scene.specimen.share_rooted(scene.day))
  if scene.offcut is some(offcut) { paint_offcut(pen, edit sprites, offcut) }
}

// What's drawn over the plant for the player, and is left out of a photo. It goes on from
// `paint_scene`, with the pen as that left it.
pub fn paint_marks(pen: Pen, scene: Scene) {
  joints = pose.joints(scene.specimen.plant, scene.stance())
  paint_choice(pen, joints[scene.chosen], ramp(scene.unfurled, 0.7, 1.0))
  if scene.sparkle > 0.0 {
    paint_sparkles(pen, joints[joints.size - 1].frond(1.0, 0.0).middle(), 1.0 - scene.sparkle)
  }
}

// Stars spread out from a half-moon once it has unfurled.
fn paint_sparkles(pen: Pen, center: Point, progress: F64) {
  pen.global_alpha = 1
  pen.fill_style = "#ffe9a8"
  for star in 0..26 {
    age = ((progress - 0.25 - F64(star % 7) * 0.04) / 0.5).clamp(0.0, 1.0)
    distance = 70.0 + age.sqrt() * (25.0 + F64(star % 5) * 17.0)
    place = center.moved((F64(star) * 2.4).cos() * distance, (F64(star) * 2.4).sin() * distance)
    size = (age * tau / 2.0).sin() * (7.0 + F64(star % 3) * 3.0)
    fill_shape(pen, List.filled_by(8, corner => {
      (angle, reach) = (F64(corner) * tau / 8.0, if corner % 2 == 0 { size } else { size / 4.0 })
      place.moved(angle.cos() * reach, angle.sin() * reach)
    }))
  }
}

fn paint_offcut(pen: Pen, edit sprites: Sprites, offcut: Offcut) {
  (lifted, carried) = (ramp(offcut.progress, 0.0, 0.35), offcut.progress.powi(3))
  pen.save()
  pen.global_alpha = 1.0 - ramp(offcut.progress, 0.6, 1.0)
  pen.translate(offcut.origin.x - carried * 420.0, offcut.origin.y - lifted * 36.0)
  pen.rotate(lifted * -0.12)
  pen.scale(1.0 - carried * 0.5, 1.0 - carried * 0.5)
  paint_plant(pen, edit sprites, offcut.plant, Stance { turn: offcut.turn }, -16.0)
  pen.restore()
}

// Puts the two sides of a ring round the chosen bud, and dashes where the cut would go. They all
// stop short of the stem, so that they hide no stripes.
fn paint_choice(pen: Pen, joint: Joint, opacity: F64) {
  if joint.node.is_awake { return }
  middle = Point { x: joint.center.x, y: joint.bud_center().y }
  for side in [-1.0, 1.0] {
    pen.global_alpha = opacity * ramp(joint.angle.cos(), -0.4, 0.2)
    stroke_gold(pen, List.filled_by(9, step => {
      angle = F64(step - 4) * 0.17
      middle.moved(side * 43.0 * angle.cos(), 25.0 * angle.sin())
    }))

    pen.global_alpha = opacity
    for from in [39.0, 55.0, 71.0] {
      stroke_gold(
        pen,
        [from, from + 7.0].map(x => joint.center.moved(side * x, -pose.stump_height - 3.0)),
      )
    }
  }
}

fn stroke_gold(pen: Pen, line: [Point]) {
  stroke_line(pen, line, "#2e150cb0", 7.0)
  stroke_line(pen, line, gold, 4.0)
}
