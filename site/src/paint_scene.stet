// Paints the stage.
import browser
import ./paint_plant { Sprites, paint_shadow, paint_specimen }
import ./paint_room { paint_bench, paint_wall }
import ./pen { Pen }
import ./scene { Scene }

pub fn paint_scene(pen: Pen, edit sprites: Sprites, scene: Scene, width: F64, height: F64) {
  (camera, stance) = (scene.camera(width, height), scene.stance())
  paint_wall(pen, width, height, scene.sun)
  pen.translate(camera.origin.x, camera.origin.y)
  pen.scale(camera.scale, camera.scale)
  paint_shadow(pen, edit sprites, scene.specimen.plant, stance)
  paint_bench(pen, stance.turn)
  paint_specimen(pen, edit sprites, scene.specimen, stance, scene.day)
}
