// All that the stage shows in one frame. The garden changes at once, and the scene catches up.
import ./camera { Camera }
import ./garden { Specimen }
import ./geometry { approach }
import ./pose { Stance }
import ./turntable { Turntable }

pub data Scene { specimen: Specimen, day: Int, turntable: Turntable, plant_height: F64 }

pub fn Scene.new(take specimen: Specimen, day: Int, facing: Int) -> Scene {
  plant_height = pose.height_of(specimen.plant)
  Scene { specimen, day, turntable: Turntable(pose.turn_to_face(facing)), plant_height }
}

pub fn Scene.stance(self) -> Stance { Stance { turn: @turntable.angle, sway: @turntable.sway } }

pub fn Scene.camera(self, width: F64, height: F64) -> Camera {
  camera.fit(width, height, @plant_height)
}

pub fn Scene.advance(edit self, seconds: F64) {
  @turntable.advance(seconds)
  @plant_height = approach(@plant_height, pose.height_of(@specimen.plant), 4.0 * seconds)
}

// Skips to the end of all that's moving, for someone who has asked for less motion.
pub fn Scene.settle(edit self) {
  @turntable.settle()
  @plant_height = pose.height_of(@specimen.plant)
}
