// All that the stage shows in one frame. The garden changes at once, and the scene catches up.
import ./camera { Camera }
import ./garden { Specimen }
import ./geometry { approach }
import ./plant { leaf_cost }
import ./pose { Stance }
import ./turntable { Turntable }

const seconds_to_unfurl = 1.5

pub data Scene {
  specimen: Specimen,
  day: Int,
  turntable: Turntable,
  plant_height: F64,
  unfurled: F64 = 1.0,
  ripeness: F64 = 0.0,
  sun: F64 = 0.0,
}

pub fn Scene.new(take specimen: Specimen, day: Int, facing: Int) -> Scene {
  plant_height = pose.height_of(specimen.plant)
  Scene { specimen, day, turntable: Turntable(pose.turn_to_face(facing)), plant_height }
}

pub fn Scene.stance(self) -> Stance {
  Stance { turn: @turntable.angle, sway: @turntable.sway, unfurled: @unfurled, ripeness: @ripeness }
}

// Takes in the bench as it now is, and starts whatever movement leads there.
pub fn Scene.follow(edit self, specimen: Specimen, day: Int) {
  if specimen.plant.nodes.size > @specimen.plant.nodes.size { @unfurled = 0.0 }
  @specimen = specimen
  @day = day
}

fn Scene.share_saved(self) -> F64 { F64(@specimen.plant.sugar) / F64(leaf_cost) }

pub fn Scene.camera(self, width: F64, height: F64) -> Camera {
  camera.fit(width, height, @plant_height)
}

pub fn Scene.advance(edit self, seconds: F64) {
  @turntable.advance(seconds)
  @plant_height = approach(@plant_height, pose.height_of(@specimen.plant), 4.0 * seconds)
  @unfurled = min(@unfurled + seconds / seconds_to_unfurl, 1.0)
  @ripeness = approach(@ripeness, @share_saved(), 6.0 * seconds)

  // The sun crosses the wall once for each leaf, since once a day would flicker.
  lag = (@sun - @share_saved() + 0.5).floor_mod(1.0) - 0.5
  @sun = @share_saved() + approach(lag, 0.0, 7.0 * seconds)
}

// Skips to the end of all that's moving, for someone who has asked for less motion.
pub fn Scene.settle(edit self) {
  @turntable.settle()
  (@unfurled, @ripeness, @sun) = (1.0, 0.0, 0.0)
  @plant_height = pose.height_of(@specimen.plant)
}
