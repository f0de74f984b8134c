// All that the stage shows in one frame. The garden changes at once, and the scene catches up.
import math
import ./camera { Camera }
import ./geometry { Point, approach }
import ./plant { Plant, leaf_cost }
import ./pose { Stance }
import ./specimen { Specimen }
import ./turntable { Turntable }

const seconds_to_unfurl = 1.5
const seconds_to_sparkle = 4.0
const seconds_to_carry_off = 1.0
const ripeness_of_bud = -1.3

// What a cut took off, on its way to the shelf. `origin` is where its soil would be.
pub data Offcut { plant: Plant, origin: Point, turn: F64, progress: F64 = 0.0 }

pub data Scene {
  specimen: Specimen,
  day: Int,
  chosen: Int,
  turntable: Turntable,
  plant_height: F64,
  unfurled: F64 = 1.0,
  ripeness: F64 = 0.0,
  sun: F64 = 0.0,
  sparkle: F64 = 0.0,
  arrived: F64 = 1.0,
  offcut: Offcut? = none,
}

pub fn Scene.new(take specimen: Specimen, day: Int, chosen: Int) -> Scene {
  plant_height = pose.height_of(specimen.plant)
  Scene { specimen, day, chosen, turntable: Turntable(pose.turn_to_face(chosen)), plant_height }
}

pub fn Scene.stance(self) -> Stance {
  Stance { turn: @turntable.angle, sway: @turntable.sway, unfurled: @unfurled, ripeness: @ripeness }
}

// Takes in the bench as it now is, and starts whatever movement leads there.
pub fn Scene.follow(edit self, specimen: Specimen, day: Int, chosen: Int) {
  if specimen.id != @specimen.id {
    self = Scene { ..Scene(specimen, day, chosen), plant_height: @plant_height, arrived: 0.0 }
    @turntable.shake()
    return
  }

  (top, old_top) = (specimen.plant.nodes.size - 1, @specimen.plant.nodes.size - 1)
  if @specimen.plant.nodes[old_top].is_awake and specimen.plant.has_sleeping_bud(old_top) {
    // A cut was taken back, so these leaves aren't new, and may still be on their way to the shelf.
    @offcut = none
    @turntable.shake()
    @face(chosen)
  } else if top > old_top {
    @unfurled = 0.0
    @sparkle = if specimen.plant.nodes[top].leaf().pattern() == :half_moon { 1.0 } else { 0.0 }
  } else if @specimen.plant.has_sleeping_bud(top) and specimen.plant.nodes[top].is_awake {
    @start_cut(top)
  }

  if chosen != @chosen { @face(chosen) }
  @specimen = specimen
  @day = day
  @chosen = chosen
}

pub fn Scene.face(edit self, index: Int) { @turntable.send_to(pose.turn_to_face(index)) }

fn Scene.start_cut(edit self, index: Int) {
  joints = pose.joints(@specimen.plant, @stance())
  (@unfurled, @sparkle) = (1.0, 0.0)
  @ripeness = ripeness_of_bud
  @turntable.shake()

  // From a little to one side, the new shoot stands clear of the stump.
  @turntable.send_to(pose.turn_to_face(index) - math.tau / 8.0)
  plant = @specimen.plant.cut_above(index) else return
  origin = joints[index + 1].center.moved(0.0, pose.lowest_node_height)
  @offcut = Offcut { plant, origin, turn: @turntable.angle - pose.turn_to_face(index + 1) }
}

fn Scene.share_saved(self) -> F64 { F64(@specimen.plant.sugar) / F64(leaf_cost) }

pub fn Scene.camera(self, width: F64, height: F64) -> Camera {
  camera.fit(width, height, @plant_height)
}

pub fn Scene.advance(edit self, seconds: F64) {
  @turntable.advance(seconds)
  @plant_height = approach(@plant_height, pose.height_of(@specimen.plant), 4.0 * seconds)
  @arrived = approach(@arrived, 1.0, 9.0 * seconds)
  @sparkle = max(@sparkle - seconds / seconds_to_sparkle, 0.0)
  @unfurled = min(@unfurled + seconds / seconds_to_unfurl, 1.0)
  @ripeness = approach(@ripeness, @share_saved(), 5.0 * seconds)
  if edit @offcut is some(offcut) { offcut.progress += seconds / seconds_to_carry_off }
  if (@offcut?.progress else 0.0) >= 1.0 { @offcut = none }

  // The sun crosses the wall once for each leaf, since once a day would flicker.
  lag = (@sun - @share_saved() + 0.5).floor_mod(1.0) - 0.5
  @sun = @share_saved() + approach(lag, 0.0, 7.0 * seconds)
}

// Skips to the end of all that's moving, for someone who has asked for less motion.
pub fn Scene.settle(edit self) {
  @turntable.settle()
  (@offcut, @sparkle) = (none, 0.0)
  (@arrived, @unfurled, @ripeness, @sun) = (1.0, 1.0, 0.0, 0.0)
  @plant_height = pose.height_of(@specimen.plant)
}
