// The turntable under the plant, which can be dragged, flicked, or sent to an angle.
import math
import ./geometry { approach }
import ./pose { wrapped }

// It's always on its way to `goal`, unless it's there. The leaves sway as it goes.
pub type Turntable {
  pub readonly angle: F64,
  pub readonly sway: F64 = 0.0,
  goal: F64,
  sway_speed: F64 = 0.0,
}

pub fn Turntable.new(angle: F64) -> Turntable { Turntable { angle, goal: angle } }

// Takes the shorter way round.
pub fn Turntable.send_to(edit self, angle: F64) { @goal = @angle + wrapped(angle - @angle) }

pub fn Turntable.send_on(edit self, change: F64) { @goal += change }

// Follows a hand at once, and forgets where it was going.
pub fn Turntable.drag(edit self, change: F64) {
  @move_to(@angle + change)
  @goal = @angle
}

pub fn Turntable.shake(edit self) { @sway_speed += 0.9 }

fn Turntable.move_to(edit self, angle: F64) {
  @sway_speed = (@sway_speed - (angle - @angle) * 0.7).clamp(-1.5, 1.5)
  @angle = angle
}

pub fn Turntable.advance(edit self, seconds: F64) {
  @move_to(approach(@angle, @goal, 5.0 * seconds))

  // The leaves are a damped spring, which is stopped once it's too slight to see.
  @sway_speed -= (@sway * 45.0 + @sway_speed * 5.0) * seconds
  @sway += @sway_speed * seconds
  if @sway.abs() < 0.001 and @sway_speed.abs() < 0.01 { (@sway, @sway_speed) = (0.0, 0.0) }
}

pub fn Turntable.settle(edit self) { self = Turntable(@goal) }

test "it turns the short way, and comes to a complete stop" {
  var wheel = Turntable(0.5)
  wheel.send_to(6.0)
  for _ in 0..100 { wheel.advance(0.05) }
  expect wheel.angle.is_near(6.0 - math.tau, 0.0001)
  expect wheel == Turntable(wheel.angle)
}
