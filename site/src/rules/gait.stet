// How the bottom row walks, and how the rest sway above it. Speeds are in units a second.
import ./bodies { Stance }
import ./places { Side }

const walking_speed = 230.0
const steering_speed = 130.0

// A stop from anything slower than this throws nobody upward.
const brisk_speed = 90.0
const skid_seconds = 0.25

// What the player is holding down. `stride` is 1 for forward and -1 for back, and `steer` is 1 for
// right and -1 for left.
pub data Controls { stride: Int = 0, steer: Int = 0, lean: Side? = none }

pub type Gait {
  pub readonly stance: Stance = Stance {},
  // How far the troupe is from the start of the first room.
  pub readonly distance: F64 = 0.0,
  speed: F64 = 0.0,
  sideways_speed: F64 = 0.0,
  sway_speed: F64 = 0.0,
  skid_left: F64 = 0.0,
}

pub fn Gait.new(distance: F64) -> Gait { Gait { distance } }

// From 0 when they're standing still to about 1 at a full walk.
pub fn Gait.pace(self) -> F64 { @speed.hypot(@sideways_speed) / walking_speed }

pub fn Gait.is_skidding(self) -> Bool { @skid_left > 0.0 }

pub fn Gait.advance(edit self, controls: Controls, seconds: F64) {
  effort = if @is_skidding() { 0.0 } else { 1.0 }
  @skid_left = max(@skid_left - seconds, 0.0)

  push = (effort * F64(controls.steer) * steering_speed - @sideways_speed) * 14.0
  @sideways_speed += push * seconds
  @speed += (effort * F64(controls.stride) * walking_speed - @speed) * 7.0 * seconds
  @stance.x += @sideways_speed * seconds
  @distance += @speed * seconds
  @swing(F64(controls.lean?.sign else 0), push, seconds)
}

// The sway is a spring, which is drawn toward the lean and left behind by a sideways push.
fn Gait.swing(edit self, lean: F64, push: F64, seconds: F64) {
  @sway_speed += ((lean - @stance.sway) * 60.0 - @sway_speed * 5.0 - push * 0.07) * seconds
  @stance.sway += @sway_speed * seconds
}

pub fn Gait.is_brisk(self) -> Bool { @speed.hypot(@sideways_speed) >= brisk_speed }

// Stops dead, and returns whether they were going fast enough for it to be a quick stop.
pub fn Gait.stop_short(edit self) -> Bool {
  if not @is_brisk() { return false }
  @speed = 0.0
  @sideways_speed = 0.0
  @skid_left = skid_seconds
  true
}

pub fn Gait.bounce_off(edit self, wall: F64) {
  @distance = wall - 1.0
  @speed = -walking_speed
}

pub fn Gait.keep_between(edit self, left: F64, right: F64) {
  if left <= @stance.x <= right { return }
  @stance.x = @stance.x.clamp(left, right)
  @sideways_speed = 0.0
}

pub fn Gait.keep_beyond(edit self, distance: F64) {
  if @distance >= distance { return }
  @distance = distance
  @speed = 0.0
}
