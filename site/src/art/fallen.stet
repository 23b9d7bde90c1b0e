// Those who have fallen. They tumble toward the camera, and are left sitting on the floor.
import ../rules/acrobats { Acrobat }
import ../rules/house { Room }
import ../rules/walk { Fall }
import ./camera { Camera, bay_length, floor_level }
import ./figure { Figure, Limbs, Posture }

const tumble_ms = 800.0
const tumble_distance = 70.0

fn progress_of(fall: Fall, now_ms: Int) -> F64 { min(F64(now_ms - fall.at_ms) / tumble_ms, 1.0) }

// How far along the route they've come to by now.
pub fn distance_of(fall: Fall, now_ms: Int) -> F64 {
  fall.distance - tumble_distance * progress_of(fall, now_ms)
}

pub view Tumble(fall: Fall, now_ms: Int, camera: Camera, route: [Room]) {
  (progress, distance) = (progress_of(fall, now_ms), distance_of(fall, now_ms))

  if not camera.sees(distance) { return }

  outward = if fall.from.x < 0.0 { -1.0 } else { 1.0 }
  x = fall.from.x + (outward * 280.0 - fall.from.x) * 0.4 * progress
  height = fall.from.y * (1.0 - progress * progress) + 180.0 * progress * (1.0 - progress)
  level = floor_level(route, (distance / bay_length).floor().to_int_clamped())

  <g data-fallen={fall.acrobat.name} transform={camera.placing(level + height, distance)}>
    <g transform="translate({x.to_fixed(1)} 0) rotate({(outward * 360.0 * progress).to_fixed(0)} 0 -30)">
      <Dazed acrobat={fall.acrobat}/>
    </g>
  </g>
}

pub view Dazed(acrobat: Acrobat) {
  limbs = Limbs { arm: :raised, leg: :splayed }

  <g transform="translate(0 26)">
    <Figure acrobat={acrobat} posture={Posture { left: limbs, right: limbs, mood: :dazed }}/>
    for x in [-15, 0, 15] {
      <path
        fill="#f6c445"
        d="M {x} {-114 + x.abs() / 3} l 2 4 l 4 2 l -4 2 l -2 4 l -2 -4 l -4 -2 l 4 -2 z"
      />
    }
  </g>
}
