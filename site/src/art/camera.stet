// Perspective. The camera follows the troupe from behind and above, so that the troupe is always
// drawn at its true size, with the floor under it at y = 0.
import ../rules/house { Room, room_length }
import ../rules/outlines { Outline }

const eye_height = 330.0
const trail = 640.0

// Anything nearer to the camera than this is far outside the picture.
const nearest = 130.0

// A room is drawn in bays, like slices of a loaf. On the stairs, each bay but the first and the
// last is a step lower than the one before it.
pub const bays = 8
pub const bay_length = room_length / F64(bays)
const step_height = 34.0
const steps = bays - 2
pub const stairs_height = F64(steps) * step_height

// The height of the floor in this bay, counting them from the start of the route.
pub fn floor_level(route: [Room], bay: Int) -> F64 {
  stairs = route.find(:stairs) else return 0.0
  F64((bay - stairs * bays).clamp(0, steps)) * -step_height
}

// The floor's height under the troupe, which takes each step over the first `part` of its bay.
fn eased_level(route: [Room], distance: F64, part: F64) -> F64 {
  position = distance / bay_length
  bay = position.floor().to_int_clamped()
  (from, to) = (floor_level(route, bay - 1), floor_level(route, bay))
  from + (to - from) * min((position - F64(bay)) / part, 1.0)
}

// `jolt` is how far the troupe is below the camera's smooth path down the stairs.
pub data Camera { distance: F64, level: F64, jolt: F64 }

pub fn Camera.following(route: [Room], distance: F64) -> Camera {
  level = eased_level(route, distance, 1.0)
  Camera { distance, level, jolt: level - eased_level(route, distance, 0.3) }
}

pub fn Camera.sees(self, distance: F64) -> Bool { distance - @distance + trail > nearest }

pub fn Camera.scale(self, distance: F64) -> F64 {
  trail / max(distance - @distance + trail, nearest)
}

fn Camera.screen_y(self, height: F64, distance: F64) -> F64 {
  (eye_height + @level - height) * @scale(distance) - eye_height
}

// The transform for a flat drawing that faces the camera, with its origin at this height.
pub fn Camera.placing(self, height: F64, distance: F64) -> Text {
  "translate(0 {@screen_y(height, distance).to_fixed(2)}) scale({@scale(distance).to_fixed(4)})"
}

fn Camera.point(self, x: F64, height: F64, distance: F64) -> Text {
  "{(x * @scale(distance)).to_fixed(1)} {@screen_y(height, distance).to_fixed(1)}"
}

// The stretch of the route between two distances.
pub data Span { near: F64, far: F64 }

pub fn Span.inset(self, by: F64) -> Span { Span { near: @near + by, far: @far - by } }

// The path of a level rectangle, such as a tile.
pub fn Camera.flat(self, span: Span, height: F64, left: F64, right: F64) -> Text {
  "M{@point(left, height, span.near)} {@point(left, height, span.far)} "
    + "{@point(right, height, span.far)} {@point(right, height, span.near)}Z"
}

// The path of a rectangle on a side wall, such as a window.
pub fn Camera.upright(self, span: Span, x: F64, bottom: F64, top: F64) -> Text {
  "M{@point(x, bottom, span.near)} {@point(x, top, span.near)} "
    + "{@point(x, top, span.far)} {@point(x, bottom, span.far)}Z"
}

pub fn path_of(outline: Outline) -> Text {
  "M"
    + outline.corners.map(corner => "{corner.x.to_fixed(1)} {(-corner.y).to_fixed(1)}").join(" ")
    + "Z"
}
