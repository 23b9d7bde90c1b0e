// Where the acrobats are in the room, and who would hit the doorway.
import ./acrobats { Acrobat }
import ./house { Doorway, half_width }
import ./outlines { Area, Point }
import ./pyramid { Pyramid }

pub const body_half_width = 20.0
pub const body_height = 96.0

// How far each row is carried past the one below it, at a full sway.
const sway_per_row = 5.0

// How a pyramid is being carried. `sway` is about -1 in a full lean left, and 1 in a lean right.
pub data Stance { x: F64 = 0.0, sway: F64 = 0.0 }

pub fn Stance.shift(self, row: Int) -> F64 { @x + @sway * sway_per_row * F64(row) }

pub fn Stance.feet(self, pyramid: Pyramid, acrobat: Acrobat) -> Point {
  place = pyramid.places[acrobat]
  Point { x: F64(place.x() - pyramid.middle()) + @shift(place.row), y: F64(place.y()) }
}

// The room that an acrobat takes up. It begins just above their feet, so the floor isn't in it.
pub fn Stance.body(self, pyramid: Pyramid, acrobat: Acrobat) -> Area {
  Point { x, y } = @feet(pyramid, acrobat)
  Area {
    left: x - body_half_width,
    right: x + body_half_width,
    bottom: y + 1.0,
    top: y + body_height,
  }
}

// How far from the middle of the room anyone's feet can be steered.
const reach = (half_width - 2.0 * body_half_width).to_int_clamped()

// The least and the greatest x of a stance that keeps this shape clear of the side walls.
pub fn steering_limits(pyramid: Pyramid) -> (Int, Int) {
  offsets = pyramid.places.values().map(place => place.x() - pyramid.middle())
  (-reach - (offsets.min() else 0), reach - (offsets.max() else 0))
}

pub fn misfits(pyramid: Pyramid, stance: Stance, doorway: Doorway) -> List<Acrobat> {
  claim every one in result { pyramid.places.has(one) }
  claim result.all_distinct(one => one)
  claim never panics

  pyramid.aboard().filter(acrobat => not doorway.lets_through(stance.body(pyramid, acrobat)))
}
