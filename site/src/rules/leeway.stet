// Whether steering alone would get a shape through a doorway, and which way.
import ./bodies { Stance, misfits, steering_limits }
import ./house { Doorway, Room }
import ./places { Side }
import ./pyramid { Pyramid }

pub type Advice = walk_on | hold_steady | steer(Side) | reshape

// Whether everyone would get through from here, without sway. It stops at the first who wouldn't.
fn fits_at(pyramid: Pyramid, doorway: Doorway, x: F64) -> Bool {
  claim result == misfits(pyramid, Stance { x }, doorway).is_empty()

  pyramid.aboard().all(one => doorway.lets_through(Stance { x }.body(pyramid, one)))
}

spec fn is_spot(pyramid: Pyramid, doorway: Doorway, x: Int) -> Bool {
  (left, right) = steering_limits(pyramid)
  left <= x <= right and fits_at(pyramid, doorway, F64(x))
}

// Where a shape can be steered to fit a doorway, in whole units. That's too slow to find in every
// frame.
pub type Leeway { pub readonly pyramid: Pyramid, pub readonly doorway: Doorway, spots: List<Int> }
  claim every x in @spots { is_spot(@pyramid, @doorway, x) }
  claim every x: Int {
    if is_spot(@pyramid, @doorway, x) and is_spot(@pyramid, @doorway, x + 1) {
      @spots.has(x) and @spots.has(x + 1)
    }
  }

pub fn Leeway.new(pyramid: Pyramid, doorway: Doorway) -> Leeway {
  claim identical(result.pyramid, pyramid) and identical(result.doorway, doorway)

  (left, right) = steering_limits(pyramid)
  var found = List<Int>()
  for x in left..=right {
    invariant every spot: Int {
      found.has(spot) == (spot < x and is_spot(pyramid, doorway, spot))
    }

    if fits_at(pyramid, doorway, F64(x)) { found.push(x) }
  }

  // Nobody could steer to a lone spot, where the shape may be exactly as wide as the doorway.
  spots = found.filter(x => found.has(x - 1) or found.has(x + 1))
  prove every x: Int { found.has(x) == is_spot(pyramid, doorway, x) }
  prove every x in found { not found.has(x + 1) or spots.has(x) }
  prove every x in found { not found.has(x - 1) or spots.has(x) }
  Leeway { pyramid, doorway, spots }
}

pub fn Leeway.in_room(room: Room, pyramid: Pyramid) -> Leeway? {
  Leeway(pyramid, try room.doorway_to_fit())
}

pub fn Leeway.advice(self, stance: Stance) -> Advice {
  spec is_marked = not misfits(@pyramid, stance, @doorway).is_empty()
  claim (result == :walk_on) == not is_marked
  claim (result == :hold_steady) == (is_marked and fits_at(@pyramid, @doorway, stance.x))

  // It never sends them where the shape won't fit.
  claim if result is :steer(side) {
    any x: Int {
      is_spot(@pyramid, @doorway, x) and (side == :left) == (F64(x) < stance.x)
    }
  }

  // It never asks for another shape when steering would do.
  claim result != :reshape or every x: Int {
    not (is_spot(@pyramid, @doorway, x) and is_spot(@pyramid, @doorway, x + 1))
  }

  if misfits(@pyramid, stance, @doorway).is_empty() { return :walk_on }
  if fits_at(@pyramid, @doorway, stance.x) { return :hold_steady }

  // The spots go from left to right, and the first wins a tie.
  nearest = @spots.min_by(x => (F64(x) - stance.x).abs()) else return :reshape
  :steer(if F64(nearest) < stance.x { :left } else { :right })
}
