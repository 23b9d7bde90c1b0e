// A search of every shape that play can reach. It doesn't keep track of who stands where, so a fall
// is a model that allows anyone to go, and the rest to land in any order that the game might.
import ./acrobats { Acrobat }
import ./loads { Move, after }
import ./places { Place, Side }
import ./pyramid { Pyramid, standing_in }

// The places that are taken, from the floor up, and moved along so that the first is in slot 0.
type Shape = List<Place>

fn shape_of(places: [Place]) -> Shape {
  sorted = places.sorted_by(place => (place.row, place.slot))
  sorted.map(place => Place { row: place.row, slot: place.slot - sorted[0].slot })
}

fn is_open(standing: [Place], place: Place) -> Bool {
  not standing.has(place) and (place.row == 0 or standing.any(lower => place.rests_on(lower)))
}

// The nearest opening that isn't higher up, or both if two in the same row are as near.
fn nearest_openings(standing: [Place], from: Place) -> List<Place> {
  var openings = List.filled_by(from.row + 5, i => Place { row: 0, slot: from.slot - 2 + i })
  for lower in standing { openings += lower.places_above() }

  openings.retain(place => not standing.has(place) and place.row <= from.row)
  nearest = openings.map(place => (place.distance_squared(from), place.row)).min()
  openings.filter(place => (place.distance_squared(from), place.row) == nearest)
}

// The lowest land first, and those in one row may do so in any order.
fn land(standing: [Place], in_the_air: [Place], edit found: Set<Shape>) {
  if in_the_air.is_empty() { return found.add(shape_of(standing)) }
  for from in in_the_air.filter(place => place.row == in_the_air[0].row) {
    for to in Set.of(nearest_openings(standing, from)) {
      land(standing + [to], in_the_air.filter(place => place != from), edit found)
    }
  }
}

// The shapes that those who are left after a fall may settle into.
fn settled(survivors: Shape) -> Set<Shape> {
  var standing = List<Place>(), in_the_air = List<Place>(), found = Set<Shape>()
  for place in survivors {
    if is_open(standing, place) { standing.push(place) } else { in_the_air.push(place) }
  }

  land(standing, in_the_air, edit found)
  found
}

test "after any fall, the supported stay put and the rest take the nearest openings" (
  moves: List<Move>,
  fallers: Set<Acrobat>,
) {
  var pyramid = after(moves)
  before = copy pyramid
  survivors = pyramid.aboard().filter(one => not fallers.has(one))
  if survivors.is_empty() { return }

  pyramid.lose(pyramid.aboard().filter(one => fallers.has(one)))
  left = shape_of(survivors.map(one => before.places[one]))
  expect settled(left).has(shape_of(pyramid.places.values()))
  expect pyramid.middle() == before.middle()

  var standing = List<Place>()
  for one in survivors.sorted_by(one => before.places[one].row) {
    if not is_open(standing, before.places[one]) { continue }
    standing.push(before.places[one])
    expect pyramid.places[one] == before.places[one]
  }
}

// Adds what may come of any one or more of these falling.
fn add_falls(shape: Shape, edit tried: Set<Shape>, edit found: List<Shape>) {
  if shape.size == 1 { return }
  for faller in shape {
    survivors = shape_of(shape.filter(place => place != faller))
    if tried.has(survivors) { continue }
    tried.add(survivors)
    for next in settled(survivors) { found.push(next) }

    add_falls(survivors, edit tried, edit found)
  }
}

fn reachable() -> Set<Shape> {
  // A crouch or a quick stop ends in one of these, and never puts all ten on the floor.
  var waiting = List<Shape>()
  for count in 1..=10 {
    for height in (if count == 10 { 2 } else { 1 })..=min(count, 6) {
      waiting.push(shape_of(Pyramid.stacked(Acrobat.all[..count], height).places.values()))
    }
  }

  var shapes = Set<Shape>(), tried = Set<Shape>()
  while waiting.pop() is some(shape) {
    if shapes.has(shape) { continue }
    shapes.add(shape)
    add_falls(shape, edit tried, edit waiting)
    for side in Side.all {
      var pyramid = standing_in(shape)
      if pyramid.lean(side) { waiting.push(shape_of(pyramid.places.values())) }
    }
  }

  shapes
}

// The most that there can be between the middles of the two outermost acrobats.
pub const widest_span = 540

test "no shape that play can reach is wider than ten in a row" {
  set_time_limit(120s)
  var widest = 0
  for shape in reachable() {
    xs = shape.map(place => place.x())
    widest = max(widest, (xs.max() else 0) - (xs.min() else 0))
  }

  expect widest == widest_span
}
