// A search of every shape that play can reach. It doesn't keep track of who stands where, so a fall
// is a model that allows anyone to go, and the rest to land in any order that the game might.
import ./acrobats { Acrobat }
import ./changes { Change, after }
import ./places { Place, Side }
import ./pyramid { Pyramid, standing_in }

// The places that are taken, from the floor up, and moved along so that the first is in slot 0.
type Layout = List<Place>

fn layout_of(places: [Place]) -> Layout {
  sorted = places.sorted_by(place => (place.row, place.slot))
  sorted.map(place => Place { row: place.row, slot: place.slot - sorted[0].slot })
}

fn is_open(standing: [Place], place: Place) -> Bool {
  not standing.has(place) and (place.row == 0 or standing.any(lower => place.rests_on(lower)))
}

// The nearest opening that isn't higher up, or both if two in the same row are as near.
fn nearest_openings(standing: [Place], from: Place) -> List<Place> {
  var openings = List.filled_by(from.row + 5, i => Place { row: 0, slot: from.slot - 2 + i })
  for lower in standing { openings += lower.places_above() }

  openings.retain(place => not standing.has(place) and place.row <= from.row)
  nearest = openings.map(place => (place.distance_squared(from), place.row)).min()
  openings.filter(place => (place.distance_squared(from), place.row) == nearest)
}

// The lowest land first, and those in one row may do so in any order.
fn land(standing: [Place], in_the_air: [Place], edit found: List<List<Place>>) {
  if in_the_air.is_empty() { return found.push(standing) }
  for from in in_the_air.filter(place => place.row == in_the_air[0].row) {
    for to in Set.of(nearest_openings(standing, from)) {
      land(standing + [to], in_the_air.filter(place => place != from), edit found)
    }
  }
}

// The places that those who are left after a fall may settle into.
fn landings(survivors: Layout) -> List<List<Place>> {
  var standing = List<Place>(), in_the_air = List<Place>(), found = List<List<Place>>()
  for place in survivors {
    if is_open(standing, place) { standing.push(place) } else { in_the_air.push(place) }
  }

  land(standing, in_the_air, edit found)
  found
}

fn settled(survivors: Layout) -> Set<Layout> { Set.of(landings(survivors).map(layout_of)) }

test "after any fall, the supported stay put and the rest take the nearest openings" (
  changes: List<Change>,
  fallers: Set<Acrobat>,
) {
  var pyramid = after(changes)
  before = copy pyramid
  survivors = pyramid.aboard().filter(one => not fallers.has(one))
  if survivors.is_empty() { return }

  pyramid.lose(pyramid.aboard().filter(one => fallers.has(one)))
  left = layout_of(survivors.map(one => before.places[one]))
  expect settled(left).has(layout_of(pyramid.places.values()))
  expect pyramid.middle() == before.middle()

  var standing = List<Place>()
  for one in survivors.sorted_by(one => before.places[one].row) {
    if not is_open(standing, before.places[one]) { continue }
    standing.push(before.places[one])
    expect pyramid.places[one] == before.places[one]
  }
}

// Adds what may come of any one or more of these falling.
fn add_falls(layout: Layout, edit tried: Set<Layout>, edit found: List<Layout>) {
  if layout.size == 1 { return }
  for faller in layout {
    survivors = layout_of(layout.filter(place => place != faller))
    if tried.has(survivors) { continue }
    tried.add(survivors)
    for next in settled(survivors) { found.push(next) }

    add_falls(survivors, edit tried, edit found)
  }
}

// A crouch or a quick stop ends in one of these, and never puts all ten on the floor.
fn tidy_layouts() -> List<Layout> {
  var layouts = List<Layout>()
  for count in 1..=10 {
    for height in (if count == 10 { 2 } else { 1 })..=min(count, 6) {
      layouts.push(layout_of(Pyramid.stacked(Acrobat.all[..count], height).places.values()))
    }
  }

  layouts
}

fn reachable(with_falls: Bool = true) -> Set<Layout> {
  var waiting = tidy_layouts()
  var layouts = Set<Layout>(), tried = Set<Layout>()
  while waiting.pop() is some(layout) {
    if layouts.has(layout) { continue }
    layouts.add(layout)
    if with_falls { add_falls(layout, edit tried, edit waiting) }
    for side in Side.all {
      var pyramid = standing_in(layout)
      if pyramid.lean(side) { waiting.push(layout_of(pyramid.places.values())) }
    }
  }

  layouts
}

// The most that there can be between the middles of the two outermost acrobats.
pub const widest_span = 540

test "no shape that play can reach is wider than ten in a row" {
  set_time_limit(120s)
  var widest = 0
  for layout in reachable() {
    xs = layout.map(place => place.x())
    widest = max(widest, (xs.max() else 0) - (xs.min() else 0))
  }

  expect widest == widest_span
}

// Taking back a beat after a fall can make a shape that no lean could. So from the first fall on,
// this second search keeps just the bottom row, and allows the rest to stand on it in any way at
// all. `kept` has the slots of those who have been in it since the last crouch or quick stop.
data Footing { floor: List<Int>, kept: List<Int>, above: Int }

fn footing_of(places: [Place], kept: [Int]) -> Footing {
  floor = places.filter(place => place.row == 0).map(place => Int(place.slot)).sorted()
  Footing {
    floor: floor.map(slot => slot - floor[0]),
    kept: floor.filter(slot => kept.has(slot)).map(slot => slot - floor[0]),
    above: places.size - floor.size,
  }
}

// Every way for the rest to stand on this bottom row.
fn stackings(footing: Footing) -> Set<Layout> {
  var layouts = Set.of([footing.floor.map(slot => Place { row: 0, slot })])
  for _ in 0..footing.above {
    var taller = Set<Layout>()
    for layout in layouts {
      for place in layout.flat_map(lower => lower.places_above()) {
        if not layout.has(place) { taller.add(layout_of(layout + [place])) }
      }
    }

    layouts = taller
  }

  layouts
}

// Any who have dropped into the bottom row may go back up, if that leaves its middle where it is.
fn add_risings(footing: Footing, edit found: Set<Footing>) {
  Footing { floor, kept, above } = footing
  var choices: List<List<Int>> = [kept]
  for slot in floor {
    if not kept.has(slot) { choices += choices.map(slots => slots + [slot]) }
  }

  for slots in choices {
    if slots.is_empty() or (slots.min() else 0) + (slots.max() else 0) != floor.last() { continue }
    risen = footing_of(slots.map(slot => Place { row: 0, slot }), kept)
    found.add(Footing { ..risen, above: above + floor.size - slots.size })
  }
}

// Adds the bottom rows that may come of any one or more of these falling.
fn add_footings(
  layout: Layout,
  kept: [Int],
  edit tried: Set<(Layout, List<Int>)>,
  edit found: Set<Footing>,
) {
  if layout.size == 1 { return }
  for faller in layout {
    rest = layout.filter(place => place != faller)
    still = kept.filter(slot => faller != Place { row: 0, slot }).map(slot => slot - rest[0].slot)
    survivors = layout_of(rest)
    if tried.has((survivors, still)) { continue }
    tried.add((survivors, still))
    for places in landings(survivors) { found.add(footing_of(places, still)) }

    add_footings(survivors, still, edit tried, edit found)
  }
}

test "no shape that taking back a beat can lead to is wider than ten in a row" {
  set_time_limit(120s)
  var footings = Set<Footing>(), tried = Set<(Layout, List<Int>)>(), widest = 0
  for layout in reachable(with_falls: false) {
    floor = layout.filter(place => place.row == 0).map(place => Int(place.slot))
    add_footings(layout, floor, edit tried, edit footings)
  }

  var done = Set<Footing>()
  while footings.size > done.size {
    for footing in copy footings {
      if done.has(footing) { continue }
      done.add(footing)
      add_risings(footing, edit footings)
      for layout in stackings(footing) {
        xs = layout.map(place => place.x())
        widest = max(widest, (xs.max() else 0) - (xs.min() else 0))
        add_footings(layout, footing.kept, edit tried, edit footings)
      }
    }
  }

  expect widest == widest_span
}
