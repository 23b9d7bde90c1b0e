import ./changes { Change, after }

// A pyramid as text, from its top row down, with each acrobat's initial.
pub fn sketch(pyramid: Pyramid) -> List<Text> {
  left = pyramid.places.values().map(place => place.x()).min() else 0
  var lines = List<Text>()
  for row in reverse 0..pyramid.height() {
    var line = ""
    for acrobat in pyramid.aboard().sorted_by(one => pyramid.places[one].x()) {
      place = pyramid.places[acrobat]
      if place.row != row { continue }
      line = line.pad_end((place.x() - left) / 30) + acrobat.title.first_bytes(1)
    }

    lines.push(line)
  }

  lines
}

// A pyramid with someone in each of these places.
pub fn standing_in(shape: [Place]) -> Pyramid {
  Pyramid { places: Map.of(List.filled_by(shape.size, i => i), i => (Acrobat.all[i], shape[i])) }
}

test "the rehearsal is a classic pyramid, with the sturdiest under its middle" {
  expect sketch(Pyramid.rehearsal()) == ["   P", "  L R", " S K Y", "T B O M"]
}

test "crouching spreads the rows, but never puts everyone on the floor" {
  var pyramid = Pyramid.rehearsal()
  pyramid.crouch()
  expect sketch(pyramid) == ["  P R", " L S Y", "M O B T K"]
  for _ in 0..2 {
    pyramid.crouch()
    expect sketch(pyramid) == [" P L Y R", "K T B O M S"]
  }
}

test "a crouch never makes them taller, even when only the bottom row is left" {
  var pyramid = Pyramid.stacked([:bruno, :olga, :kofi], 1)
  pyramid.crouch()
  expect pyramid.height() == 1
}

test "stacking adds a row, up to the ceiling" {
  var pyramid = Pyramid.rehearsal()
  pyramid.stack_higher()
  expect sketch(pyramid) == ["  P", " L R", "Y S", " M K", "O B T"]
  for _ in 0..2 {
    pyramid.stack_higher()
    expect pyramid.height() == 6
  }
}

test "any number of acrobats can be stacked to any height that they can reach" {
  count = each(1..=10)
  for height in 1..=min(count, 6) {
    pyramid = Pyramid.stacked(Acrobat.all[..count], height)
    expect pyramid.height() == height and pyramid.places.size == count
  }
}

test "a crouch or a quick stop tidies away any lean, with the sturdiest lowest" (
  changes: List<Change>,
) {
  var pyramid = after(changes)
  if pyramid.places.is_empty() { return }
  if each(true, false) { pyramid.crouch() } else { pyramid.stack_higher() }
  expect pyramid.places == Pyramid.stacked(pyramid.aboard(), pyramid.height()).places
  rows = pyramid.aboard().map(one => pyramid.places[one].row)
  expect rows == rows.sorted()

  // The bottom row is even about its middle, and nobody hangs far out past its ends.
  floor = pyramid.places.values().filter(place => place.row == 0).map(place => place.x())
  expect floor.sum() == pyramid.floor_middle() * floor.size
  expect pyramid.places.all(
    (_, place) => (place.x() - pyramid.floor_middle()).abs() <= 30 * floor.size
  )
}

test "a lean sends the top performers toward that side, a place at a time" {
  var pyramid = Pyramid.rehearsal()
  expect pyramid.lean(:right)
  expect sketch(pyramid) == ["   L P", "  S R", "   K Y", "T B O M"]
  expect pyramid.lean(:right)
  expect sketch(pyramid) == ["   S L", "    R P", "   K Y", "T B O M"]
}

test "someone who is being stood on can't climb, and nor can the bottom row" {
  var pyramid = Pyramid.rehearsal()
  expect not pyramid.climb(each(:lola, :kofi, :tiny), each(:left, :right))
}

test "a climber with nowhere to go stays put, and never steps down to the floor" {
  var pyramid = Pyramid.stacked([:bruno, :olga, :pip], 2)
  expect pyramid.lean(:left)
  expect not pyramid.lean(:left)
  expect sketch(pyramid) == ["P", " B O"]
}

test "those who still have a shoulder under them stay where they are when someone falls" {
  var pyramid = Pyramid.rehearsal()
  pyramid.lose([:bruno])
  expect sketch(pyramid) == ["   P", "  L R", " S K Y", "T   O M"]
}

test "those who lose all their support drop into the nearest opening" {
  var pyramid = Pyramid.rehearsal()
  pyramid.lose([:lola, :remy])
  expect sketch(pyramid) == ["  P", " S K Y", "T B O M"]

  // Kofi lands first, and the other two find that he's under them.
  pyramid.lose([:tiny, :bruno, :olga, :magda])
  expect sketch(pyramid) == [" P", "S Y", " K"]
}

test "someone who loses their support doesn't rise onto a neighbor's shoulders" {
  // This is what the stairs leave of three rows that keep too far to the left.
  var pyramid = after([:crouch])
  pyramid.lose([:bruno, :olga, :magda, :sven, :lola])
  expect sketch(pyramid) == ["R P", " Y", "  T K"]
}

// Where a climber should end up, found by measuring to every place in the room with its own ruler.
fn model_climb(pyramid: Pyramid, climber: Acrobat, side: Side) -> (Int, Int) {
  spots = pyramid.places.values().map(place => (2 * place.slot + place.row, Int(place.row)))
  (x, y) = (
    2 * pyramid.places[climber].slot + pyramid.places[climber].row,
    Int(pyramid.places[climber].row),
  )
  if y == 0 or spots.has((x - 1, y + 1)) or spots.has((x + 1, y + 1)) { return (x, y) }

  others = spots.filter(spot => spot != (x, y))
  var best = (x, y), shortest = F64.infinity()
  for row in 1..6 {
    for steps in 1..30 {
      across = x + steps * side.sign
      is_held = others.has((across - 1, row - 1)) or others.has((across + 1, row - 1))
      distance = F64(steps * 30).hypot(F64((row - y) * 70))
      if is_held and not others.has((across, row)) and distance < shortest {
        best = (across, row)
        shortest = distance
      }
    }
  }

  best
}

test "every climb agrees with a plain model" (changes: List<Change>, side: Side) {
  pyramid = after(changes)
  for climber in pyramid.aboard() {
    var climbed = copy pyramid
    _ = climbed.climb(climber, side)
    place = climbed.places[climber]
    expect (2 * place.slot + place.row, Int(place.row)) == model_climb(pyramid, climber, side)
  }
}

fn lean_once(edit pyramid: Pyramid, side: Side) -> Beat {
  before = copy pyramid
  _ = pyramid.lean(side)
  pyramid.beat_since(before)
}

test "a beat names just those who climbed, and they can all climb back" (
  changes: List<Change>,
  side: Side,
) {
  before = after(changes)
  var pyramid = copy before
  beat = lean_once(edit pyramid, side)
  for one, was in before.places { expect beat.has(one) == (pyramid.places[one] != was) }

  expect pyramid.has_moved_from(beat) == not beat.is_empty()
  expect pyramid.climb_back(beat) and pyramid == before and not pyramid.has_moved_from(beat)
}

test "after a fall, the climbers who are left go back, and the fallen don't" {
  (faller, shape) =
    each((Acrobat.tiny, "  P/ L R/S K Y/ B O M"), (Acrobat.pip, "  L R/ S K Y/T B O M"))
  var pyramid = Pyramid.rehearsal()
  beat = lean_once(edit pyramid, :right)
  pyramid.lose([faller])
  expect pyramid.climb_back(beat) and sketch(pyramid).join("/") == shape
}

test "a climber who has dropped into the midst of the bottom row goes back up" {
  floor = [0, 1, 2, 4].map(slot => Place { row: 0, slot })
  var pyramid = standing_in(
    floor + [Place { row: 1, slot: 0 }, Place { row: 2, slot: 0 }, Place { row: 2, slot: -1 }]
  )
  beat = lean_once(edit pyramid, :right)
  pyramid.lose([:olga, :tiny])
  expect sketch(pyramid) == ["  Y", " K", "B S     M"]
  expect pyramid.climb_back(beat) and sketch(pyramid) == ["Y S", " K", "B       M"]
}

// Leans left after these changes, loses the fallers, and finds no way back from `shape`.
fn expect_no_way_back(changes: [Change], fallers: [Acrobat], shape: [Text]) {
  var pyramid = after(changes)
  beat = lean_once(edit pyramid, :left)
  pyramid.lose(fallers)
  before = copy pyramid
  expect sketch(pyramid) == shape and pyramid.has_moved_from(beat)
  expect not pyramid.climb_back(beat) and pyramid == before
}

test "nobody goes back to a place that's taken, or onto thin air, or off an end of the bottom row" {
  // Kofi has dropped into the place that Yuki left.
  expect_no_way_back([], [:bruno, :olga], [" P R", "  L Y", " S   K", "T     M"])

  // The place that Yuki left was on Olga and Magda.
  expect_no_way_back([], [:olga, :magda], [" P R", "  L Y", " S K", "T B"])

  // Pip climbed out over Kofi, and has dropped to the floor beyond him.
  expect_no_way_back([:crouch, :crouch], [:kofi], ["   L Y R", "P   T B O M S"])
}

test "nobody climbs back from under someone who has landed on them alone" {
  var pyramid = standing_in([
    Place { row: 0, slot: 0 },
    Place { row: 0, slot: 1 },
    Place { row: 1, slot: 1 },
    Place { row: 2, slot: 1 },
  ])
  before = copy pyramid
  expect not pyramid.climb_back(Map.of_pairs([(Acrobat.tiny, Place { row: 1, slot: -1 })]))
  expect pyramid == before
}
