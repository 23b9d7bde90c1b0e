// Who stands where, and the ways in which that can change.
import ./acrobats { Acrobat }
import ./places { Place, Row, Side, Slot, most_rows, place_width }

part pyramid_lemmas

pub type Pyramid {
  pub readonly places: Map<Acrobat, Place> = Map(),
  // How far the bottom row's middle is to the right of the point that the player steers. Only a
  // fall changes it.
  off_center: Int = 0,
}
  // No two acrobats are in one place.
  claim every one, here in @places {
    every other, there in @places { one == other or here != there }
  }
  // Nobody stands on thin air.
  claim every _, place in @places { place.row == 0 or @is_supported(place) }
  // Nobody strays as far as either end of Slot.
  claim every _, place in @places { is_in_reach(place, @places.size) }
  // A fall moves the bottom row's middle by no more than the whole width of Slot.
  claim @off_center.abs() <= 120 * place_width * (10 - @places.size)

// A tidy bottom row is within slots 0 to 9. Only a fall can take it further, and by at most five
// slots, since those who drop to the floor land in the floor_below where they were.
pub spec fn is_in_reach(place: Place, aboard: Int) -> Bool {
  drift = 5 * (10 - aboard)
  -drift - place.row <= place.slot <= 9 + drift
}

pub fn Pyramid.is_taken(self, place: Place) -> Bool { @places.any((_, taken) => taken == place) }

// Whether there's a shoulder under this place. One is enough for an acrobat.
pub fn Pyramid.is_supported(self, place: Place) -> Bool {
  @places.any((_, lower) => place.rests_on(lower))
}

// The number of rows.
pub fn Pyramid.height(self) -> Int {
  claim every _, place in @places { place.row < result }
  claim if @places.is_empty() {
    result == 0
  } else {
    any _, place in @places { place.row == result - 1 }
  }

  @places.values().map(place => Int(place.row) + 1).max() else 0
}

// The x that's halfway between the two ends of the bottom row.
pub fn Pyramid.floor_middle(self) -> Int {
  claim result.abs() <= 60 * place_width

  slots = @places.values().filter(place => place.row == 0).map(place => Int(place.slot))
  ((slots.min() else 0) + (slots.max() else 0)) * (place_width / 2)
}

// Whether the same acrobats are in the same places in the bottom row.
pub spec fn is_same_floor(a: Pyramid, b: Pyramid) -> Bool {
  every one: Acrobat {
    (here, there) = (a.places.get(one), b.places.get(one))
    here == there or (here?.row != 0 and there?.row != 0)
  }
}

// The x of the point on the floor that the player steers.
pub fn Pyramid.middle(self) -> Int { @floor_middle() - @off_center }

// Those who are aboard, from the sturdiest to the lightest.
pub fn Pyramid.aboard(self) -> List<Acrobat> {
  claim every one: Acrobat {
    result.count(other => other == one) == if @places.has(one) { 1 } else { 0 }
  }

  claim result.size == @places.size and result.all_distinct(one => one)

  found = Acrobat.all.filter(one => @places.has(one))
  proof pigeonhole(found, one => one, @places.keys())
  proof pigeonhole(@places.keys(), one => one, found)
  found
}

// The whole troupe, as the bell finds them.
pub fn Pyramid.rehearsal() -> Pyramid { Pyramid.stacked(Acrobat.all, 4) }

// Builds a tidy pyramid from the floor up, and each row from its middle outward, so that those who
// come first in `troupe` carry the most.
pub fn Pyramid.stacked(troupe: [Acrobat], height: Int) -> Pyramid {
  require 1 <= height <= min(troupe.size, most_rows)
  proved require troupe.size <= 10 and troupe.all_distinct(one => one)
  claim every one: Acrobat { result.places.has(one) == troupe.has(one) }
  claim result.height() == height and result.places.size == troupe.size and result.off_center == 0
  claim never panics

  sizes = row_sizes(troupe.size, height)
  var pyramid = Pyramid {}
  var row: Row = 0, in_row = 0
  for at, acrobat in troupe {
    invariant row < height and 0 <= in_row <= sizes[row] and at == sizes[..row].sum() + in_row
    invariant every _, place in pyramid.places { place.row <= row }
    invariant at == 0 or any _, place in pyramid.places { place.row == row }
    invariant pyramid.places.size == at and pyramid.off_center == 0
    invariant every one: Acrobat { pyramid.places.has(one) == troupe[..at].has(one) }
    invariant every _, place in pyramid.places { -place.row <= place.slot < sizes[0] }
    invariant every r in 0..most_rows {
      count_in_row(pyramid, r) == if r < row { sizes[r] } else if r == row { in_row } else { 0 }
    }

    if pyramid.places.has(acrobat) { panic("an acrobat is listed twice") }
    if in_row == sizes[row] {
      row += 1
      in_row = 0
    }

    pyramid.board(acrobat, pyramid.most_central_opening(row, sizes[0]))
    in_row += 1
  }

  // Every row has someone in it, so the troupe isn't used up before the last.
  prove if row + 1 < height { sizes[..row + 1].sum() < sizes.sum() }
  prove row == height - 1
  pyramid
}

// Shares the acrobats evenly between the rows, and then moves one from the top to the floor, which
// gives ten in four rows their classic 4, 3, 2, 1.
fn row_sizes(count: Int, height: Int) -> List<Int> {
  proved require 1 <= height <= min(count, most_rows) and count <= 10
  claim result.size == height and result.sum() == count
  claim every size in result { 1 <= size <= count }
  claim every row in 1..height { result[row] <= result[row - 1] }

  var sizes = List.filled_by(height, row => (count - row).ceil_div(height))
  if sizes[height - 1] > 1 {
    sizes[height - 1] -= 1
    sizes[0] += 1
  }

  sizes
}

fn Pyramid.most_central_opening(self, row: Row, base: Int) -> Place {
  proved require 1 <= base <= 10 and every _, place in @places { -place.row <= place.slot < base }
  proved require count_in_row(self, row) < if row == 0 { base } else { count_in_row(self, row - 1) }
  claim @has_room_at(result) and result.row == row and -row <= result.slot < base

  candidates = List.filled_by(base + row, i => Place { row, slot: i - row })
  prove every slot in -row..base { candidates[slot + row] == Place { row, slot } }
  proof row_has_opening(self, row, base)
  center = (base - 1) * place_width / 2
  candidates.filter(place => @has_room_at(place)).min_by(place => (place.x() - center).abs())
    else panic("a row is never wider than the one below it")
}

fn Pyramid.has_room_at(self, place: Place) -> Bool {
  not @is_taken(place) and (place.row == 0 or @is_supported(place))
}

fn Pyramid.board(edit self, acrobat: Acrobat, place: Place) {
  proved require not @places.has(acrobat) and @has_room_at(place)
  proved require @off_center == 0 and @places.size < 10
  proved require is_in_reach(place, @places.size + 1)
  proved require every _, other in @places { is_in_reach(other, @places.size + 1) }

  @places[acrobat] = place
}

// Spreads the acrobats over one row fewer. They won't go below two, since nobody will get down.
pub fn Pyramid.crouch(edit self) {
  claim never panics
  claim @height() == if old @height() > 2 { old @height() - 1 } else { old @height() }

  proof no_taller_than_its_number(self)
  @restack(if @height() > 2 { @height() - 1 } else { @height() })
}

// Piles the acrobats one row higher, as far as the ceiling allows.
pub fn Pyramid.stack_higher(edit self) {
  claim never panics
  claim @height() == min(old @height() + 1, min(most_rows, @places.size))

  @restack(min(@height() + 1, most_rows))
}

fn Pyramid.restack(edit self, height: Int) {
  proved require 0 <= height <= most_rows and (height > 0 or @places.is_empty())
  claim every one: Acrobat { @places.has(one) == (old @places).has(one) }
  claim @places.size == (old @places).size and @height() == min(height, @places.size)
  claim @off_center == old @off_center

  troupe = @aboard()
  if troupe.is_empty() { return }
  @places = Pyramid.stacked(troupe, min(height, troupe.size)).places
}

// Whether this acrobat is off the floor, with nobody on their shoulders.
pub fn Pyramid.is_top_performer(self, acrobat: Acrobat) -> Bool {
  claim result
    == (@places.get(acrobat) is some(here)
      and here.row > 0
      and every _, other in @places { not other.rests_on(here) })

  here = @places.get(acrobat) else return false
  here.row > 0 and not @places.any((_, upper) => upper.rests_on(here))
}

// An acrobat can climb to an empty place on the shoulders of someone else.
spec fn can_climb_to(pyramid: Pyramid, climber: Acrobat, side: Side, place: Place) -> Bool {
  place.is_toward(side, pyramid.places[climber])
    and (every _, taken in pyramid.places { taken != place })
    and any carrier, lower in pyramid.places { carrier != climber and place.rests_on(lower) }
}

// Whether `to` is where a turn to climb should leave this acrobat.
spec fn is_end_of_turn(pyramid: Pyramid, climber: Acrobat, side: Side, to: Place) -> Bool {
  from = pyramid.places.get(climber) else return false
  has_somewhere = any place: Place { can_climb_to(pyramid, climber, side, place) }
  if not (pyramid.is_top_performer(climber) and has_somewhere) { return to == from }

  can_climb_to(pyramid, climber, side, to) and every place: Place {
    if can_climb_to(pyramid, climber, side, place) {
      (to.distance_squared(from), to.row) <= (place.distance_squared(from), place.row)
    }
  }
}

// Moves a top performer to the nearest supported place on that side of them, or to the lower of two
// that are as near. Returns false if they stay where they are.
pub fn Pyramid.climb(edit self, climber: Acrobat, side: Side) -> Bool {
  claim result
    == (old @is_top_performer(climber)
      and any place: Place { can_climb_to(old self, climber, side, place) })
  claim if @places.get(climber) is some(to) { is_end_of_turn(old self, climber, side, to) }
  claim every one: Acrobat {
    if one != climber or not result { @places.get(one) == (old @places).get(one) }
  }

  claim @places.has(climber) == (old @places).has(climber)

  if not @is_top_performer(climber) { return false }
  from = @places[climber]
  to = @perches(climber)
      .filter(place => place.is_toward(side, from))
      .min_by(place => (place.distance_squared(from), place.row))
    else return false
  @places[climber] = to
  true
}

// The empty places on the shoulders of everyone but `climber`. Some may be listed twice.
fn Pyramid.perches(self, climber: Acrobat) -> List<Place> {
  claim every place: Place {
    result.has(place)
      == (not @is_taken(place)
        and any carrier, lower in @places { carrier != climber and place.rests_on(lower) })
  }

  var found = List<Place>()
  for carrier, lower in @places {
    invariant every place: Place {
      found.has(place) == any done, under in @places {
        not _rest.has(done) and done != climber and place.rests_on(under)
      }
    }

    if carrier != climber { found.extend(lower.places_above()) }
  }

  found.filter(place => not @is_taken(place))
}

// Whether `one` has their turn before `other` in a beat. The highest go first, and then those
// nearest that side, so that each makes room for the next.
spec fn goes_before(pyramid: Pyramid, one: Acrobat, other: Acrobat, side: Side) -> Bool {
  here = pyramid.places.get(one) else return false
  there = pyramid.places.get(other) else return false
  here.row > there.row or (here.row == there.row and here.is_toward(side, there))
}

// Whether this acrobat had their one turn in a beat. When it came, those who go before them were
// where the beat leaves them, and everyone else was where it found them.
spec fn had_turn(before: Pyramid, after: Pyramid, climber: Acrobat, side: Side) -> Bool {
  opaque

  to = after.places.get(climber) else return false
  any midway: Pyramid {
    is_end_of_turn(midway, climber, side, to) and every one: Acrobat {
      midway.places.get(one)
        == if goes_before(before, one, climber, side) {
          after.places.get(one)
        } else {
          before.places.get(one)
        }
    }
  }
}

// Whether `after` is what one beat of a lean makes of `before`.
pub spec fn is_beat(before: Pyramid, after: Pyramid, side: Side) -> Bool {
  every one: Acrobat {
    if before.places.has(one) {
      had_turn(before, after, one, side)
    } else {
      not after.places.has(one)
    }
  }
}

// One beat of a lean, in which each acrobat gets a turn to climb. Returns whether anyone moved.
pub fn Pyramid.lean(edit self, side: Side) -> Bool {
  claim never panics
  claim is_beat(old self, self, side)
  claim result == any one, was in old @places { @places.get(one) != was }

  // However long the lean goes on, it drops nobody, and leaves the bottom row as it is.
  claim every one: Acrobat { @places.has(one) == (old @places).has(one) }
  claim @places.size == (old @places).size
  claim every one, was in old @places {
    @places[one] == was
      or (was.row > 0 and @places[one].row > 0 and @places[one].is_toward(side, was))
  }

  var has_moved = false
  turns = @turns(side)
  for at, climber in turns {
    invariant every one: Acrobat {
      turns[..at].has(one) or @places.get(one) == (old @places).get(one)
    }

    invariant every one in turns[..at] { had_turn(old self, self, one, side) }
    invariant has_moved == any one, was in old @places { @places.get(one) != was }

    spec midway = self
    if @climb(climber, side) { has_moved = true }
    proof turn_is_taken(old self, midway, self, climber, side)
    prove every one in turns[..at] { had_turn(old self, self, one, side) } by {
      turn_stands(old self, midway, self, one, side)
    }
  }

  has_moved
}

// Everyone aboard, in the order of their turns.
fn Pyramid.turns(self, side: Side) -> List<Acrobat> {
  claim every one: Acrobat { result.has(one) == @places.has(one) }
  claim every i, one in result {
    every j, other in result { goes_before(self, one, other, side) == (i < j) }
  }

  @aboard().sorted_by(one => (-@places[one].row, -side.sign * @places[one].x()))
}

// Everyone who climbed in one beat of a lean, and the place that each of them left.
pub type Beat = Map<Acrobat, Place>

pub fn Pyramid.beat_since(self, before: Pyramid) -> Beat {
  claim is_record_of(result, before, self)

  before.places.filter((one, was) => @places.get(one) != was)
}

// Whether this beat names just those who moved between the two shapes, and where they were.
pub spec fn is_record_of(beat: Beat, before: Pyramid, after: Pyramid) -> Bool {
  every one: Acrobat {
    was = before.places.get(one)
    beat.get(one) == if after.places.get(one) == was { none } else { was }
  }
}

// Whether any of this beat's climbers is aboard, and away from the place that they left.
pub fn Pyramid.has_moved_from(self, beat: Beat) -> Bool {
  claim result == not is_taken_back(self, self, beat)

  beat.any((one, was) => @places.get(one) is some(here) and here != was)
}

// Whether each climber who is aboard has gone back to the place that they left, and nobody else has
// moved.
pub spec fn is_taken_back(before: Pyramid, after: Pyramid, beat: Beat) -> Bool {
  every one: Acrobat {
    goes_back = before.places.has(one) and beat.has(one)
    after.places.get(one) == if goes_back { beat.get(one) } else { before.places.get(one) }
  }
}

// Whether going back gives a shape that keeps Pyramid's rules, and the bottom row's middle.
pub spec fn can_take_back(pyramid: Pyramid, beat: Beat) -> Bool {
  any earlier: Pyramid {
    is_taken_back(pyramid, earlier, beat) and earlier.floor_middle() == pyramid.floor_middle()
  }
}

// Sends this beat's climbers who are still aboard back to the places that they left. A fall since
// then may have made that impossible, and if so it moves nobody and returns false.
pub fn Pyramid.climb_back(edit self, beat: Beat) -> Bool {
  proved require every _, place in beat { is_in_reach(place, @places.size) }
  claim result == can_take_back(old self, beat)
  claim if result { is_taken_back(old self, self, beat) } else { identical(self, old self) }
  claim @floor_middle() == old @floor_middle() and @middle() == old @middle()
  claim @places.size == (old @places).size
  claim never panics

  places = Map.of(@aboard(), one => (one, beat.get(one) else @places[one]))
  prove every one: Acrobat {
    places.get(one)
      == if @places.has(one) and beat.has(one) { beat.get(one) } else { @places.get(one) }
  }

  proof pigeonhole(places.keys(), one => one, @places.keys())
  proof pigeonhole(@places.keys(), one => one, places.keys())
  prove every other: Pyramid {
    if is_taken_back(self, other, beat) { can_stand(places) }
  } by {
    stands_as(other, places)
  }

  if not can_stand(places) { return false }
  earlier = Pyramid { places, off_center: @off_center }
  prove is_taken_back(self, earlier, beat)
  prove every other: Pyramid {
    if is_taken_back(self, other, beat) { other.floor_middle() == earlier.floor_middle() }
  } by {
    if is_taken_back(self, other, beat) { same_floor_same_middle(other, earlier) }
  }

  if earlier.floor_middle() != @floor_middle() { return false }
  self = earlier
  true
}

fn can_stand(places: Map<Acrobat, Place>) -> Bool {
  places.all((one, here) => {
    (here.row == 0 or places.any((_, lower) => here.rests_on(lower)))
      and places.all((other, there) => one == other or here != there)
  })
}

// Takes the fallers out. Anyone who is left with no support drops into the nearest opening, since
// nobody is willing to get down.
pub fn Pyramid.lose(edit self, fallers: [Acrobat]) {
  claim every one: Acrobat {
    @places.has(one) == ((old @places).has(one) and not fallers.has(one))
  }

  // A fall lifts nobody, and doesn't carry sideways anyone who keeps their place.
  claim every one, place in @places { place.row <= (old @places)[one].row }
  claim @middle() == old @middle()
  claim @places.size <= (old @places).size
  claim never panics

  survivors = @aboard().filter(one => not fallers.has(one)).sorted_by(one => @places[one].row)
  if survivors.size == @places.size { return }

  var rest = Pyramid {}
  for acrobat in survivors {
    invariant every one, place in rest.places {
      survivors.has(one) and is_in_reach(place, survivors.size)
    }

    invariant every one, place in rest.places {
      @places.get(one) is some(was) and place.row <= was.row
    }

    proof one_is_left_out(rest, survivors, acrobat)
    if not rest.places.has(acrobat) and rest.has_room_at(@places[acrobat]) {
      rest.board(acrobat, @places[acrobat])
    }
  }

  for at, acrobat in survivors {
    invariant every one, place in rest.places {
      survivors.has(one) and is_in_reach(place, survivors.size)
    }

    invariant every one, place in rest.places {
      @places.get(one) is some(was) and place.row <= was.row
    }

    invariant every one in survivors[..at] { rest.places.has(one) }

    proof one_is_left_out(rest, survivors, acrobat)
    if not rest.places.has(acrobat) { rest.board(acrobat, rest.nearest_opening(@places[acrobat])) }
  }

  rest.off_center = rest.floor_middle() - @middle()
  self = rest
}

// The nearest place with room that's no higher than `from`.
fn Pyramid.nearest_opening(self, from: Place) -> Place {
  proved require @places.size < 10 and -55 <= from.slot <= 55
  claim @has_room_at(result) and result.row <= from.row
  claim @is_supported(result)
    or (result.row == 0 and from.slot + from.row - 5 <= result.slot <= from.slot + 5)
  claim never panics

  proof has_opening_below(self, from)
  (from.floor_below() + @shoulders())
      .filter(place => place.row <= from.row and @has_room_at(place))
      .min_by(place => (place.distance_squared(from), place.row))
    else panic("nine acrobats can't fill the floor below and the row on it")
}

// The places on everyone's shoulders, whether or not they're taken. Some may be listed twice.
fn Pyramid.shoulders(self) -> List<Place> {
  claim every place: Place { result.has(place) == @is_supported(place) }

  @places.values().flat_map(place => place.places_above())
}
