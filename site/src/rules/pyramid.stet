// Who stands where, and the ways in which that can change.
import ./acrobats { Acrobat }
import ./places { Place, Row, most_rows, place_width }

pub type Pyramid {
  pub readonly places: Map<Acrobat, Place> = Map(),
  // The x of the point on the floor that the player steers.
  pub readonly middle: Int = 0,
}
  // No two acrobats are in one place.
  claim every one, here in @places {
    every other, there in @places { one == other or here != there }
  }
  // Nobody stands on thin air.
  claim every _, place in @places { place.row == 0 or @is_supported(place) }

pub fn Pyramid.is_taken(self, place: Place) -> Bool { @places.any((_, taken) => taken == place) }

// Whether there's a shoulder under this place. One is enough for an acrobat.
pub fn Pyramid.is_supported(self, place: Place) -> Bool {
  @places.any((_, lower) => place.rests_on(lower))
}

// The number of rows.
pub fn Pyramid.height(self) -> Int {
  @places.values().map(place => Int(place.row) + 1).max() else 0
}

// Those who are aboard, from the sturdiest to the lightest.
pub fn Pyramid.aboard(self) -> List<Acrobat> { Acrobat.all.filter(one => @places.has(one)) }

// The whole troupe, as the bell finds them.
pub fn Pyramid.rehearsal() -> Pyramid { Pyramid.stacked(Acrobat.all, 4) }

// Builds a tidy pyramid from the floor up, and each row from its middle outward, so that those who
// come first in `troupe` carry the most.
pub fn Pyramid.stacked(troupe: [Acrobat], height: Int) -> Pyramid {
  require 1 <= height <= min(troupe.size, most_rows)
  claim every one: Acrobat { result.places.has(one) == troupe.has(one) }

  sizes = row_sizes(troupe.size, height)
  var pyramid = Pyramid { middle: (sizes[0] - 1) * place_width / 2 }
  var row: Row = 0, in_row = 0
  for acrobat in troupe {
    if pyramid.places.has(acrobat) { panic("an acrobat is listed twice") }
    if in_row == sizes[row] {
      row += 1
      in_row = 0
    }

    pyramid.board(acrobat, pyramid.most_central_opening(row, sizes[0]))
    in_row += 1
  }

  pyramid
}

// Shares the acrobats evenly between the rows, and then moves one from the top to the floor, which
// gives ten in four rows their classic 4, 3, 2, 1.
fn row_sizes(count: Int, height: Int) -> List<Int> {
  var sizes = List.filled_by(height, row => (count - row).ceil_div(height))
  if sizes[height - 1] > 1 {
    sizes[height - 1] -= 1
    sizes[0] += 1
  }

  sizes
}

fn Pyramid.most_central_opening(self, row: Row, base: Int) -> Place {
  claim @has_room_at(result)

  List
      .filled_by(base + row, i => Place { row, slot: i - row })
      .filter(place => @has_room_at(place))
      .min_by(place => (place.x() - @middle).abs())
    else panic("a row is never wider than the one below it")
}

fn Pyramid.has_room_at(self, place: Place) -> Bool {
  not @is_taken(place) and (place.row == 0 or @is_supported(place))
}

fn Pyramid.board(edit self, acrobat: Acrobat, place: Place) {
  proved require not @places.has(acrobat) and @has_room_at(place)

  @places[acrobat] = place
}

// Spreads the acrobats over one row fewer. They won't go below two, since nobody will get down.
pub fn Pyramid.crouch(edit self) { @restack(max(@height() - 1, 2)) }

// Piles the acrobats one row higher, as far as the ceiling allows.
pub fn Pyramid.stack_higher(edit self) { @restack(min(@height() + 1, most_rows)) }

fn Pyramid.restack(edit self, height: Int) {
  claim every one: Acrobat { @places.has(one) == (old @places).has(one) }

  troupe = @aboard()
  if troupe.is_empty() { return }
  self = Pyramid.stacked(troupe, min(height, troupe.size))
}
