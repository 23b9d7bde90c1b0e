// The places in a pyramid. They're laid like bricks, so each row is half a place along from the one
// below it.

pub const most_rows = 6

// These are in the picture's units. A row is as high as an acrobat's shoulders.
pub const place_width = 60
pub const row_height = 70

pub table Side | sign: Int {
  left         | -1
  right        | 1
}

pub type Row = Int where 0 <= it < most_rows

// This is far wider than any room, and a claim on Pyramid keeps everyone clear of both ends.
pub type Slot = Int where -60 <= it <= 60

// Row 0 is the floor.
pub data Place { row: Row, slot: Slot }

// How far to the right of the floor's slot 0 this place is.
pub fn Place.x(self) -> Int { @slot * place_width + @row * (place_width / 2) }

pub fn Place.y(self) -> Int { @row * row_height }

// Whether someone here would have a foot on a shoulder of someone at `lower`.
pub fn Place.rests_on(self, lower: Place) -> Bool {
  claim result == (@y() - lower.y() == row_height and (@x() - lower.x()).abs() < place_width)

  @row == lower.row + 1 and (@slot == lower.slot or @slot == lower.slot - 1)
}

// The places that rest on this one, of which there are none under the ceiling.
pub fn Place.places_above(self) -> List<Place> {
  claim every place: Place { result.has(place) == place.rests_on(self) }

  row = Row.of(@row + 1) else return []
  right = Place { row, slot: @slot }
  if Slot.of(@slot - 1) is some(slot) { [Place { row, slot }, right] } else { [right] }
}

// The places on the floor under this one, and as many to one side of it as to the other.
pub fn Place.floor_below(self) -> List<Place> {
  proved require -55 <= @slot <= 55
  claim every place: Place {
    result.has(place) == (place.row == 0 and @slot + @row - 5 <= place.slot <= @slot + 5)
  }

  List.filled_by(11 - @row, step => Place { row: 0, slot: @slot + @row - 5 + step })
}

pub fn Place.is_toward(self, side: Side, from: Place) -> Bool {
  claim result == ((@x() - from.x()) * side.sign > 0)

  match side {
    :left => @x() < from.x()
    :right => @x() > from.x()
  }
}

// The square of the straight distance, which is enough to say what's nearest.
pub fn Place.distance_squared(self, other: Place) -> Int {
  claim result == (@x() - other.x()) * (@x() - other.x()) + (@y() - other.y()) * (@y() - other.y())

  (across, up) = (@x() - other.x(), @y() - other.y())
  across * across + up * up
}
