// Steps on the way to pyramid.stet's claims.
part of pyramid

proof fn turn_is_taken(
  before: Pyramid,
  midway: Pyramid,
  after: Pyramid,
  climber: Acrobat,
  side: Side,
) {
  require after.places.get(climber) is some(to) and is_end_of_turn(midway, climber, side, to)
  require every one: Acrobat {
    midway.places.get(one)
      == if goes_before(before, one, climber, side) {
        after.places.get(one)
      } else {
        before.places.get(one)
      }
  }

  claim had_turn(before, after, climber, side)
}

// A turn still counts after someone who goes later has moved.
proof fn turn_stands(before: Pyramid, now: Pyramid, later: Pyramid, climber: Acrobat, side: Side) {
  require had_turn(before, now, climber, side)
  require every one: Acrobat {
    if one == climber or goes_before(before, one, climber, side) {
      later.places.get(one) == now.places.get(one)
    }
  }

  claim had_turn(before, later, climber, side)
}

// There's someone in each row, up to the highest.
proof fn no_taller_than_its_number(pyramid: Pyramid) {
  claim pyramid.height() <= pyramid.places.size

  if pyramid.height() > 0 { rows_are_manned(pyramid, pyramid.height() - 1) }
  pigeonhole(
    range_list(0, pyramid.height()),
    row => row,
    pyramid.places.values().map(place => Int(place.row)),
  )
}

proof fn rows_are_manned(pyramid: Pyramid, top: Int) {
  require top >= 0 and any _, place in pyramid.places { place.row == top }
  decreases top
  claim every row in 0..=top {
    any _, place in pyramid.places { place.row == row }
  }

  if top > 0 { rows_are_manned(pyramid, top - 1) }
}

spec fn count_in_row(pyramid: Pyramid, row: Int) -> Int {
  pyramid.places.values().count(place => place.row == row)
}

// If every place on a left shoulder were taken, the row would be as full as the one below it.
proof fn row_has_opening(pyramid: Pyramid, row: Row, base: Int) {
  require 1 <= base <= 10 and every _, place in pyramid.places { -place.row <= place.slot < base }
  require count_in_row(pyramid, row) < if row == 0 { base } else { count_in_row(pyramid, row - 1) }
  claim any slot in -row..base { pyramid.has_room_at(Place { row, slot }) }

  taken = pyramid.places.values().filter(place => place.row == row).map(place => Int(place.slot))
  if every slot in -row..base { not pyramid.has_room_at(Place { row, slot }) } {
    if row == 0 {
      pigeonhole(range_list(0, base), slot => slot, taken)
    } else {
      below = pyramid.places.values().filter(place => place.row == row - 1)
      prove pyramid.places.values().all_distinct(place => place)
      prove every lower in below { taken.has(lower.slot) } by {
        prove pyramid.is_taken(Place { row, slot: lower.slot })
      }

      pigeonhole(below, place => Int(place.slot), taken)
    }
  }
}

proof fn one_is_left_out(pyramid: Pyramid, troupe: [Acrobat], acrobat: Acrobat) {
  require troupe.has(acrobat) and every one, _ in pyramid.places { troupe.has(one) }
  claim pyramid.places.has(acrobat) or pyramid.places.size < troupe.size

  pigeonhole(pyramid.places.keys(), one => one, troupe)
}

// It would take ten to fill six places on the floor and four more beside them or on them.
proof fn has_opening_below(pyramid: Pyramid, from: Place) {
  require pyramid.places.size < 10 and -55 <= from.slot <= 55
  claim any place: Place {
    place.row <= from.row
      and not pyramid.is_taken(place)
      and (pyramid.is_supported(place)
        or (place.row == 0 and from.slot + from.row - 5 <= place.slot <= from.slot + 5))
  }

  slot = from.slot
  (row, start): (Row, Int) = if from.row == 0 { (0, slot - 4) } else { (1, slot) }
  ten = [
    Place { row: 0, slot }, Place { row: 0, slot: slot + 1 }, Place { row: 0, slot: slot + 2 },
    Place { row: 0, slot: slot + 3 }, Place { row: 0, slot: slot + 4 },
    Place { row: 0, slot: slot + 5 },
    Place { row, slot: start }, Place { row, slot: start + 1 }, Place { row, slot: start + 2 },
    Place { row, slot: start + 3 },
  ]
  if every place in ten { pyramid.is_taken(place) } {
    pigeonhole(ten, place => place, pyramid.places.values())
  }
}

pub proof fn same_floor_same_middle(a: Pyramid, b: Pyramid) {
  require is_same_floor(a, b)
  claim a.floor_middle() == b.floor_middle()

  left = a.places.values().filter(place => place.row == 0).map(place => Int(place.slot))
  right = b.places.values().filter(place => place.row == 0).map(place => Int(place.slot))
  prove every slot in left { right.has(slot) } by { prove b.is_taken(Place { row: 0, slot }) }
  prove every slot in right { left.has(slot) } by { prove a.is_taken(Place { row: 0, slot }) }
  prove left.min() == right.min() and left.max() == right.max()
}

proof fn stands_as(pyramid: Pyramid, places: Map<Acrobat, Place>) {
  require every one: Acrobat { places.get(one) == pyramid.places.get(one) }
  claim can_stand(places)

  prove every one, here in places {
    every other, there in places { one == other or here != there }
  }
}
