// Steps on the way to pyramid.stet's claims.
part of pyramid

proof fn turn_is_taken(
  before: Pyramid,
  midway: Pyramid,
  after: Pyramid,
  climber: Acrobat,
  side: Side,
) {
  require after.places.get(climber) is some(to) and is_end_of_turn(midway, climber, side, to)
  require every one: Acrobat {
    midway.places.get(one)
      == if goes_before(before, one, climber, side) {
        after.places.get(one)
      } else {
        before.places.get(one)
      }
  }

  claim had_turn(before, after, climber, side)

  unfold had_turn(before, after, climber, side)
}

// A turn still counts after someone who goes later has moved.
proof fn turn_stands(before: Pyramid, now: Pyramid, later: Pyramid, climber: Acrobat, side: Side) {
  require had_turn(before, now, climber, side)
  require every one: Acrobat {
    if one == climber or goes_before(before, one, climber, side) {
      later.places.get(one) == now.places.get(one)
    }
  }

  claim had_turn(before, later, climber, side)

  unfold had_turn(before, now, climber, side)
  unfold had_turn(before, later, climber, side)
}

// There's someone in each row, up to the highest.
proof fn no_taller_than_its_number(pyramid: Pyramid) {
  claim pyramid.height() <= pyramid.places.size

  if pyramid.height() > 0 { rows_are_manned(pyramid, pyramid.height() - 1) }
  pigeonhole(
    range_list(0, pyramid.height()),
    row => row,
    pyramid.places.values().map(place => Int(place.row)),
  )
}

proof fn rows_are_manned(pyramid: Pyramid, top: Int) {
  require top >= 0 and any _, place in pyramid.places { place.row == top }
  decreases top
  claim every row in 0..=top {
    any _, place in pyramid.places { place.row == row }
  }

  if top > 0 { rows_are_manned(pyramid, top - 1) }
}
