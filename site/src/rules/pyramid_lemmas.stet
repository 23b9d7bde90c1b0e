// Steps on the way to pyramid.stet's claims.
part of pyramid

proof fn turn_is_taken(
  before: Pyramid,
  midway: Pyramid,
  after: Pyramid,
  climber: Acrobat,
  side: Side,
) {
  require after.places.get(climber) is some(to) and is_end_of_turn(midway, climber, side, to)
  require every one: Acrobat {
    midway.places.get(one)
      == if goes_before(before, one, climber, side) {
        after.places.get(one)
      } else {
        before.places.get(one)
      }
  }

  claim had_turn(before, after, climber, side)

  unfold had_turn(before, after, climber, side)
}

// A turn still counts after someone who goes later has moved.
proof fn turn_stands(before: Pyramid, now: Pyramid, later: Pyramid, climber: Acrobat, side: Side) {
  require had_turn(before, now, climber, side)
  require every one: Acrobat {
    if one == climber or goes_before(before, one, climber, side) {
      later.places.get(one) == now.places.get(one)
    }
  }

  claim had_turn(before, later, climber, side)

  unfold had_turn(before, now, climber, side)
  unfold had_turn(before, later, climber, side)
}
