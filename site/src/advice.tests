// What the sign advises, compared with a search of the whole floor. hints.tests has it on the page.
import ./rules/acrobats { Acrobat }
import ./rules/bodies { Stance, misfits }
import ./rules/changes { Change, after }
import ./rules/gait { Controls }
import ./rules/house { Room }
import ./rules/leeway { Leeway }
import ./rules/places { Side }
import ./rules/pyramid { Pyramid }
import ./rules/walk { Walk, glide, walk_in }
import ./words

// Steers to each wall to find its reach, and tries the doorway at every unit between the two.
fn spots_that_fit(take walk: Walk) -> List<F64> {
  var ends = List<F64>(), spots = List<F64>()
  for steer in [-1, 1] {
    for _ in 0..100 { glide(edit walk, Controls { steer }) }

    ends.push(walk.gait.stance.x)
  }

  (doorway, aboard) = (walk.room().doorway(), walk.pyramid.aboard())
  for step in 0..=(ends[1] - ends[0]).to_int_clamped() {
    stance = Stance { x: ends[0] + F64(step) }
    if aboard.all(one => doorway.lets_through(stance.body(walk.pyramid, one))) {
      spots.push(stance.x)
    }
  }

  spots
}

table usual_hint(room: Room) -> Str {
  :studio       => "The arch suits a tidy pyramid, four rows high."
  :attic        => "Mind the beam. Crouch to spread the rows."
  :linen_room   => "Too wide! Get walking, then stop short to stack higher."
  :landing      => "Four rows high, then lean right to get round the lamp."
  :stairs       => "Four rows high, then lean left, out over the banister."
  :library      => "A very low arch. Crouch until there are just two rows."
  :conservatory => "The moon gate suits a tidy pyramid, four rows high."
  :dining_room  => "Three rows high, then lean right, clear of the chandelier."
  :gallery      => "Six rows high fits between the urns. It won’t hold long!"
  :music_room   => "Five rows high, then lean far right, out over the piano."
  :hall         => "Strike a pose, and walk up to the door."
}

// What the sign may say, which is either of two things if the stretch that fits is very narrow.
fn true_advice(walk: Walk, spots: [F64]) -> List<Text> {
  (x, room) = (walk.gait.stance.x, walk.room())
  if room == :hall { return [usual_hint(room)] }
  if walk.misfits().is_empty() { return ["That fits. Walk on!"] }
  if misfits(walk.pyramid, Stance { x }, room.doorway()).is_empty() {
    return ["That shape fits. Hold steady."]
  }

  hint = if room == :music_room and walk.pyramid.aboard().size <= 9 {
    "Keep the bottom row left of the piano."
  } else if room == :linen_room and walk.pyramid.height() == 6 {
    "Too tall! Crouch to five rows."
  } else if room == :linen_room and walk.pyramid.height() == 5 {
    "Too wide! Five tidy rows would fit."
  } else {
    usual_hint(room)
  }

  nearest = spots.min_by(spot => (spot - x).abs()) else return [hint]
  steer = "That shape fits. Steer {if nearest < x { "left" } else { "right" }}."
  if spots.size >= 6 { [steer] } else { [steer, hint] }
}

// Reads the sign as this shape sways across a room and back.
fn check_advice(pyramid: Pyramid, room: Room) {
  var walk = walk_in(room, pyramid)
  (spots, leeway) = (spots_that_fit(walk), Leeway.in_room(room, pyramid))
  for steer in List.filled(12, -1) + List.filled(24, 1) {
    expect true_advice(walk, spots).has(words.advice(walk, leeway))
    for _ in 0..4 {
      glide(edit walk, Controls { steer, lean: if steer < 0 { :left } else { :right } })
    }
  }
}

test "the sign tells the truth in every room, for every height and lean" {
  set_time_limit(120s)
  room = each(Room.all)
  for height in 2..=6 {
    for beats in -4..=4 {
      var pyramid = Pyramid.stacked(Acrobat.all, height)
      for _ in 0..beats.abs() {
        _ = pyramid.lean(if beats < 0 { :left } else { :right })
      }

      check_advice(pyramid, room)
    }
  }
}

test "the sign tells the truth whoever has fallen" (changes: List<Change>, room: Room) {
  set_time_limit(120s)
  pyramid = after(changes)
  if not pyramid.places.is_empty() { check_advice(pyramid, room) }
}

// Does just what the sign says until the shape fits. That has to change the shape each time, and
// never build the six rows that nobody can bear.
fn obey_the_sign(take pyramid: Pyramid) {
  room = Room.linen_room
  for _ in 0..6 {
    said = words.advice(walk_in(room, pyramid), Leeway.in_room(room, pyramid)).lower_ascii()
    if said.starts_with("that") { return }

    before = copy pyramid
    if said.contains("stack higher") {
      pyramid.stack_higher()
    } else if said.contains("crouch") {
      pyramid.crouch()
    } else {
      expect said.contains("five tidy rows")
      pyramid = Pyramid.stacked(pyramid.aboard(), 5)
    }

    expect pyramid.places != before.places and pyramid.height() < 6
  }

  panic("the sign never led to a shape that fits")
}

test "obeying the linen room's sign leads from any shape to one that fits" {
  set_time_limit(120s)
  count = each(1..=10)
  for height in (if count == 10 { 2 } else { 1 })..=min(count, 6) {
    for side in Side.all {
      var pyramid = Pyramid.stacked(Acrobat.all[..count], height)
      obey_the_sign(pyramid)
      for _ in 0..8 {
        if pyramid.lean(side) { obey_the_sign(pyramid) }
      }
    }
  }
}

test "obeying the linen room's sign leads to a shape that fits, whoever has fallen" (
  changes: List<Change>,
) {
  set_time_limit(120s)
  pyramid = after(changes)
  if not pyramid.places.is_empty() { obey_the_sign(pyramid) }
}

test "the music room has another hint for fewer than ten" {
  (count, hint) = each(
    (9, "Keep the bottom row left of the piano."),
    (10, "Five rows high, then lean far right, out over the piano."),
  )
  walk = walk_in(:music_room, Pyramid.stacked(Acrobat.all[..count], 3))
  expect words.advice(walk, Leeway.in_room(:music_room, walk.pyramid)) == hint
}
