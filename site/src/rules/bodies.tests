import ./changes { Change, after, changes_to }
import ./house { Room }
import ./outlines { Outline }
import ./ways { way_through }

fn changes_for(room: Room) -> List<Change> {
  (rows, leans, _) = way_through(room, 10)
  changes_to(rows, leans)
}

test "all ten fit through each doorway as its hint says, with room to spare" {
  room = each(Room.all)
  (_, _, x) = way_through(room, 10)
  for slip in [-15.0, 0.0, 15.0] {
    expect misfits(after(changes_for(room)), Stance { x: x + slip }, room.doorway()).is_empty()
  }
}

test "where a hint asks for a new shape, steering alone isn't enough" {
  room = each(Room.all.filter(one => not changes_for(one).is_empty()))
  for x in -320..=320 by 2 {
    expect not misfits(Pyramid.rehearsal(), Stance { x: F64(x) }, room.doorway()).is_empty()
  }
}

test "the beam catches only Pip, and the lamp catches all who are under its shade" {
  expect misfits(Pyramid.rehearsal(), Stance {}, Room.attic.doorway()) == [:pip]
  expect misfits(Pyramid.rehearsal(), Stance {}, Room.landing.doorway()) == [:lola, :pip]
}

test "a sway carries the top rows, and can put them into the wall" {
  tower = after([:stack_higher])
  door = Room.linen_room.doorway()
  expect misfits(tower, Stance { x: -95.0 }, door).is_empty()
  expect misfits(tower, Stance { x: -95.0, sway: -1.0 }, door) == [:yuki]
}

test "a body is 40 wide and 96 high, and fits just as far as the jambs and the beam" {
  (alone, attic) = (Pyramid.stacked([:pip], 1), Room.attic.doorway())
  for (x, fits) in [(-195.5, false), (-194.5, true), (164.5, true), (165.5, false)] {
    expect misfits(alone, Stance { x }, attic).is_empty() == fits
  }

  tower = Pyramid.stacked([:bruno, :olga, :pip], 3)
  for (top, caught) in [(236.5, List<Acrobat>()), (235.5, [:pip]), (165.5, [:olga, :pip])] {
    opening = Outline.around(Area { left: -100.0, right: 100.0, bottom: 0.0, top })
    expect misfits(tower, Stance {}, Doorway { opening }) == caught
  }
}

test "each piece of furniture catches someone who would fit the opening without it" {
  (room, x, y) = each(
    (Room.landing, -60.0, 140.0),
    (Room.stairs, -150.0, 70.0),
    (Room.dining_room, -70.0, 70.0),
    (Room.gallery, -60.0, 0.0),
    (Room.gallery, 60.0, 0.0),
    (Room.music_room, 30.0, 0.0),
  )
  body = Area { left: x - 20.0, right: x + 20.0, bottom: y + 1.0, top: y + 96.0 }
  expect room.doorway().opening.encloses(body) and not room.doorway().lets_through(body)
}

test "a lamp's cord is in the way, as well as its shade" {
  door = Room.landing.doorway()
  expect not door.lets_through(Area { left: -70.0, right: -50.0, bottom: 280.0, top: 330.0 })
  expect door.lets_through(Area { left: -60.0, right: -40.0, bottom: 280.0, top: 330.0 })
}

// Whether a point is inside, by the angle that the outline turns through around it. The real code
// counts crossings.
fn winds_around(outline: Outline, x: F64, y: F64) -> Bool {
  var turned = 0.0
  for i, from in outline.corners {
    to = outline.corners[(i + 1) % outline.corners.size]
    (ax, ay, bx, by) = (from.x - x, from.y - y, to.x - x, to.y - y)
    turned += (ax * by - ay * bx).atan2(ax * bx + ay * by)
  }

  turned.abs() > 1.0
}

// Whether points all the way around a body are clear, when it's grown by `margin` on each side.
fn model_fits(doorway: Doorway, x: F64, y: F64, margin: F64) -> Bool {
  (left, right) = (x - 20.0 - margin, x + 20.0 + margin)
  (bottom, top) = (max(y + 1.0 - margin, 0.5), y + 96.0 + margin)
  obstacles = doorway.obstacles.map(obstacle => obstacle.outline())
  for i in 0..=32 {
    across = left + (right - left) * F64(i) / 32.0
    up = bottom + (top - bottom) * F64(i) / 32.0
    for (px, py) in [(across, bottom), (across, top), (left, up), (right, up)] {
      if not winds_around(doorway.opening, px, py) { return false }
      if obstacles.any(obstacle => winds_around(obstacle, px, py)) { return false }
    }
  }

  true
}

test "who fits each doorway agrees with a plain model, in every row and across the room" {
  doorway = each(Room.all).doorway()
  tower = Pyramid.stacked(Acrobat.all[..6], 6)
  for x in -300..=300 by 13 {
    caught = misfits(tower, Stance { x: F64(x), sway: 0.7 }, doorway)
    for one, place in tower.places {
      (across, up) =
        (F64(x + place.x() - tower.middle()) + 3.5 * F64(place.row), F64(place.row) * 70.0)

      // A sharp corner can slip between the model's points, so it looks a little wider for one.
      if caught.has(one) {
        expect not model_fits(doorway, across, up, 2.0)
      } else {
        expect model_fits(doorway, across, up, -0.01)
      }
    }
  }
}
