import ./house { Room }
import ./loads { Move, after }

// What each room's hint says to do, starting from a tidy pyramid of four rows, and where to stand.
fn solution(room: Room) -> (List<Move>, F64) {
  (left, right) = (Move.lean(:left), Move.lean(:right))
  match room {
    :studio => ([], 80.0)
    :attic => ([:crouch], -15.0)
    :linen_room => ([:stack_higher], -70.0)
    :landing => ([right, right], 26.0)
    :stairs => ([left, left, left], 0.0)
    :library => ([:crouch, :crouch], 0.0)
    :conservatory => ([], -50.0)
    :dining_room => ([:crouch, right, right, right], 53.0)
    :gallery => ([:stack_higher, :stack_higher], 0.0)
    :music_room => ([:stack_higher, right, right, right, right], -62.0)
    :hall => ([], 0.0)
  }
}

test "all ten fit through each doorway as its hint says, with room to spare" {
  room = each(Room.all)
  (moves, x) = solution(room)
  for slip in [-15.0, 0.0, 15.0] {
    expect misfits(after(moves), Stance { x: x + slip }, room.doorway()).is_empty()
  }
}

test "where a hint asks for a new shape, steering alone isn't enough" {
  room = each(Room.all.filter(one => not solution(one).0.is_empty()))
  for x in -320..=320 by 2 {
    expect not misfits(Pyramid.rehearsal(), Stance { x: F64(x) }, room.doorway()).is_empty()
  }
}

test "the beam catches only Pip, and the lamp catches all who are under its shade" {
  expect misfits(Pyramid.rehearsal(), Stance {}, Room.attic.doorway()) == [:pip]
  expect misfits(Pyramid.rehearsal(), Stance {}, Room.landing.doorway()) == [:lola, :pip]
}

test "a sway carries the top rows, and can put them into the wall" {
  tower = after([:stack_higher])
  door = Room.linen_room.doorway()
  expect misfits(tower, Stance { x: -95.0 }, door).is_empty()
  expect misfits(tower, Stance { x: -95.0, sway: -1.0 }, door) == [:yuki]
}
