import ./bodies { body_half_width }
import ./caller { DayNumber }
import ./changes { Change, after }
import ./expert { answered }
import ./house { doorway_count, half_width }
import ./places { Place, place_width }
import ./pyramid { standing_in }
import ./shapes { widest_span }
import ./walking { Absent, Axis, forward, hold, restack, steer_to, troupe_without, walk_through }

// A walk that has come to this shape, having lost whoever isn't in it.
fn walk_with(pyramid: Pyramid, visitor: Visitor = :postie, rooms_passed: Int = 0) -> Walk {
  var walk = Walk { visitor, rooms_passed, gait: Gait(F64(rooms_passed) * room_length + clearance) }
  _ = walk.drop(Acrobat.all.filter(one => not pyramid.places.has(one)), :knocked_off)
  walk.pyramid = pyramid
  walk
}

// A walk that has come to this room, in this shape.
pub fn walk_in(room: Room, pyramid: Pyramid) -> Walk {
  visitor = if Visitor.neighbor.route().has(room) { Visitor.neighbor } else { :impresario }
  rooms_passed = visitor.route().find(room) else panic("no route has that room")
  walk_with(pyramid, visitor: visitor, rooms_passed: rooms_passed)
}

// Steers and sways for a frame, while nobody climbs or falls.
pub fn glide(edit walk: Walk, controls: Controls) { walk.move_along(controls, 50) }

test "every visitor can be reached with all ten aboard, and time to spare" {
  visitor = each(Visitor.all)
  walk = answered(visitor, frame_ms: each(20, 50))
  expect walk.has_arrived and walk.falls.is_empty()
  expect walk.elapsed_ms < visitor.patience_seconds * 650
}

test "a doorway knocks off just those who don't fit it" {
  var walk = Walk(:postie)
  steer_to(edit walk, 80.0)
  expect walk_through(edit walk) == [:cleared]
  steer_to(edit walk, 0.0)
  expect walk_through(edit walk) == [:fell([:pip], :knocked_off)]
  expect walk.falls.map(fall => (fall.acrobat, fall.room)) == [(Acrobat.pip, Room.attic)]
  expect walk.pyramid.aboard().size == 9 and walk.room() == :linen_room
}

test "a bottom row that misses the doorway altogether bounces off the wall" {
  var walk = Walk(:postie)
  _ = hold(edit walk, Controls { steer: -1 }, 3000)
  events = walk_through(edit walk)
  expect events.has(:bumped) and events.all(event => event == :bumped)
  expect walk.rooms_passed == 0 and walk.falls.is_empty()
}

test "after a bump they're thrown back, and can steer round and try again" {
  var walk = Walk(:postie)
  _ = hold(edit walk, Controls { steer: -1 }, 3000)
  expect any _ in 0..500 { walk.advance(forward, 20).has(:bumped) }
  _ = hold(edit walk, Controls {}, 1000)
  expect 20.0 < walk.wall() - walk.gait.distance < 40.0
  steer_to(edit walk, 80.0)
  expect walk_through(edit walk) == [:cleared]
}

test "they bounce even if someone higher up would fit, but one of the bottom row is enough" {
  // The piano stands on the right, with room to pass over it.
  var walk =
    walk_with(Pyramid.stacked([:bruno, :olga, :pip], 2), visitor: :impresario, rooms_passed: 6)
  steer_to(edit walk, 110.0)
  expect walk.misfits() == [:bruno, :olga] and walk_through(edit walk).has(:bumped)
  steer_to(edit walk, 30.0)
  expect walk_through(edit walk) == [:fell([:olga], :knocked_off)]
}

test "a doorway has no effect until they reach it, in any room" {
  visitor = each(Visitor.all)
  rooms_passed = each(0..doorway_count(visitor.route()))
  var walk = walk_with(Pyramid.rehearsal(), visitor: visitor, rooms_passed: rooms_passed)
  (wall, marked) = (F64(rooms_passed + 1) * 760.0, walk.misfits())
  events = walk_through(edit walk)
  expect events == [if marked.is_empty() { :cleared } else { :fell(marked, :knocked_off) }]
  expect walk.rooms_passed == rooms_passed + 1 and wall <= walk.gait.distance < wall + 5.0
}

test "they can back up, but not as far as the wall behind them" {
  var walk = walk_with(Pyramid.rehearsal(), rooms_passed: each(0, 2))
  start = walk.gait.distance
  _ = hold(edit walk, forward, 2000)
  _ = hold(edit walk, Controls { stride: -1 }, 4000)
  expect walk.gait.distance == start

  // Pushing against a wall isn't moving.
  expect walk.perform(:stop) == :too_slow
  _ = hold(edit walk, Controls { steer: 1 }, 3000)
  expect walk.perform(:stop) == :too_slow
}

test "the door opens only when they've crossed the hall, and nobody has to fit it" {
  var walk = walk_with(Pyramid.rehearsal(), rooms_passed: 5)
  expect hold(edit walk, Controls { steer: 1 }, 3000).is_empty()
  expect walk_through(edit walk) == [:arrived] and walk.falls.is_empty()
  expect 105.0 < walk.wall() - walk.gait.distance <= 110.0
  expect walk.score() == Score { aboard: 10, ms: walk.elapsed_ms }
}

test "a fall records how, where and when it happened" {
  var walk = walk_with(Pyramid.rehearsal(), rooms_passed: 1)
  _ = walk_through(edit walk)
  expect walk.falls == [
    Fall {
      acrobat: :pip,
      mishap: :knocked_off,
      room: :attic,
      from: Point { x: 0.0, y: 210.0 },
      distance: 1520.0,
      at_ms: walk.elapsed_ms,
    },
  ]
}

test "when weight and a doorway tell in the same step, each takes only its own" {
  var walk = walk_with(after([:stack_higher, :stack_higher]), rooms_passed: 1)
  _ = hold(edit walk, Controls {}, 4000)
  walk.gait = Gait(walk.wall())
  var unmarked = copy walk
  unmarked.pyramid.lose([:bruno])
  caught = unmarked.misfits()
  expect walk.advance(forward, 20) == [:fell([:bruno], :gave_way), :fell(caught, :knocked_off)]
  expect walk.pyramid.places.size == 9 - caught.size
}

test "a held lean doesn't rest at a doorway, so a late beat can cost someone who wasn't marked" {
  var walk = Walk(:postie)
  steer_to(edit walk, 50.0)
  for _ in 0..2 { _ = walk.perform(:lean(:left)) }

  while walk.gait.distance < walk.wall() - 4.0 { _ = walk.advance(forward, 10) }

  expect walk.misfits().is_empty()
  expect walk.advance(Controls { stride: 1, lean: :left }, 20)
    == [:climbed, :fell([:remy], :knocked_off)]
}

test "climbers keep climbing toward a side wall, and the troupe is pushed clear of it" {
  var walk = Walk(:postie)
  _ = hold(edit walk, Controls { steer: -1 }, 3000)
  expect walk.gait.stance.x == -190.0
  for _ in 0..3 { expect walk.perform(:lean(:left)) == :climbed }

  _ = hold(edit walk, Controls {}, 20)
  expect walk.pyramid == after(List.filled(3, Change.lean(:left)))
  expect walk.gait.stance.x == -160.0
}

test "a held lean sways the weight onto that side" {
  var walk = walk_with(Pyramid.stacked([:bruno, :olga, :lola], 2))
  (lean, kilos) = each((Side.left, [98 + 32, 91 + 22]), (Side.right, [98 + 23, 91 + 31]))
  for _ in 0..100 { walk.gait.advance(Controls { lean }, 0.02) }
  expect walk.scales().map(load => load.kilos) == kilos
}

test "Bruno can hold a tower of six rows for four seconds" {
  var walk = Walk(:postie)
  restack(edit walk, 6)
  expect hold(edit walk, Controls {}, 4000).is_empty() and walk.strain.is_trembling(:bruno)
  expect hold(edit walk, Controls {}, 20) == [:fell([:bruno], :gave_way)]
}

test "weight tells in every room of every route" {
  visitor = each(Visitor.all)
  rooms_passed = each(0..visitor.route().size)
  var walk = walk_with(Pyramid.rehearsal(), visitor: visitor, rooms_passed: rooms_passed)
  restack(edit walk, 6)
  expect hold(edit walk, Controls {}, 4000).is_empty() and walk.strain.is_trembling(:bruno)
  expect hold(edit walk, Controls {}, 20) == [:fell([:bruno], :gave_way)]
}

test "a tap that brings no relief buys no time" {
  var walk = Walk(:postie)
  restack(edit walk, 6)
  _ = hold(edit walk, Controls {}, 2000)
  _ = hold(edit walk, forward, 400)
  for move in each([Move.stop, :stop], [Move.crouch, :stop], [Move.lean(:left), :stop]) {
    _ = walk.perform(move)
  }

  expect hold(edit walk, Controls {}, 1600).is_empty()
  expect hold(edit walk, Controls {}, 20) == [:fell([:bruno], :gave_way)]
}

test "a lean that's held goes on climbing to that side, a beat at a time" {
  lean = each(Side.all)
  var walk = Walk(:postie)
  expect walk.perform(:lean(lean)) == :climbed
  expect walk.pyramid == after([:lean(lean)])
  expect hold(edit walk, Controls { lean }, 440).is_empty()
  expect hold(edit walk, Controls { lean }, 20) == [:climbed]
  expect hold(edit walk, Controls { lean }, 360).is_empty()
  expect hold(edit walk, Controls { lean }, 20) == [:climbed]
  expect walk.pyramid == after([:lean(lean), :lean(lean), :lean(lean)])
}

test "a crouch takes off a row and a quick stop adds one, however few are aboard" {
  count = each(1..=10)
  height = each(1..=min(count, 6))
  var walk = walk_with(Pyramid.stacked(Acrobat.all[..count], height))
  _ = hold(edit walk, forward, 200)
  var stopped = copy walk
  expect walk.perform(:crouch) == :crouched and stopped.perform(:stop) == :stacked
  expect walk.pyramid.height() == [1, 2, 2, 3, 4, 5][height - 1]
  expect stopped.pyramid.height() == min([2, 3, 4, 5, 6, 6][height - 1], count)
}

test "the last one aboard stays where they are when they crouch" {
  var walk = Walk(:postie)
  steer_to(edit walk, -150.0)
  _ = walk_through(edit walk)
  expect walk.pyramid.aboard() == [:magda]
  before = walk.gait.stance.feet(walk.pyramid, :magda)
  _ = walk.perform(:crouch)
  expect walk.gait.stance.feet(walk.pyramid, :magda) == before
}

// Where in the room the bottom row is, going by the feet at its two ends.
fn where_it_stands(walk: Walk) -> F64 {
  floor = walk.pyramid.aboard().filter(one => walk.pyramid.places[one].row == 0)
  xs = floor.map(one => walk.gait.stance.feet(walk.pyramid, one).x)
  ((xs.min() else 0.0) + (xs.max() else 0.0)) / 2.0
}

test "whoever has fallen, no tap carries the bottom row sideways" (
  changes: List<Change>,
  taps: List<Move>,
) {
  pyramid = after(changes)
  if pyramid.places.is_empty() { return }
  var walk = walk_with(pyramid)
  for tap in taps {
    for _ in 0..10 { walk.gait.advance(forward, 0.05) }

    before = where_it_stands(walk)
    _ = walk.perform(tap)
    expect where_it_stands(walk) == before
  }
}

test "any shape can be steered from wall to wall and no further, even the widest" {
  widest =
    standing_in([Place { row: 0, slot: 0 }, Place { row: 0, slot: widest_span / place_width }])
  leaning = after([:crouch, :crouch, :lean(:left), :lean(:left), :lean(:left)])
  var walk = walk_with(each(widest, leaning, Pyramid.rehearsal()))
  for steer in [-1, 1, -1] {
    _ = hold(edit walk, Controls { steer }, 3200)
    xs = walk.pyramid.places.values()
      .map(place => F64(steer) * (F64(place.x() - walk.pyramid.middle()) + walk.gait.stance.x))
    expect (xs.max() else 0.0) == half_width - 2.0 * body_half_width
    expect (xs.min() else 0.0) > -half_width + 2.0 * body_half_width
  }
}

test "a stop from a standstill stacks nobody" {
  var walk = Walk(:postie)
  expect walk.perform(:stop) == :too_slow and walk.pyramid.height() == 4
}

test "the bell rings again every fifteen seconds" {
  var walk = Walk(:postie)
  expect hold(edit walk, Controls {}, 14_980).is_empty()
  expect hold(edit walk, Controls {}, 15_020) == [:rang, :rang]
}

test "the bell rings just once each time, at any frame rate" {
  step: Step = each(7, 16, 47)
  var walk = Walk(:postie), rings = 0
  while walk.elapsed_ms < 61_000 { rings += walk.advance(Controls {}, step).size }

  expect rings == 4
}

test "nothing changes once the door is open" {
  walk = answered(:postie)
  var later = copy walk
  expect later.perform(:crouch) is none and later.advance(forward, 50).is_empty()
  expect later == walk
}

type Fumble = tap(Move) | held(stride: Axis, steer: Axis, lean: Side?) | charge

test "however badly a walk is played, everyone is accounted for" (
  visitor: Visitor,
  fumbles: List<Fumble>,
) {
  set_time_limit(120s)
  fumble_along(Walk(visitor), fumbles)
}

test "however badly a busy day is played, everyone is accounted for, whoever sits out" (
  day: DayNumber,
  absent: Absent,
  fumbles: List<Fumble>,
) {
  set_time_limit(120s)
  fumble_along(Walk.to_caller(Caller.first(day), troupe_without(absent)), fumbles)
}

test "those who sit out aren't in the four rows that set off, and haven't fallen" {
  walk = Walk.to_caller(Caller.first(7).next(), Acrobat.all.filter(one => one != :tiny))
  expect walk.sitting_out == [:tiny] and walk.falls.is_empty()
  expect walk.scales().map(load => load.kilos) == [126, 230, 175, 72]
  expect walk.visitor == :neighbor and walk.patience_seconds() == 66
  expect doorway_count(walk.route()) == 5
}

fn fumble_along(take walk: Walk, fumbles: [Fumble]) {
  for fumble in fumbles {
    match fumble {
      :tap(move) => _ = walk.perform(move)
      :held(stride, steer, lean) => for _ in 0..20 {
        _ = walk.advance(Controls { stride, steer, lean }, 50)
      }
      :charge => for _ in 0..70 { _ = walk.advance(forward, 50) }
    }

    aboard = walk.pyramid.aboard()
    expect not aboard.is_empty()
    everyone = aboard + walk.falls.map(fall => fall.acrobat) + walk.sitting_out
    expect everyone.sorted_by(one => Int(one)) == Acrobat.all
    expect walk.wall() - room_length <= walk.gait.distance < walk.wall()
  }
}

test "no shape is ever stuck, since steering finds a gap for some of the bottom row" (
  changes: List<Change>,
) {
  set_time_limit(120s)
  pyramid = after(changes)
  if pyramid.places.is_empty() { return }
  for visitor in [Visitor.neighbor, :impresario] {
    for rooms_passed in 0..doorway_count(visitor.route()) {
      var walk = walk_with(pyramid, visitor: visitor, rooms_passed: rooms_passed)
      var has_gap = false
      for steer in List.filled(40, -1) + List.filled(80, 1) {
        if has_gap { break }
        glide(edit walk, Controls { steer })
        caught = walk.misfits()
        has_gap = pyramid.places.any((one, place) => place.row == 0 and not caught.has(one))
      }

      expect has_gap
    }
  }
}

test "five rows, one beat left and four beats right get any nine past the piano" {
  absent = each(Acrobat.all)
  var walk = walk_in(:music_room, Pyramid.stacked(Acrobat.all.filter(one => one != absent), 5))
  steer_to(edit walk, -62.0)
  _ = hold(edit walk, forward, 1500)
  for side in [Side.left, :right, :right, :right, :right] { _ = walk.perform(:lean(side)) }

  expect walk_through(edit walk) == [:cleared] and walk.pyramid.aboard().size == 9
}
