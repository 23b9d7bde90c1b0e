// The steps that the tests of a walk share. Those that need Walk's private parts are in walk.tests.
import ./acrobats { Acrobat }
import ./gait { Controls }
import ./walk { Event, Walk }

pub const forward = Controls { stride: 1 }

pub fn hold(edit walk: Walk, controls: Controls, ms: Int) -> List<Event> {
  var events = List<Event>()
  for _ in 0..ms / 20 { events += walk.advance(controls, 20) }

  events
}

pub fn walk_through(edit walk: Walk) -> List<Event> {
  room = walk.rooms_passed
  var events = List<Event>()
  for _ in 0..500 {
    if walk.rooms_passed > room or walk.has_arrived { break }
    events += walk.advance(forward, 20)
  }

  events.filter(event => event != :rang)
}

pub fn steer_to(edit walk: Walk, x: F64) {
  while (walk.gait.stance.x - x).abs() > 10.0 {
    _ = walk.advance(Controls { steer: if x > walk.gait.stance.x { 1 } else { -1 } }, 20)
  }
}

pub fn restack(edit walk: Walk, height: Int) {
  // A crouch or a stop also tidies away an earlier lean.
  if walk.pyramid.height() >= height { _ = walk.perform(:crouch) }
  while walk.pyramid.height() > height { _ = walk.perform(:crouch) }
  while walk.pyramid.height() < height {
    _ = hold(edit walk, forward, 400)
    expect walk.perform(:stop) == :stacked
  }
}

// A generated stride or steer.
pub type Axis = Int where -1 <= it <= 1

// Up to three who sit out, which generates any troupe that can set off.
pub type Absent = (Acrobat?, Acrobat?, Acrobat?)

pub fn troupe_without(absent: Absent) -> List<Acrobat> {
  Acrobat.all.filter(one => not [absent.0, absent.1, absent.2].has(one))
}
