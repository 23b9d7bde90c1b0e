// A busy day, from one caller to the next. The present walk holds all that there is to know of it.
import ./acrobats { Acrobat }
import ./caller { Caller, DayNumber, Pose }
import ./verdict { shape_of }
import ./walk { Walk }

// An ordinary visitor asks for none.
pub fn pose_asked(walk: Walk) -> Pose? { (try walk.caller).asks_for(walk.pyramid.places.size) }

pub fn has_pleased(walk: Walk) -> Bool {
  spec aboard = walk.pyramid.places.size
  claim result
    == (walk.caller is some(caller)
      and walk.has_arrived
      and aboard >= 7
      and walk.elapsed_ms < (caller.patience_seconds() + 1) * 1000
      and shape_of(walk.pyramid) == caller.asks_for(aboard).shape)

  walk.caller is not none and walk.has_arrived and walk.missed().is_empty()
}

// A caller rings only once all those before have been pleased, so there's no count to keep.
pub fn pleased_so_far(walk: Walk) -> Int {
  caller = walk.caller else return 0
  if has_pleased(walk) { caller.number } else { caller.number - 1 }
}

pub fn first_walk(day: DayNumber) -> Walk {
  claim result.caller == Caller.first(day)
  claim pleased_so_far(result) == 0
  claim result.pyramid.places.size == 10 and result.pyramid.height() == 4

  Walk.to_caller(Caller.first(day), Acrobat.all)
}

// The walk to the next caller, if this one was pleased.
pub fn next_walk(walk: Walk) -> Walk? {
  claim (result is not none) == has_pleased(walk)
  claim if result is some(next) and walk.caller is some(caller) {
    next.caller == caller.next()
      and pleased_so_far(next) == pleased_so_far(walk)
      and next.elapsed_ms == 0
      and next.falls.is_empty()
  }

  // Just those who fell sit out, so anyone who sat out rejoins.
  claim if result is some(next) {
    every one: Acrobat { next.sitting_out.has(one) == walk.has_fallen(one) }
  }

  // No troupe sets off too small to please.
  claim if result is some(next) { next.pyramid.places.size >= 7 and next.pyramid.height() == 4 }

  if not has_pleased(walk) { return none }
  troupe = Acrobat.all.filter(one => not walk.has_fallen(one))
  prove troupe.all_distinct(one => one)
  proof pigeonhole(walk.pyramid.aboard(), one => one, troupe)
  Walk.to_caller((try walk.caller).next(), troupe)
}
