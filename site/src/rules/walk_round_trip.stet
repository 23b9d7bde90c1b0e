// The proof that any run of beats, taken straight back, leaves everyone where they began. The page
// never calls this.
part of walk

// A tap of a lean, or a step in which one may be held.
pub type Leaning = tap(Side) | step(Controls, Step)

// Plays this run, and then takes back once for each beat in which anyone moved. Returns false if
// someone falls on the way, or the door is open.
pub fn go_there_and_back(edit walk: Walk, run: [Leaning]) -> Bool {
  claim if result { is_same_shape(walk.pyramid, (old walk).pyramid) }
  claim if result {
    identical(walk.beats, (old walk).beats) and not walk.has_arrived
  }

  if walk.has_arrived { return false }
  if run.is_empty() { return true }
  start = copy walk
  match run[0] {
    :tap(side) => _ = walk.perform(:lean(side))
    :step(controls, step) => _ = walk.advance(controls, step)
  }

  if walk.falls.size != start.falls.size { return false }
  prove is_same_floor(start.pyramid, walk.pyramid)
  prove every one: Acrobat {
    start.pyramid.places.has(one) == walk.pyramid.places.has(one)
  }

  prove counts_beat(start, walk.pyramid, walk.beats)
  has_moved = start.pyramid.places.any((one, was) => walk.pyramid.places.get(one) != was)
  prove has_moved == not is_same_shape(walk.pyramid, start.pyramid)
  if not go_there_and_back(edit walk, run[1..]) { return false }
  if has_moved {
    spec beat = walk.beats[start.beats.size]
    prove is_same_floor(start.pyramid, walk.pyramid)
    proof same_floor_same_middle(start.pyramid, walk.pyramid)
    prove is_record_of(beat, start.pyramid, walk.pyramid)
    prove is_taken_back(walk.pyramid, start.pyramid, beat)
    prove walk.pyramid.has_moved_from(beat) and can_take_back(walk.pyramid, beat)
    _ = walk.perform(:take_back)
  }

  true
}
