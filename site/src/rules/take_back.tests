// Taking back the beats of a lean, in the course of a walk.
import ./acrobats { Acrobat }
import ./caller { Caller }
import ./expert { answered }
import ./gait { Controls }
import ./places { Place, Side }
import ./pyramid { sketch }
import ./walk { Event, Leaning, Move, Walk, go_there_and_back }
import ./walking { Absent, Axis, hold, troupe_without, walk_through }

fn tap(edit walk: Walk, moves: [Move]) {
  for move in moves { _ = walk.perform(move) }
}

// Takes back all that it can, and returns how many beats that was.
fn take_all_back(edit walk: Walk) -> Int {
  var count = 0
  while walk.perform(:take_back) == :climbed { count += 1 }

  count
}

test "any run of beats, taken straight back, leaves everyone where they began" (
  absent: Absent,
  sides: List<Side>,
) {
  start = Walk.to_caller(Caller.first(1), troupe_without(absent))
  var walk = copy start
  beats = sides.count(side => walk.perform(:lean(side)) == :climbed)
  expect take_all_back(edit walk) == beats and walk.pyramid == start.pyramid
}

test "the proof that beats come straight back covers a run of taps, held beats and walking" {
  var walk = Walk(:postie)
  held = List.filled(30, Leaning.step(Controls { stride: 1, lean: :left }, 50))
  expect go_there_and_back(edit walk, held + [:tap(:right), :tap(:left)])
  expect walk.pyramid == Walk(:postie).pyramid and walk.elapsed_ms == 1500
}

test "a beat in which nobody moved doesn't count, whether it's tapped or held" {
  var walk = Walk(:postie)
  tap(edit walk, [:crouch, :crouch])
  start = copy walk.pyramid
  var beats = 0
  while walk.perform(:lean(:left)) == :climbed { beats += 1 }

  expect hold(edit walk, Controls { lean: :left }, 1000).is_empty()
  expect take_all_back(edit walk) == beats and walk.pyramid == start
}

test "a quick stop ends the run of beats, even at six rows" {
  var walk = Walk(:postie)
  for height in [5, 6, 6] {
    _ = hold(edit walk, Controls { stride: 1 }, 400)
    expect walk.perform(:lean(:left)) == :climbed and walk.perform(:stop) == :stacked
    expect walk.pyramid.height() == height and take_all_back(edit walk) == 0
  }
}

test "a lean that's still held after a take back carries on at its own pace" {
  var walk = Walk(:postie)
  leaning = Controls { lean: :right }
  tap(edit walk, [:lean(:right)])
  first = copy walk.pyramid
  expect hold(edit walk, leaning, 300).is_empty() and take_all_back(edit walk) == 1
  expect hold(edit walk, leaning, 140).is_empty()
  expect hold(edit walk, leaning, 20) == [:climbed] and walk.pyramid == first
}

test "a beat from before a fall is taken back, and the fall isn't" {
  var walk = Walk(:postie)
  tap(edit walk, [:lean(:right)])
  expect walk_through(edit walk) == [:fell([:tiny], :knocked_off)]
  expect take_all_back(edit walk) == 1 and walk.has_fallen(:tiny)
  expect sketch(walk.pyramid) == ["  P", " L R", "S K Y", " B O M"]
}

test "a beat whose climbers have all fallen is passed over" {
  var walk = Walk(:postie)
  tap(edit walk, List.filled(4, Move.lean(:left)))
  _ = hold(edit walk, Controls { steer: 1 }, 500)
  expect walk_through(edit walk) == [:fell([:yuki, :remy], :knocked_off)]
  expect take_all_back(edit walk) == 3
  expect sketch(walk.pyramid) == ["   P", "  L", " S K", "T B O M"]
}

test "a beat that a fall has cut off stays, but later ones are still taken back" {
  var walk = Walk(:postie)
  tap(edit walk, [:crouch, :crouch, :lean(:right)])

  // The place that Pip left was on these two.
  expect walk_through(edit walk) == [:fell([:tiny, :kofi], :knocked_off)]
  before = copy walk
  expect walk.perform(:take_back) == :nothing_to_take_back and walk == before
  tap(edit walk, [:lean(:right), :lean(:right)])
  expect take_all_back(edit walk) == 2 and walk.pyramid == before.pyramid
}

test "nothing is taken back once the door is open" {
  var walk = answered(:postie)
  before = copy walk
  expect walk.perform(:take_back) is none and walk == before
}

type Places = Map<Acrobat, Place>

// Whether these places keep the rules that always hold, measured with a ruler of its own.
fn is_allowed(places: Places, now: Places) -> Bool {
  spots = places.values().map(place => (2 * place.slot + place.row, Int(place.row)))
  ends = [places, now].map(shape => {
    floor = shape.values().filter(place => place.row == 0).map(place => Int(place.slot))
    (floor.min() else 0) + (floor.max() else 0)
  })

  Set.of(spots).size == spots.size
    and spots.all(((x, y)) => y == 0 or spots.has((x - 1, y - 1)) or spots.has((x + 1, y - 1)))
    and ends[0] == ends[1]
}

// A plain model, which keeps the whole shape from before and after each beat. Returns where
// everyone should be after a press.
fn model_take_back(edit seen: List<(Places, Places)>, now: Places) -> Places {
  var earlier = copy seen
  while earlier.pop() is some((before, after)) {
    var places = copy now
    for one, _ in now {
      if before[one] != after[one] { places[one] = before[one] }
    }

    if places == now { continue }
    if not is_allowed(places, now) { return now }
    seen = earlier
    return places
  }

  now
}

type Act =
  | taps(List<Side>)
  | hold(Side)
  | back
  | back_thrice
  | charge(steer: Axis)
  | rest
  | other(Move)

test "in any play, each take back agrees with a plain model, and changes only the shape" (
  acts: List<Act>,
) {
  set_time_limit(120s)
  var walk = Walk(:impresario), seen = List<(Places, Places)>()
  for act in acts {
    match act {
      :taps(sides) => for side in sides { watch_tap(edit walk, edit seen, :lean(side)) }
      :hold(lean) => watch_frames(edit walk, edit seen, Controls { lean }, 20)
      :back => watch_tap(edit walk, edit seen, :take_back)
      :back_thrice => for _ in 0..3 { watch_tap(edit walk, edit seen, :take_back) }
      :charge(steer) => {
        watch_frames(edit walk, edit seen, Controls { steer }, 10)
        watch_frames(edit walk, edit seen, Controls { stride: 1 }, 70)
      }
      :rest => watch_frames(edit walk, edit seen, Controls {}, 85)
      :other(move) => watch_tap(edit walk, edit seen, move)
    }
  }
}

fn watch_tap(edit walk: Walk, edit seen: List<(Places, Places)>, move: Move) {
  if walk.has_arrived { return }
  before = copy walk
  event = walk.perform(move)
  (was, now) = (before.pyramid.places, walk.pyramid.places)
  if move == :take_back {
    expect now == model_take_back(edit seen, was)
    expect event == if now == was { Event.nothing_to_take_back } else { :climbed }
    expect (walk.gait, walk.strain, walk.falls) == (before.gait, before.strain, before.falls)
    expect walk.elapsed_ms == before.elapsed_ms and walk.pyramid.middle() == before.pyramid.middle()
  } else if event is some(:crouched | :stacked) {
    seen.clear()
  } else if now != was {
    seen.push((was, now))
  }
}

fn watch_frames(
  edit walk: Walk,
  edit seen: List<(Places, Places)>,
  controls: Controls,
  count: Int,
) {
  for _ in 0..count {
    before = copy walk.pyramid

    // A fall can follow a beat in the same step, so the beat is made again on a copy.
    if walk.advance(controls, 50).has(:climbed) and controls.lean is some(side) {
      var leaned = copy before
      _ = leaned.lean(side)
      seen.push((before.places, leaned.places))
    }
  }
}
