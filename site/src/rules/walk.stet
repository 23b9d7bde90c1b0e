// One walk through the house, from the ring of the bell to the front door.
import ./acrobats { Acrobat }
import ./bodies { misfits, steering_limits }
import ./caller { Caller }
import ./day { has_pleased, pleased_so_far }
import ./gait { Controls, Gait }
import ./house { Room, room_length }
import ./loads { Load, Percent, bottom_row, loads }
import ./outlines { Point }
import ./places { Side }
import ./pyramid {
  Beat, Pyramid, can_take_back, is_beat, is_in_reach, is_record_of, is_same_floor, is_taken_back,
  same_floor_same_middle,
}
import ./strain { Step, Strain, is_overloaded }
import ./verdict { Demand, Score, shape_of }
import ./visitors { Visitor }

part walk_round_trip

// A lean that's held pauses after its first beat, so that a tap is just one.
const first_beat_ms = 450
const beat_ms = 380
pub const ring_interval_ms = 15_000

// The troupe keeps this far from the wall behind it, and opens the front door from as far away.
const clearance = 110.0

// A browser counts exactly this far, which is some 285,000 years.
type Milliseconds = Int where 0 <= it < 1 << 53

pub type Mishap = knocked_off | gave_way

// `from` and `distance` are where they were when it happened.
pub data Fall {
  acrobat: Acrobat,
  mishap: Mishap,
  room: Room,
  from: Point,
  distance: F64,
  at_ms: Int,
}

pub type Move = lean(Side) | take_back | crouch | stop

// Something that the player should see or hear about.
pub type Event =
  | climbed
  | crouched
  | stacked
  | too_slow
  | nothing_to_take_back
  | bumped
  | cleared
  | fell(List<Acrobat>, Mishap)
  | rang
  | arrived

pub type Walk {
  pub readonly visitor: Visitor,
  // On a busy day, the route and the demands are this caller's, and not the visitor's own.
  pub readonly caller: Caller? = none,
  pub readonly sitting_out: List<Acrobat> = [],
  pub readonly pyramid: Pyramid = Pyramid.rehearsal(),
  pub readonly strain: Strain = Strain(),
  pub readonly gait: Gait = Gait(clearance),
  pub readonly falls: List<Fall> = [],
  pub readonly rooms_passed: Int = 0,
  pub readonly elapsed_ms: Milliseconds = 0,
  pub readonly has_arrived: Bool = false,
  next_beat_ms: Int = 0,
  // The beats since the last crouch or quick stop that haven't been taken back, from the oldest.
  beats: List<Beat> = [],
}
  claim 0 <= @rooms_passed < @route().size
  // Nobody has trembled for longer than the walk has lasted.
  claim every one: Acrobat { @strain.trembled_ms(one) <= @elapsed_ms }
  // Someone always gets the door.
  claim not @pyramid.places.is_empty()
  // Each acrobat is just one of these: aboard, fallen just once, or sitting out.
  claim every one: Acrobat {
    if @sitting_out.has(one) {
      not @pyramid.places.has(one) and not @has_fallen(one)
    } else {
      @pyramid.places.has(one) != @has_fallen(one)
    }
  }
  claim @falls.all_distinct(fall => fall.acrobat)
  // Nobody can be sent back as far as either end of Slot.
  claim every beat in @beats {
    every _, place in beat { is_in_reach(place, @pyramid.places.size) }
  }
  // No play changes who is at the door, or who is sitting out.
  claim every pub method {
    @visitor == old @visitor and @caller == old @caller and @sitting_out == old @sitting_out
  }
  // Nothing but the passing of time makes anyone tremble, or brings them relief.
  claim every pub method except [advance] {
    identical(@strain, old @strain) and @elapsed_ms == old @elapsed_ms
  }
  // Nothing but a step through the house drops anyone.
  claim every pub method except [advance] {
    every one: Acrobat { @pyramid.places.has(one) == (old @pyramid).places.has(one) }
  }
  // No tap carries the bottom row sideways.
  claim every pub method except [advance] {
    identical(@gait.stance, (old @gait).stance)
      and @pyramid.floor_middle() - @pyramid.middle()
        == (old @pyramid).floor_middle() - (old @pyramid).middle()
  }
  // A day's count goes up by one as the door opens to a pleased caller, and never changes
  // otherwise.
  claim every pub method {
    pleased_so_far(self)
      == pleased_so_far(old self) + if has_pleased(self) and not old @has_arrived { 1 } else { 0 }
  }
  // The visitor sees the troupe just as it arrived.
  claim every pub method {
    if old @has_arrived { identical(self, old self) }
  }

pub fn Walk.new(visitor: Visitor) -> Walk {
  claim never panics

  Walk { visitor }
}

// The walk to one of a busy day's callers, on which just these acrobats set off.
pub fn Walk.to_caller(caller: Caller, troupe: [Acrobat]) -> Walk {
  proved require 4 <= troupe.size <= 10 and troupe.all_distinct(one => one)
  claim result.caller == caller and result.visitor == caller.visitor()
  claim identical(result.pyramid, Pyramid.stacked(troupe, 4))
  claim every one: Acrobat { result.sitting_out.has(one) != troupe.has(one) }
  claim result.falls.is_empty() and result.elapsed_ms == 0 and not result.has_arrived

  Walk {
    visitor: caller.visitor(),
    caller,
    sitting_out: Acrobat.all.filter(one => not troupe.has(one)),
    pyramid: Pyramid.stacked(troupe, 4),
  }
}

pub fn Walk.route(self) -> List<Room> {
  if @caller is some(caller) { caller.route } else { @visitor.route() }
}

pub fn Walk.room(self) -> Room { @route()[@rooms_passed] }

pub fn Walk.patience_seconds(self) -> Int {
  if @caller is some(caller) { caller.patience_seconds() } else { @visitor.patience_seconds }
}

pub fn Walk.is_in_time(self) -> Bool { @score().is_within(@patience_seconds()) }

pub fn Walk.has_fallen(self, acrobat: Acrobat) -> Bool {
  @falls.any(fall => fall.acrobat == acrobat)
}

pub fn Walk.score(self) -> Score {
  claim never panics

  Score { aboard: @pyramid.aboard().size, ms: @elapsed_ms }
}

pub fn Walk.demands(self) -> List<Demand> {
  if @caller is some(caller) { caller.demands(@pyramid.places.size) } else { @visitor.demands() }
}

pub fn Walk.meets(self, demand: Demand) -> Bool { demand.is_met_by(@score(), shape_of(@pyramid)) }

pub fn Walk.missed(self) -> List<Demand> { @demands().filter(demand => not @meets(demand)) }

// The distance of the next doorway.
pub fn Walk.wall(self) -> F64 { F64(@rooms_passed + 1) * room_length }

// A sway puts more of each load on that side.
fn Walk.balance(self) -> Percent {
  (50.0 + @gait.stance.sway * 8.0).round().to_int_clamped(0, 100)
}

pub fn Walk.loads(self) -> List<Load> {
  claim never panics

  loads(@pyramid, @balance())
}

// What the scales under the bottom row show, from left to right.
pub fn Walk.scales(self) -> List<Load> {
  claim result.sum(load => load.kilos) == @pyramid.aboard().sum(one => one.kilos)
  claim every load in result { load.place.row == 0 and @loads().has(load) }
  claim never panics

  bottom_row(@loads())
}

// Those who are marked, because they wouldn't fit if the doorway were here.
pub fn Walk.misfits(self) -> List<Acrobat> {
  claim if @room() == :hall {
    result.is_empty()
  } else {
    result == misfits(@pyramid, @gait.stance, @room().doorway())
  }

  doorway = @room().doorway_to_fit() else return []
  misfits(@pyramid, @gait.stance, doorway)
}

spec fn is_same_shape(a: Pyramid, b: Pyramid) -> Bool {
  every one: Acrobat { a.places.get(one) == b.places.get(one) }
}

// Whether `beats` are this walk's, and one more if anyone has moved to make `shape`.
spec fn counts_beat(walk: Walk, shape: Pyramid, beats: List<Beat>) -> Bool {
  count = walk.beats.size
  if is_same_shape(shape, walk.pyramid) { return identical(beats, walk.beats) }

  beats.size == count + 1
    and identical(beats[..count], walk.beats[..])
    and is_record_of(beats[count], walk.pyramid, shape)
}

// Whether the last beat that would move anyone has been taken back. If there's none, or it can't
// be, then nothing may change.
spec fn takes_back_a_beat(before: Walk, after: Walk) -> Bool {
  (pyramid, beats) = (before.pyramid, before.beats)
  last = beats.find_last_where(beat => pyramid.has_moved_from(beat))
  if last is some(at) and can_take_back(pyramid, beats[at]) {
    is_taken_back(pyramid, after.pyramid, beats[at]) and identical(after.beats[..], beats[..at])
  } else {
    identical(after, before)
  }
}

pub fn Walk.perform(edit self, move: Move) -> Event? {
  spec height = (old @pyramid).height()
  claim never panics
  claim terminates
  claim old @has_arrived or match move {
    :lean(side) => is_beat(old @pyramid, @pyramid, side) and is_same_floor(old @pyramid, @pyramid)
    :take_back => takes_back_a_beat(old self, self)
    :crouch => @pyramid.height() == if height > 2 { height - 1 } else { height }
    :stop => if (old @gait).is_brisk() {
      @pyramid.height() == min(height + 1, min(6, @pyramid.places.size))
    } else {
      identical(@pyramid, old @pyramid)
    }
  }

  // A beat counts if anyone moved in it, and until the next crouch or quick stop.
  claim old @has_arrived or match move {
    :lean(_) => counts_beat(old self, @pyramid, @beats)
    :take_back => (result == Event.nothing_to_take_back) == (@beats.size == (old @beats).size)
    :crouch => @beats.is_empty()
    :stop => if (old @gait).is_brisk() { @beats.is_empty() } else { identical(@beats, old @beats) }
  }

  // Taking back undoes no time, walking, steering or fall, and leaves a held lean at its own pace.
  claim if move == :take_back {
    identical(self, Walk { ..old self, pyramid: @pyramid, beats: @beats })
      and @pyramid.floor_middle() == (old @pyramid).floor_middle()
  }

  if @has_arrived { return none }
  match move {
    :lean(side) => {
      @next_beat_ms = @elapsed_ms + first_beat_ms
      @lean(side)
    }
    :take_back => if @take_back() { :climbed } else { :nothing_to_take_back }
    :crouch => {
      @pyramid.crouch()
      @beats.clear()
      :crouched
    }
    :stop => {
      if not @gait.stop_short() { return :too_slow }
      @pyramid.stack_higher()
      @beats.clear()
      :stacked
    }
  }
}

fn Walk.lean(edit self, side: Side) -> Event? {
  before = copy @pyramid
  if not @pyramid.lean(side) { return none }
  @beats.push(@pyramid.beat_since(before))
  :climbed
}

// A fall can leave a beat with nobody to send back, and then it no longer counts.
fn Walk.take_back(edit self) -> Bool {
  last = @beats.find_last_where(beat => @pyramid.has_moved_from(beat)) else return false
  if not @pyramid.climb_back(@beats[last]) { return false }
  @beats.truncate(last)
  true
}

// The shape that bears the weight in a step, which is after any beat of a lean that's held.
spec fn shape_in_step(walk: Walk, controls: Controls, step: Step) -> Pyramid {
  var shape = walk.pyramid
  if controls.lean is some(side) and walk.elapsed_ms + step >= walk.next_beat_ms {
    _ = shape.lean(side)
  }

  shape
}

// Whether they're still trembling in this step, having already done so for four seconds.
spec fn gives_way(before: Walk, after: Walk, acrobat: Acrobat) -> Bool {
  after.strain.is_trembling(acrobat) and before.strain.trembled_ms(acrobat) >= 4000
}

pub fn Walk.advance(edit self, controls: Controls, step: Step) -> List<Event> {
  spec shape = shape_in_step(old self, controls, step)
  claim never panics except [Walk.tick]
  claim terminates
  claim old @has_arrived or @elapsed_ms == old @elapsed_ms + step

  // Whoever is overloaded trembles, in every room, and nobody else does.
  claim old @has_arrived or every one: Acrobat {
    @strain.trembled_ms(one)
      == if is_overloaded(loads(shape, @balance()), one) {
        (old @strain).trembled_ms(one) + step
      } else {
        0
      }
  }

  // They give way in the first step after four seconds of it. Only a doorway drops anyone else.
  claim old @has_arrived or every one: Acrobat {
    stays = (old @pyramid).places.has(one) and not gives_way(old self, self, one)
    if @rooms_passed == old @rooms_passed {
      @pyramid.places.has(one) == stays
    } else {
      stays or not @pyramid.places.has(one)
    }
  }

  // A doorway knocks off just those who don't fit it.
  claim if @rooms_passed != old @rooms_passed
      and every one: Acrobat { not gives_way(old self, self, one) } {
    caught = misfits(shape, @gait.stance, (old self).room().doorway())
    every one, _ in shape.places { @pyramid.places.has(one) == not caught.has(one) }
  }

  // A fall lifts nobody.
  claim old @has_arrived
    or every one, place in @pyramid.places { place.row <= shape.places[one].row }

  // Unless someone falls, the shape changes only by that beat.
  claim if not old @has_arrived and @falls.size == (old @falls).size { identical(@pyramid, shape) }

  // That beat counts as a tapped one does, and no doorway or fall forgets any.
  claim old @has_arrived or counts_beat(old self, shape, @beats)

  // Unless someone falls, it leaves everyone aboard, and the bottom row as it was.
  claim if not old @has_arrived and @falls.size == (old @falls).size {
    counts_beat(old self, @pyramid, @beats)
      and is_same_floor(old @pyramid, @pyramid)
      and every one: Acrobat { @pyramid.places.has(one) == (old @pyramid).places.has(one) }
  }

  if @has_arrived { return [] }
  @tick(step)
  @move_along(controls, step)
  events = [@keep_leaning(controls.lean), @bear_weight(step), @meet_wall(), @hear_bell(step)]
  events.filter_map(event => event)
}

// This is the one thing in a step that could panic, by running out of Milliseconds.
fn Walk.tick(edit self, step: Step) { @elapsed_ms += step }

fn Walk.move_along(edit self, controls: Controls, step: Step) {
  claim identical(self, Walk { ..old self, gait: @gait })

  // Having just come through a doorway, they may be nearer to it than they can back up.
  furthest_back = min(@wall() - room_length + clearance, @gait.distance)
  @gait.advance(controls, F64(step) / 1000.0)
  @gait.keep_beyond(furthest_back)

  // There's room between the walls for any shape, as shapes.tests shows.
  (left, right) = steering_limits(@pyramid)
  @gait.keep_between(F64(left), F64(right))
}

fn Walk.keep_leaning(edit self, lean: Side?) -> Event? {
  side = try lean
  if @elapsed_ms < @next_beat_ms { return none }
  @next_beat_ms = @elapsed_ms + beat_ms
  @lean(side)
}

fn Walk.bear_weight(edit self, step: Step) -> Event? {
  proved require every one: Acrobat { @strain.trembled_ms(one) + step <= @elapsed_ms }
  claim never panics
  claim every one: Acrobat {
    @strain.trembled_ms(one)
      == if is_overloaded((old self).loads(), one) {
        (old @strain).trembled_ms(one) + step
      } else {
        0
      }
  }

  claim every one: Acrobat {
    @pyramid.places.has(one)
      == ((old @pyramid).places.has(one) and not gives_way(old self, self, one))
  }

  claim every one, place in @pyramid.places { place.row <= (old @pyramid).places[one].row }
  claim @falls.size >= (old @falls).size
  claim if @falls.size == (old @falls).size
      or every one: Acrobat { not gives_way(old self, self, one) } {
    identical(@pyramid, old @pyramid)
  }

  borne = @loads()

  // Whoever is highest carries nothing, so someone is left.
  prove every one, place in @pyramid.places {
    place.row + 1 < @pyramid.height() or not is_overloaded(borne, one)
  }

  prove any _, place in @pyramid.places { place.row + 1 == @pyramid.height() }
  spent = @strain.bear(borne, step)
  prove spent.is_empty() or gives_way(old self, self, spent[0])
  @drop(spent, :gave_way)
}

fn Walk.meet_wall(edit self) -> Event? {
  spec marked = (old self).misfits()
  claim never panics
  claim every one, place in @pyramid.places { place.row <= (old @pyramid).places[one].row }
  claim identical(@gait.stance, (old @gait).stance) and @falls.size >= (old @falls).size
  claim if @falls.size == (old @falls).size { identical(@pyramid, old @pyramid) }

  // Going through a doorway knocks off just those who are marked.
  claim if @rooms_passed == old @rooms_passed {
    identical(@pyramid, old @pyramid)
  } else {
    every one: Acrobat {
      @pyramid.places.has(one) == ((old @pyramid).places.has(one) and not marked.has(one))
    }
  }

  // So that no mark is a false alarm, a marked troupe at the far wall does go through, unless the
  // whole bottom row is marked and they bounce.
  claim if (old self).gait.distance >= (old self).wall() {
    if result == Event.bumped {
      every one, place in @pyramid.places { place.row > 0 or marked.has(one) }
    } else {
      marked.is_empty() or @rooms_passed != old @rooms_passed
    }
  }

  if @gait.distance < @wall() - clearance { return none }
  if @room().doorway_to_fit() is none {
    @has_arrived = true
    return :arrived
  }

  if @gait.distance < @wall() { return none }
  caught = @misfits()

  // If none of the bottom row gets through then nobody does, so there's always someone aboard.
  if not @pyramid.places.any((one, place) => place.row == 0 and not caught.has(one)) {
    @gait.bounce_off(@wall())
    return :bumped
  }

  event = @drop(caught, :knocked_off) else :cleared
  @rooms_passed += 1
  event
}

fn Walk.hear_bell(self, step: Step) -> Event? {
  if @elapsed_ms % ring_interval_ms < step and not @has_arrived { :rang } else { none }
}

fn Walk.drop(edit self, fallers: [Acrobat], mishap: Mishap) -> Event? {
  proved require fallers.all_distinct(one => one)
    and every one in fallers { @pyramid.places.has(one) }
  proved require any one, _ in @pyramid.places { not fallers.has(one) }
  claim every one: Acrobat {
    @pyramid.places.has(one) == ((old @pyramid).places.has(one) and not fallers.has(one))
  }

  claim never panics
  claim every one, place in @pyramid.places { place.row <= (old @pyramid).places[one].row }
  claim @falls.size == (old @falls).size + fallers.size
  claim if fallers.is_empty() { identical(self, old self) }

  if fallers.is_empty() { return none }
  distance = min(@gait.distance, @wall())
  @falls += fallers.map(acrobat => {
    from = @gait.stance.feet(@pyramid, acrobat)
    Fall { acrobat, mishap, room: @room(), from, distance, at_ms: @elapsed_ms }
  })

  @pyramid.lose(fallers)
  :fell(fallers, mishap)
}
