// A player who knows the way through every room, with any seven or more. It taps five times a
// second at most, and notes what it does for a page test to repeat at 20 frames a second.
import ./caller { Pose }
import ./gait { Controls }
import ./house { Room }
import ./places { Side }
import ./strain { Step }
import ./visitors { Visitor }
import ./walk { Move, Walk }
import ./ways { way_through, way_to_pose }

pub type Input = tap(Move) | frame(Controls)
pub data Expert { walk: Walk, frame_ms: Step = 50, inputs: List<Input> = [] }

pub fn Expert.frame(edit self, controls: Controls) {
  _ = @walk.advance(controls, @frame_ms)
  @inputs.push(:frame(controls))
}

pub fn Expert.tap(edit self, move: Move) {
  _ = @walk.perform(move)
  @inputs.push(:tap(move))
}

fn Expert.head_for(edit self, x: F64) {
  // A fall can leave the bottom row to one side of the point that's steered.
  gap = x - @walk.gait.stance.x - F64(@walk.pyramid.floor_middle() - @walk.pyramid.middle())
  @frame(Controls { stride: 1, steer: if gap > 6.0 { 1 } else if gap < -6.0 { -1 } else { 0 } })
}

fn Expert.tap_on_the_way(edit self, move: Move, x: F64) {
  @tap(move)
  pause_ms = if move == :stop { 400 } else { 200 }
  for _ in 0..pause_ms / @frame_ms { @head_for(x) }
}

// Crouches at once, to rest whoever bore the last shape, and makes this one as late as it can.
pub fn Expert.line_up(edit self, rows: Int, leans: [Side], x: F64) {
  @tap_on_the_way(:crouch, x)
  while @walk.pyramid.height() > min(rows, 4) { @tap_on_the_way(:crouch, x) }
  while @walk.gait.distance < @walk.wall() - 400.0 { @head_for(x) }
  while @walk.pyramid.height() < rows { @tap_on_the_way(:stop, x) }
  for side in leans { @tap_on_the_way(:lean(side), x) }
}

// Walks through the next doorway, or opens the front door.
pub fn Expert.walk_on(edit self) {
  (room, deadline) = (@walk.room(), @walk.elapsed_ms + 10_000)
  while @walk.room() == room and not @walk.has_arrived {
    expect @walk.elapsed_ms < deadline
    @frame(Controls { stride: 1 })
  }
}

pub fn Expert.take_room(edit self) {
  (rows, leans, x) = way_through(@walk.room(), @walk.pyramid.places.size)
  @line_up(rows, leans, x)
  @walk_on()
}

pub fn Expert.reach(edit self, room: Room) {
  expect @walk.route().has(room)
  while @walk.room() != room { @take_room() }
}

pub fn Expert.answer_in(edit self, pose: Pose) {
  @reach(:hall)
  (rows, leans) = way_to_pose(pose)
  @line_up(rows, leans, 0.0)
  @walk_on()
}

pub fn Expert.please(edit self) {
  caller = @walk.caller else panic("it isn't a busy day")
  @answer_in(caller.asks_for(@walk.pyramid.places.size))
}

pub fn Expert.wait_until(edit self, ms: Int) {
  while @walk.elapsed_ms < ms { @frame(Controls {}) }
}

// The walk to this visitor, once the door has opened on the Great Pyramid.
pub fn answered(visitor: Visitor, frame_ms: Step = 50) -> Walk {
  var expert = Expert { walk: Walk(visitor), frame_ms }
  expert.answer_in(:great_pyramid)
  expert.walk
}
