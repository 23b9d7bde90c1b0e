// A player who knows the way through every room, with any seven or more. It plays at 20 frames a
// second and taps five times a second at most, and notes what it does for a page test to repeat.
import ./caller { Pose }
import ./gait { Controls }
import ./house { Room }
import ./walk { Move, Walk }

pub type Input = tap(Move) | frame(Controls)
pub data Expert { walk: Walk, inputs: List<Input> = [] }

// The rows, the leans as the keys that make them, and where to stand.
table way_through(room: Room, aboard: Int) -> (Int, Str, F64) {
  :studio       | _     => (4, "", 80.0)
  :attic        | _     => (3, "", -15.0)
  :linen_room   | _     => (5, "", -70.0)
  :landing      | 7     => (4, "", 75.0)
  :landing      | 8     => (4, "dd", 45.0)
  :landing      | 9     => (3, "dd", 0.0)
  :landing      | _     => (4, "dd", 26.0)
  :stairs       | 7..=8 => (3, "", -5.0)
  :stairs       | 9     => (4, "aa", 0.0)
  :stairs       | _     => (4, "aaa", 0.0)
  :library      | _     => (2, "", 0.0)
  :conservatory | _     => (4, "", -50.0)
  :dining_room  | 10    => (3, "ddd", 53.0)
  :dining_room  | _     => (3, "ddd", 23.0)
  :gallery      | 10    => (6, "", 0.0)
  :gallery      | _     => (5, "", 0.0)
  :music_room   | 7..=8 => (4, "", -62.0)
  :music_room   | 9     => (5, "adddd", -62.0)
  :music_room   | _     => (5, "dddd", -62.0)
  :hall         | _     => (4, "", 0.0)
}

table way_to_pose(pose: Pose) -> (Int, Str) {
  :great_pyramid => (4, "")
  :haystack      => (3, "")
  :hedge         => (2, "")
  :chimney       => (5, "")
  :landslide     => (2, "aa")
  :leaning_tower => (4, "aa")
}

pub fn Expert.frame(edit self, controls: Controls) {
  _ = @walk.advance(controls, 50)
  @inputs.push(:frame(controls))
}

pub fn Expert.tap(edit self, move: Move) {
  _ = @walk.perform(move)
  @inputs.push(:tap(move))
}

fn Expert.head_for(edit self, x: F64) {
  // A fall can leave the bottom row to one side of the point that's steered.
  gap = x - @walk.gait.stance.x - F64(@walk.pyramid.floor_middle() - @walk.pyramid.middle())
  @frame(Controls { stride: 1, steer: if gap > 6.0 { 1 } else if gap < -6.0 { -1 } else { 0 } })
}

fn Expert.tap_on_the_way(edit self, move: Move, x: F64) {
  @tap(move)
  for _ in 0..if move == :stop { 8 } else { 4 } { @head_for(x) }
}

// Crouches at once, to rest whoever bore the last shape, and makes this one as late as it can.
pub fn Expert.line_up(edit self, rows: Int, leans: Str, x: F64) {
  @tap_on_the_way(:crouch, x)
  while @walk.pyramid.height() > min(rows, 4) { @tap_on_the_way(:crouch, x) }
  while @walk.gait.distance < @walk.wall() - 400.0 { @head_for(x) }
  while @walk.pyramid.height() < rows { @tap_on_the_way(:stop, x) }
  for key in leans.chars {
    @tap_on_the_way(:lean(if key == 'a' { :left } else { :right }), x)
  }
}

// Walks through the next doorway, or opens the front door.
pub fn Expert.walk_on(edit self) {
  (room, deadline) = (@walk.room(), @walk.elapsed_ms + 10_000)
  while @walk.room() == room and not @walk.has_arrived {
    expect @walk.elapsed_ms < deadline
    @frame(Controls { stride: 1 })
  }
}

pub fn Expert.take_room(edit self) {
  (rows, leans, x) = way_through(@walk.room(), @walk.pyramid.places.size)
  @line_up(rows, leans, x)
  @walk_on()
}

pub fn Expert.reach(edit self, room: Room) {
  expect @walk.route().has(room)
  while @walk.room() != room { @take_room() }
}

pub fn Expert.answer_in(edit self, pose: Pose) {
  @reach(:hall)
  (rows, leans) = way_to_pose(pose)
  @line_up(rows, leans, 0.0)
  @walk_on()
}

pub fn Expert.please(edit self) {
  caller = @walk.caller else panic("it isn't a busy day")
  @answer_in(caller.asks_for(@walk.pyramid.places.size))
}

pub fn Expert.wait_until(edit self, ms: Int) {
  while @walk.elapsed_ms < ms { @frame(Controls {}) }
}
