// Who calls on a busy day, by which route, and what they wish to see.
import random
import ./house { Room }
import ./verdict { Demand, Shape }
import ./visitors { Visitor }

pub const last_day = 9999
pub type DayNumber = Int where 1 <= it <= last_day

// Each recipe works for any seven or more who can make the pose at all.
pub table Pose  | shape: Shape   | recipe: Str {
  great_pyramid | :great_pyramid | "Four tidy rows."
  haystack      | :haystack      | "Three tidy rows."
  hedge         | :hedge         | "Two tidy rows."
  chimney       | :chimney       | "Five tidy rows."
  landslide     | :landslide     | "Two rows, then lean left twice."
  leaning_tower | :leaning_tower | "Four rows, then lean left twice."
}

// The rooms that a route may have or leave out.
const upstairs: List<Room> = [:attic, :linen_room, :landing]
const downstairs: List<Room> = [:library, :conservatory, :dining_room, :gallery, :music_room]

// A caller comes only of the day's number and the caller before, so play can't change one.
pub type Caller {
  pub readonly day: DayNumber,
  // The day's first caller is number 1.
  pub readonly number: Int,
  pub readonly route: List<Room>,
  pub readonly wish: Pose,
}
  claim @number >= 1
  // The first has four doorways and the hall, and each has one more, up to ten.
  claim @route.size == min(@number + 3, 10) + 1
  claim @route[0] == :studio and @route[@route.size - 1] == :hall

pub fn Caller.first(day: DayNumber) -> Caller {
  claim result.day == day and result.number == 1

  draw(day, 1, Pose.all)
}

pub fn Caller.next(self) -> Caller {
  claim result.day == @day and result.number == @number + 1
  claim result.wish != @wish

  draw(@day, @number + 1, Pose.all.filter(pose => pose != @wish))
}

fn draw(day: DayNumber, number: Int, poses: [Pose]) -> Caller {
  proved require number >= 1 and not poses.is_empty()
  claim result.day == day and result.number == number and poses.has(result.wish)

  var rng = random.stream(day, number), rooms = upstairs + downstairs
  rng.shuffle(edit rooms)
  rooms.truncate(min(number, 7) + 1)
  route = [Room.studio]
    + rooms.filter(room => upstairs.has(room))
    + [Room.stairs]
    + rooms.filter(room => not upstairs.has(room))
    + [Room.hall]
  Caller { day, number, route, wish: poses[rng.below(poses.size)] }
}

pub fn Caller.visitor(self) -> Visitor { Visitor.all[(@number - 1) % Visitor.all.size] }

pub fn Caller.patience_seconds(self) -> Int {
  claim result == max(12 - (@number - 1), 6) * @route.size

  (13 - min(@number, 7)) * @route.size
}

// The pose that they ask of a troupe of this size.
pub fn Caller.asks_for(self, aboard: Int) -> Pose {
  claim result == @wish or (@wish == :great_pyramid and result == :haystack and aboard < 10)

  // Nobody is asked for a pose that needs more acrobats than there are.
  claim result != :great_pyramid or aboard >= 10

  if @wish == :great_pyramid and aboard < 10 { :haystack } else { @wish }
}

pub fn Caller.demands(self, aboard: Int) -> List<Demand> {
  [:crowd, :punctual(@patience_seconds()), :pose(@asks_for(aboard).shape)]
}

// The day whose number someone has typed.
pub fn read_day(typed: Str) -> DayNumber? { DayNumber.of(try typed.trim().parse_digits(10)) }

// One of the days other than this one, for each `choice` from 1 to 9998.
pub fn other_day(day: DayNumber, choice: Int) -> DayNumber {
  require 1 <= choice < last_day
  claim result != day

  if choice < day { choice } else { choice + 1 }
}
