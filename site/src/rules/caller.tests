import ./acrobats { Acrobat }
import ./pyramid { Pyramid }
import ./verdict { shape_of }

pub fn callers(day: DayNumber, count: Int) -> List<Caller> {
  var found = [Caller.first(day)].list()
  for i in 1..count { found.push(found[i - 1].next()) }

  found
}

test "each caller has one doorway more, and allows a second less for each room" {
  eight = callers(each(1, 9999), 8)
  expect eight.map(caller => caller.route.size - 1) == [4, 5, 6, 7, 8, 9, 10, 10]
  expect eight.map(caller => caller.patience_seconds()) == [60, 66, 70, 72, 72, 70, 66, 66]
  expect eight.map(caller => caller.visitor())
    == [:postie, :neighbor, :impresario, :postie, :neighbor, :impresario, :postie, :neighbor]
}

test "the first callers of a hundred days have every wish and every room, in varied orders" {
  firsts = List.filled_by(100, i => Caller.first(i + 1))
  expect Pose.all.all(pose => firsts.any(caller => caller.wish == pose))
  expect Room.all.all(room => firsts.any(caller => caller.route.has(room)))
  for pair in [[Room.attic, :landing], [Room.landing, :attic]] {
    expect firsts.any(caller => caller.route[1..3] == pair)
  }
}

test "on every day, each route goes down through the house with no room twice" {
  set_time_limit(120s)
  for day in 1..=9999 {
    for caller in callers(day, 8) {
      route = caller.route
      stairs = route.find(:stairs) else panic("a route has no stairs")
      expect route.first() == :studio and route.last() == :hall and Set.of(route).size == route.size
      expect route[1..stairs].all(room => room is :attic | :linen_room | :landing)
      expect route[stairs + 1..route.size - 1].all(room => {
        room is :library | :conservatory | :dining_room | :gallery | :music_room
      })
    }
  }
}

// A record names its day, so a day has to stay the same from one version to the next.
test "day 7 is always the same" {
  expect callers(7, 2).map(caller => (caller.wish, caller.route)) == [
    (Pose.chimney, [:studio, :attic, :stairs, :gallery, :hall]),
    (Pose.leaning_tower, [:studio, :attic, :stairs, :conservatory, :music_room, :hall]),
  ]
}

test "callers go on without end, and still vary" {
  late = callers(7, 1000)[900..].list()
  expect late.all(caller => caller.route.size == 11 and caller.patience_seconds() == 66)
  expect Set.of(late.map(caller => caller.wish)).size == 6
  expect Set.of(late.map(caller => caller.route)).size > 80
}

test "each pose's recipe makes it, with seven aboard or more" {
  (pose, count) = (each(Pose.all), each(7..=10))
  rows = ["Two", "Three", "Four", "Five"].find(pose.recipe.cut(' ').0) else panic("how many rows?")
  var pyramid = Pyramid.stacked(Acrobat.all[..count], rows + 2)
  if pose.recipe.ends_with("lean left twice.") {
    for _ in 0..2 { _ = pyramid.lean(:left) }
  }

  expect (shape_of(pyramid) == pose.shape) == (pose != :great_pyramid or count == 10)
}

test read_day {
  "1"                    => 1
  "9999"                 => 9999
  " 007 "                => 7
  "0"                    => none
  "10000"                => none
  "2.5"                  => none
  "abc"                  => none
  ""                     => none
  "-7"                   => none
  "1e3"                  => none
  "18446744073709551623" => none
}

test other_day {
  1, 1       => 2
  7, 6       => 6
  7, 7       => 8
  7, 9998    => 9999
  9999, 9998 => 9998
}
