import ./caller { callers }
import ./expert { Expert }
import ./house { Room }
import ./gait { Controls }

// Every troupe that can set off, which is any seven or more.
fn troupes() -> List<List<Acrobat>> {
  List
    .filled_by(1 << 10, bits => Acrobat.all.filter(one => ((bits >> Int(one)) & 1) == 1))
    .filter(troupe => troupe.size >= 7)
}

// Each room after the one before it, and in the hall with the pose that's wished for.
fn stages(caller: Caller) -> List<(Room, Room, Pose?)> {
  List.filled_by(caller.route.size - 1, i => {
    room = caller.route[i + 1]
    (caller.route[i], room, if room == :hall { some(caller.wish) } else { none })
  })
}

// A few real callers, who between them have every stage that any caller can.
fn sample_of_callers() -> List<Caller> {
  var seen = Set<(Room, Room, Pose?)>(), sample = List<Caller>()
  for number in [7, 1] {
    for day in 1..=500 {
      caller = callers(day, number)[number - 1]
      if stages(caller).all(stage => seen.has(stage)) { continue }
      for stage in stages(caller) { seen.add(stage) }

      sample.push(caller)
    }
  }

  // 4 lead from the rehearsal room, 9 from the others upstairs and 25 to a room downstairs. The
  // hall has six ways in, and six poses.
  expect seen.size == 4 + 9 + 25 + 6 * 6
  sample
}

// No caller allows less than six seconds a room.
test "every troupe can take each room after any other in six seconds, and please, with no fall" {
  set_time_limit(120s)
  expect troupes().size == 176
  caller = each(sample_of_callers())
  for troupe in troupes() {
    var expert = Expert { walk: Walk.to_caller(caller, troupe) }
    for room in caller.route {
      entered_ms = expert.walk.elapsed_ms
      if room == :hall { expert.please() } else { expert.take_room() }
      expect expert.walk.falls.is_empty() and expert.walk.elapsed_ms - entered_ms <= 6000
    }

    expect has_pleased(expert.walk)
  }
}

test "any day can go on past the hardest callers, and each counts once" (day: DayNumber) {
  set_time_limit(120s)
  var walk = first_walk(day)
  for before, caller in callers(day, 9) {
    expect walk.caller == caller and pleased_so_far(walk) == before and next_walk(walk) is none
    var expert = Expert { walk }
    expert.please()
    expert.frame(Controls { stride: 1 })
    expect pleased_so_far(expert.walk) == before + 1 and expert.walk.falls.is_empty()
    walk = next_walk(expert.walk) else panic("a caller wasn't pleased")
  }
}

test "six can open the door in time and in the pose, but please nobody" {
  count = each(6, 7)
  var expert = Expert { walk: Walk.to_caller(Caller.first(7), Acrobat.all[..count]) }
  expert.please()
  expect expert.walk.has_arrived and expert.walk.missed() == if count == 6 { [:crowd] } else { [] }
  expect pleased_so_far(expert.walk) == count - 6
}

test "an ordinary visitor never counts as a pleased caller" {
  var expert = Expert { walk: Walk(each(:postie, :neighbor, :impresario)) }
  expert.answer_in(each(Pose.all))
  expect pleased_so_far(expert.walk) == 0 and next_walk(expert.walk) is none
}
