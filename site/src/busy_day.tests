// A busy day, played through the page.
import test_tabs { BrowserTab, css, open_tab, role, wait }
import ./player {
  begin_day, choose, follow, go_on, hold, mute, open_by_touch, set_off, stop_short, tap_keys,
}
import ./readings { marked, scales, text }
import ./rules/caller { Caller }
import ./rules/expert { Expert }
import ./rules/places { Side }

with test_tabs

// The first caller's wish on each of these days.
const tower_day = 8
const pyramid_day = 24

test "a random day is offered, and begins with the postie" {
  tab = open_tab("/")
  mute(tab)
  var offered = Set<Text>()
  for _ in 0..3 {
    offered.add(tab.value("Day"))
    tab.click("Begin the day")
    expect tab.texts(css(".figures")) == ["10 aboard 690 kg", "0:00 of 1:00"]
    expect tab.is_visible("Doorway 1 of 4") and tab.has_text(css(".wish"), "Caller 1 wants")
    tab.click("Pause")
    tab.click("Back upstairs")
  }

  expect offered.size == 3
}

test "anything but a day's number is refused, and the page says why" {
  tab = open_tab("/")
  mute(tab)
  tab.type("Day", each("0", "10000", "2.5", "abc", ""))
  if each(true, false) { tab.click("Begin the day") } else { tab.press_in("Day", "enter") }
  expect tab.texts(role(:alert)) == ["A day is a whole number from 1 to 9999."]
  expect tab.is_visible("A busy day") and tab.is_focused("Day")
  tab.type("Day", "9999")
  expect not tab.is_visible("A day is a whole number from 1 to 9999.")
  tab.press("enter")
  tab.press("s")
  expect tab.is_visible("Doorway 1 of 4") and tab.count(css(".scale")) == 5
}

test "a day can be begun by touch on a small phone, where a refusal is in sight" {
  set_time_limit(120s)
  tab = open_by_touch(window: (320, 568))
  tab.type("Day", "0")
  tab.tap("Begin the day")
  expect not tab.overflows_horizontally(css(".poster"))
  poster = tab.bounding_box(css(".poster"))
  for box in tab.bounding_boxes(css("#refusal, #day")) {
    expect box.y > poster.y and box.y + box.height < poster.y + poster.height
  }

  tab.type("Day", "7")
  tab.tap("Begin the day")
  tab.tap("Crouch")
  expect text(tab, ".wish") == "Caller 1 wants the Chimney" and tab.count(css(".scale")) == 5
}

test "on a busy day, the sign says how to steer, but not which shape fits" {
  tab = open_tab("/")
  _ = begin_day(tab, 1)
  expect text(tab, ".hint") == "That shape fits. Steer right."
  for _ in 0..2 { stop_short(tab) }

  expect text(tab, ".hint") == "Find a shape that fits."
}

test "in the hall, the sign says how the pose is made, and names the present one" {
  set_time_limit(120s)
  tab = open_tab("/")
  var expert = begin_day(tab, tower_day)
  expect text(tab, ".wish") == "Caller 1 wants the Leaning Tower" and text(tab, ".present") == ""
  expert.reach(:hall)
  expert.tap(:crouch)
  follow(tab, edit expert)
  stop_short(tab)
  for name in ["Great Pyramid", "Haystack", "Leaning Tower"] {
    expect text(tab, ".present") == "Now: the {name}"
    expect text(tab, ".wish") == "Caller 1 wants the Leaning Tower"
    expect text(tab, ".hint") == "Four rows, then lean left twice."
    tab.press("d")
  }
}

test "a wish for the Great Pyramid becomes the Haystack once someone has fallen" {
  tab = open_tab("/")
  _ = begin_day(tab, pyramid_day)
  expect text(tab, ".wish") == "Caller 1 wants the Great Pyramid"
  hold(tab, "up", 3200ms)
  expect tab.is_visible("Tiny didn’t fit.") and text(tab, ".wish") == "Caller 1 wants the Haystack"
}

fn choices(tab: BrowserTab) -> List<Text> { tab.texts(css(".choices button")) }

fn missed(tab: BrowserTab) -> List<Text> { tab.texts(css(".demands li:not(.earned)")) }

// Opens the door to the tower day's first caller, in four rows with these leans, at this time.
fn answer(tab: BrowserTab, leans: [Side], at_ms: Int) {
  var expert = begin_day(tab, tower_day)
  expert.reach(:hall)
  expert.line_up(4, leans, 0.0)
  expert.wait_until(30_000)
  var rehearsed = copy expert
  rehearsed.walk_on()
  expert.wait_until(at_ms - (rehearsed.walk.elapsed_ms - expert.walk.elapsed_ms))
  expert.walk_on()
  follow(tab, edit expert)
}

test "a caller is pleased while the clock still shows the limit" {
  set_time_limit(120s)
  tab = open_tab("/")
  answer(tab, [:right, :right], 60_900)
  expect text(tab, ".tally") == "10 of 10 aboard, in 1:00" and tab.count(css(".stars")) == 0
  expect tab.texts(css(".demands li"))
    == ["Met: Seven or more aboard", "Met: Answered in time", "Met: Posed as the Leaning Tower"]
  expect text(tab, ".outcome") == "The postie is pleased. Day 8: 1 pleased so far."
  expect choices(tab) == ["Next caller", "Back upstairs"]
  wait(1s)
  tap_keys(tab, "tab enter s")
  expect text(tab, ".wish") == "Caller 2 wants the Landslide" and tab.count(css(".scale")) == 5
}

test "a second late, or in the wrong pose, the day ends with none pleased" {
  set_time_limit(120s)
  (beats, at_ms, miss, greeting) = each(
    (2, 61_100, "Missed: Answered in time", "I’d already filled in the card."),
    (1, 35_000, "Missed: Posed as the Leaning Tower", "I asked for the Leaning Tower."),
  )
  tab = open_tab("/")
  answer(tab, List.filled(beats, Side.right), at_ms)
  expect missed(tab) == [miss] and tab.has_text(css("blockquote"), greeting)
  expect text(tab, ".outcome")
    == "The postie is disappointed, and the day is over. Day 8: 0 pleased so far."
  expect choices(tab) == ["Same day again", "Another day", "Back upstairs"]
}

test "once a day is over, it can be played again, or another drawn" {
  set_time_limit(120s)
  tab = open_tab("/")
  _ = begin_day(tab, 7)
  for (choice, is_same) in [("Same day again", true), ("Another day", false)] {
    hold(tab, "up", 17s)
    tab.click(choice)
    expect tab.texts(css(".figures")) == ["10 aboard 690 kg", "0:00 of 1:00"]
    expect tab.has_text(css(".wish"), "Caller 1 wants") and text(tab, ".sitting-out") == ""
    if is_same { expect text(tab, ".wish") == "Caller 1 wants the Chimney" }
  }

  hold(tab, "up", 17s)
  expect tab.has_text(css(".outcome"), "0 pleased") and not tab.has_text(css(".outcome"), "Day 7:")
}

// Loses Tiny at the first doorway, pleases the postie with the other nine, and goes on.
fn second_call(tab: BrowserTab) -> Expert {
  var expert = begin_day(tab, pyramid_day)
  expert.walk_on()
  expert.answer_in(:haystack)
  follow(tab, edit expert)
  expect text(tab, ".lost") == "Left behind: Tiny in the rehearsal room."
  expect tab.texts(css(".demands li"))[2] == "Met: Posed as the Haystack"
  go_on(tab, edit expert)
  expert
}

test "whoever fell sits out the next call, and then rejoins" {
  set_time_limit(120s)
  tab = open_tab("/")
  var expert = second_call(tab)
  expect tab.texts(css(".figures")) == ["9 aboard 603 kg", "0:00 of 1:06"]
  expect scales(tab) == [126, 230, 175, 72] and text(tab, ".sitting-out") == "Sitting out: Tiny."
  expect text(tab, ".news") == "" and marked(tab, "fallen").is_empty()
  expect tab.count(css(".resting.costume-tiny")) == 1 and tab.count(css(".gone")) == 0

  // This is the caller who comes second whether or not anyone has fallen.
  caller = Caller.first(pyramid_day).next()
  for room in caller.route {
    expect text(tab, ".room-sign h2") == room.title
    expect text(tab, ".wish") == "Caller 2 wants the Landslide"
    if room == :hall { expert.please() } else { expert.take_room() }
    follow(tab, edit expert)
  }

  expect text(tab, ".outcome") == "Mrs. Pruitt is pleased. Day 24: 2 pleased so far."
  expect tab.count(css(".lost")) == 0 and text(tab, ".sitting-out") == "Sitting out: Tiny."
  go_on(tab, edit expert)
  expect tab.texts(css(".figures")) == ["10 aboard 690 kg", "0:00 of 1:10"]
  expect tab.count(css(".sitting-out")) == 0
}

test "seven can please a caller, and just those who fell on that call sit out the next" {
  set_time_limit(120s)
  tab = open_tab("/")
  var expert = second_call(tab)
  expert.line_up(5, [], 20.0)
  expert.walk_on()
  expert.please()
  follow(tab, edit expert)
  expect text(tab, ".lost") == "Left behind: Remy and Pip in the rehearsal room."
  expect tab.has_text(css(".tally"), "7 of 10 aboard") and missed(tab).is_empty()
  go_on(tab, edit expert)
  expect tab.texts(css(".figures")) == ["8 aboard 605 kg", "0:00 of 1:10"]
  expect text(tab, ".sitting-out") == "Sitting out: Remy and Pip."
  expect tab.count(css("[data-acrobat=tiny]")) == 1
}

test "a troupe that's down to six still walks to the door, and the day ends there" {
  set_time_limit(120s)
  tab = open_tab("/")
  var expert = second_call(tab)
  expert.line_up(5, [:left], 20.0)
  expert.walk_on()
  expert.please()
  follow(tab, edit expert)
  expect text(tab, ".lost") == "Left behind: Lola, Remy and Pip in the rehearsal room."
  expect missed(tab) == ["Missed: Seven or more aboard"]
  expect text(tab, ".outcome")
    == "Mrs. Pruitt is disappointed, and the day is over. Day 24: 1 pleased so far."
  expect choices(tab) == ["Same day again", "Another day", "Back upstairs"]
}

test "starting over goes back to the day's first caller, with everyone" {
  set_time_limit(120s)
  tab = open_tab("/")
  _ = second_call(tab)
  tab.click("Pause")
  tab.click("Start over")
  expect tab.texts(css(".figures")) == ["10 aboard 690 kg", "0:00 of 1:00"]
  expect text(tab, ".wish") == "Caller 1 wants the Great Pyramid"
  hold(tab, "up", 17s)
  expect tab.has_text(css(".outcome"), "Day 24: 0 pleased so far.")
  tab.click("Back upstairs")
  expect text(tab, ".day-record") == "Record: 1 pleased on day 24"
}

fn please(tab: BrowserTab, edit expert: Expert, callers: Int) {
  for _ in 0..callers {
    expert.please()
    follow(tab, edit expert)
    go_on(tab, edit expert)
  }
}

test "the record is saved as each is pleased, a tie keeps the older, and the visitors' are left alone" {
  set_time_limit(120s)
  visitors = `{"postie":{"aboard":8,"ms":50500}}`
  (tab, onlooker) = (open_tab("/"), open_tab("/"))
  tab.store(:local, "records", visitors)
  var expert = begin_day(tab, 7)
  please(tab, edit expert, 2)
  tab.reload()
  expect text(tab, ".day-record") == "Record: 2 pleased on day 7"

  expert = begin_day(tab, 8)
  please(tab, edit expert, 2)
  expect text(onlooker, ".day-record") == "Record: 2 pleased on day 7"
  please(tab, edit expert, 1)
  tab.reload()
  expect text(tab, ".day-record") == "Record: 3 pleased on day 8"
  expect tab.texts(css(".record")) == ["Best: 8 aboard in 0:50", "7 doorways", "9 doorways"]
  expect tab.stored(:local, "records") == visitors
}

test "of two tabs that please a caller a frame apart, the first keeps the record" {
  set_time_limit(120s)
  tabs = [open_tab("/"), open_tab("/")]
  for i, tab in tabs {
    var expert = begin_day(tab, 7 + i)
    expert.please()

    // They stop a few steps short of the door.
    expert.inputs.truncate(expert.inputs.size - 6)
    follow(tab, edit expert)
  }

  wait(1s)
  for tab in tabs {
    expect tab.is_visible("The front hall")
    tab.key_down("up")
    wait(50ms)
  }

  wait(1s)
  for i, tab in tabs {
    expect tab.has_text(css(".outcome"), "Day {7 + i}: 1 pleased so far.")
    choose(tab, "Back upstairs")
    expect text(tab, ".day-record") == "Record: 1 pleased on day 7"
  }
}

test "neither an ordinary walk nor a day with none pleased sets the day's record" {
  set_time_limit(120s)
  tab = set_off()
  tab.set_frame_rate(20)
  hold(tab, "up", 20s)
  expect tab.is_visible("Your best yet")
  tab.click("Back upstairs")
  _ = begin_day(tab, 7)
  hold(tab, "up", 17s)
  expect tab.is_visible("Same day again") and not tab.is_visible("Your best yet")
  tab.click("Back upstairs")
  expect tab.count(css(".day-record")) == 0
  expect tab.texts(css(".record")) == ["Best: 3 aboard in 0:19", "7 doorways", "9 doorways"]
}

test "a day's record that has been tampered with is ignored" {
  tab = open_tab("/")
  saved = each(`{"best":{"day":0,"pleased":3}}`, `{"best":{"day":7,"pleased":-3}}`, "nonsense")
  tab.store(:local, "busiest_day", saved)
  tab.reload()
  expect tab.is_visible("A busy day") and tab.count(css(".day-record")) == 0
}
