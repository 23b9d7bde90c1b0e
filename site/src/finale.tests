import test_tabs { BrowserTab, css, open_tab, wait }
import ./layout { boxes, is_within, windows_where }
import ./player { begin_day, follow, go_on, hold, reach_the_hall, set_off, walk_to }
import ./readings { spots }

with test_tabs

test "following the hints brings all ten to the door, in the shape that they arrive in" {
  set_time_limit(120s)
  tab = set_off()
  tab.set_frame_rate(20)
  reach_the_hall(tab)
  shape = spots(tab)
  walk_to(tab, "The Leaning Tower")
  expect spots(tab) == shape
  expect tab.has_text(css(".tally"), "10 of 10 aboard") and tab.count(css(".earned")) == 3
  expect tab.count(css(".lost")) == 0
  expect tab.texts(css("blockquote"))
    == ["“I only need one of you to sign. I saw one like it in Pisa.”"]
}

test "charging straight ahead leaves a trail, and the visitor sees only who is left" {
  set_time_limit(120s)
  tab = set_off()
  tab.set_frame_rate(20)
  hold(tab, "up", 25s)
  expect tab.texts(css(".tally")) == ["3 of 10 aboard, in 0:19"]
  expect tab.texts(css(".lost")) == [
    "Left behind: Tiny in the rehearsal room; Pip in the attic; "
      + "Olga, Magda, Yuki and Remy in the linen room; Lola on the landing.",
  ]
  expect tab.count(css(".rider")) == 3
  expect ["bruno", "kofi", "sven"].all(name => tab.count(css("[data-acrobat={name}]")) == 1)
  expect tab.name_of(css("svg.doorstep")) == "Bruno, Kofi and Sven at the open door"
  expect tab.has_text(css("blockquote"), "The label says ten of you.")
  expect tab.texts(css(".earned")) == ["Won: Answered in time"]
}

test "the best score is kept, and a worse one doesn't replace it" {
  set_time_limit(120s)
  tab = set_off()
  tab.set_frame_rate(20)
  hold(tab, "up", 20s)
  expect tab.is_visible("Your best yet")
  tab.click("Once more")
  wait(2s)
  hold(tab, "up", 20s)
  expect tab.texts(css(".tally")) == ["3 of 10 aboard, in 0:21"]
    and not tab.is_visible("Your best yet")
  tab.click("Next visitor")
  expect tab.is_visible("Doorway 1 of 7")
  tab.reload()
  expect tab.texts(css(".record")) == ["Best: 3 aboard in 0:19", "7 doorways", "9 doorways"]
}

test "two tabs that reach the door together each keep their own visitor's record" {
  set_time_limit(120s)
  (first, second) = (set_off(), set_off(visitor: "Mrs. Pruitt"))
  for tab in [first, second] { tab.set_frame_rate(20) }

  second.key_down("up")
  wait(6600ms)
  first.key_down("up")
  wait(21s)
  expect first.is_visible("The postie beholds") and second.is_visible("Mrs. Pruitt beholds")
  first.click("Back upstairs")
  expect first.texts(css(".record"))
    == ["Best: 3 aboard in 0:25", "Best: 1 aboard in 0:25", "9 doorways"]
}

test "a patient visitor is judged by their own clock, and is the one who rings once more" {
  set_time_limit(120s)
  tab = set_off(visitor: "Mrs. Pruitt")
  tab.set_frame_rate(20)
  wait(40s)
  tab.key_down("up")
  wait(23s)
  expect tab.is_visible("The front hall") and tab.count(css(".late")) == 0
  wait(4s)
  expect tab.texts(css(".tally")) == ["1 of 10 aboard, in 1:05"]
  expect tab.texts(css(".earned")) == ["Won: Answered in time"]
  tab.click("Once more")
  expect tab.is_visible("Doorway 1 of 7") and tab.count(css(".down")) == 0
}

// Whether a part of the poster is wholly inside its border, and inside all else that it's in.
fn is_in_sight(tab: BrowserTab, part: Str) -> Bool {
  box = tab.bounding_box(css(part))
  is_within(box, tab.bounding_box(css(".poster")), margin: 12.0)
    and boxes(tab, "main:has({part}), main :has({part})").all(frame => is_within(box, frame))
}

fn is_troupe_in_sight(tab: BrowserTab) -> Bool {
  frames = boxes(tab, "main, svg.doorstep")
  poster = tab.bounding_box(css(".poster"))
  boxes(tab, ".rider").all(rider => {
    rider.height > 15.0
      and frames.all(frame => is_within(rider, frame))
      and not rider.overlaps(poster)
  })
}

// Turns the wheel over the story, to bring each of these parts into sight in turn, and back again.
fn can_reach(tab: BrowserTab, parts: [Str]) -> Bool {
  var is_reached = true
  for part in parts {
    for _ in 0..30 {
      if is_in_sight(tab, part) { break }
      tab.scroll_by(css(".story"), 0.0, 20.0)
    }

    is_reached = is_reached and is_in_sight(tab, part)
  }

  tab.scroll_by(css(".story"), 0.0, -2000.0)
  is_reached
}

const first_button = ".choices > :first-child"
const last_button = ".choices > :last-child"
const sentence = ".outcome strong"

test "on a small phone, a caller's verdict, the way on and the troupe are in sight" {
  set_time_limit(120s)
  (is_pleased, said, way_on, further) = each(
    (true, "The postie is pleased.", "Next caller", ["blockquote", last_button]),
    (
      false,
      "The postie is disappointed, and the day is over.",
      "Same day again",
      ["blockquote", ".lost"],
    ),
  )
  tab = open_tab("/")
  var expert = begin_day(tab, 8)
  if not is_pleased {
    expert.line_up(5, [], -30.0)
    expert.walk_on()
  }

  expert.please()
  follow(tab, edit expert)
  expect tab.count(css(".rider")) == if is_pleased { 10 } else { 6 }
  expect tab.texts(css("{sentence}, {first_button}")) == [said, way_on]
  for (width, height) in [(320, 568), (375, 553), (568, 320), (844, 390)] {
    tab.resize(width, height)
    expect is_in_sight(tab, sentence) and is_in_sight(tab, first_button) and is_troupe_in_sight(tab)
    expect can_reach(tab, further)
  }
}

// The windows that hide the first button, a caller's verdict or the troupe, or in which some other
// part of the poster can't be scrolled wholly into sight.
fn windows_that_hide_something(tab: BrowserTab) -> List<(Int, Int)> {
  (at_once, further) = (
    [first_button, sentence].filter(part => tab.count(css(part)) > 0),
    ["hgroup", "blockquote", "ul", ".lost", ".sitting-out", ".outcome", ".choices"].filter(
      part => tab.count(css(part)) > 0
    ),
  )

  windows_where(tab, () => {
    is_plain = at_once.all(part => is_in_sight(tab, part)) and is_troupe_in_sight(tab)
    not (is_plain and can_reach(tab, further))
  })
}

test "in any window, the way on is in sight after the longest walk, with nine left behind" {
  set_time_limit(240s)
  tab = set_off(visitor: "The impresario")
  tab.set_frame_rate(20)
  hold(tab, "up", 34s)
  expect tab.is_visible("Your best yet") and tab.count(css(".rider")) == 1
  expect windows_that_hide_something(tab) == []
}

test "in any window, the impresario's verdict is in sight, whoever fell or sat out" {
  set_time_limit(240s)
  is_pleased = each(true, false)
  tab = open_tab("/")
  var expert = begin_day(tab, 7)
  for number in 1..=2 {
    if number == 2 {
      if is_pleased { expert.line_up(4, [], 0.0) } else { expert.line_up(3, [:right], -20.0) }
      expert.walk_on()
    }

    expert.please()
    follow(tab, edit expert)
    go_on(tab, edit expert)
  }

  if is_pleased {
    expert.line_up(5, [], 20.0)
    expert.walk_on()
    expert.please()
    follow(tab, edit expert)
  } else {
    hold(tab, "up", 25s)
  }

  expect tab.has_text(
    css(sentence),
    if is_pleased { "impresario is pleased" } else { "impresario is disappointed" },
  )
  expect tab.count(css(".lost, .sitting-out")) == 2 and windows_that_hide_something(tab) == []
}
