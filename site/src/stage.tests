// What's in front of what, so that the player can always see the troupe and its marks.
import test_tabs { BrowserTab, css, open_tab, wait }
import ./layout {
  any_two_overlap, boxes, covers, is_within, mark_area, marks, windows, windows_where,
}
import ./player {
  begin_day, begin_walk, follow, go_on, hold, overload_pip, pile_up, play, set_off, stop_short,
  tap_keys, walk_to,
}
import ./readings { marked, nearness }
import ./rules/house { Room }
import ./rules/visitors { Visitor }

with test_tabs

// A wall that they've come through is drawn over the troupe, and fades from when it appears.
test "backing up doesn't bring back the wall that they came through" {
  tab = set_off()
  tab.set_frame_rate(20)
  walk_to(tab, "The attic")
  expect tab.count(css(".passed")) == 1
  hold(tab, "up", 2600ms)
  walls = tab.count(css(".passed"))
  hold(tab, "down", 1500ms)
  expect tab.count(css(".passed")) <= walls
}

test "however they pace about a room, nothing that fades in or out begins again" {
  set_time_limit(120s)
  tab = set_off()
  tab.set_frame_rate(20)
  for room in Visitor.postie.route()[1..] {
    walk_to(tab, room.title)
    guides = tab.count(css(".guide"))
    var walls = tab.count(css(".passed"))
    for (key, tenths) in [("up", 26), ("down", 20)] {
      tab.key_down(key)
      for _ in 0..tenths {
        wait(100ms)
        expect tab.count(css(".passed")) <= walls and tab.count(css(".guide")) == guides
        walls = tab.count(css(".passed"))
      }

      tab.key_up(key)
    }

    expect tab.is_visible(room.title)
  }
}

const riders = "g:has(.rider)"

fn fallen(name: Str) -> Text { "[data-fallen={name}]" }

fn is_painted_over(tab: BrowserTab, upper: Str, lower: Str) -> Bool {
  tab.count(css(".scene > {lower} ~ {upper}")) == 1
}

test "someone who has fallen is behind the troupe once it has backed away past them" {
  tab = set_off()
  tab.set_frame_rate(20)
  hold(tab, "up", 2s)
  tap_keys(tab, overload_pip)
  wait(5s)
  tab.press("s")
  expect marked(tab, "fallen") == ["pip"] and is_painted_over(tab, fallen("pip"), riders)
  hold(tab, "down", 1500ms)
  expect is_painted_over(tab, riders, fallen("pip"))
}

test "someone who has fallen in front of the troupe doesn't cover a scale" {
  set_time_limit(120s)
  tab = set_off()
  for _ in 0..2 { stop_short(tab) }

  wait(5s)
  expect marked(tab, "fallen") == ["bruno"] and tab.count(css(".scale", text: "78 kg")) == 1
  expect is_painted_over(tab, fallen("bruno"), riders)
  expect is_painted_over(tab, "g:has(.scale)", fallen("bruno"))
  expect tab.count(css(".scene > :last-child .scale")) == tab.count(css(".scale"))
}

test "wherever they fell and wherever the troupe goes, whoever is nearer is in front" {
  set_time_limit(120s)
  tab = set_off()
  tab.set_frame_rate(20)
  for (key, time) in each([("up", 1s), ("up", 1400ms)], [("up", 2400ms), ("down", 1s)]) {
    hold(tab, key, time)
    tap_keys(tab, "s" + " a".repeat(10))
    wait(5s)
    tab.press("s")
  }

  expect marked(tab, "fallen").size >= 2
  for _ in 0..6 {
    hold(tab, "down", 400ms)
    drawn = marked(tab, "fallen").map(name => (fallen(name), nearness(tab, fallen(name))))
      + [(riders, 1.0)]
    for (near, larger) in drawn {
      for (far, smaller) in drawn {
        if larger > smaller { expect is_painted_over(tab, near, far) }
      }
    }
  }
}

test "in half of a laptop's screen, the commentary doesn't hide the ✕ that it speaks of" {
  tab = set_off()
  tab.resize(683, 650)
  expect tab.is_visible("Anyone marked ✕ won’t fit through.")
  expect not tab.bounding_box(css(".commentary p")).overlaps(tab.bounding_box(css(".misfit")))
}

// All that's laid over the stage.
const overlays = ".sign, .commentary p, button"

test "in any window, nothing lies over the marks of the tallest troupe or of a wide one" {
  set_time_limit(120s)
  tab = set_off()
  tab.set_frame_rate(20)
  (key, lean) = each(("left", "a"), ("right", "d"))
  hold(tab, key, 2s)
  if each(true, false) {
    for _ in 0..2 { stop_short(tab) }
    hold(tab, key, 1s)
  } else {
    tap_keys(tab, "s" + " {lean}".repeat(8))
  }

  wait(200ms)
  expect tab.is_visible(css(".urgent"))
  expect windows_where(tab, () => covers(tab, overlays, marks(tab))) == []
}

// This is why what's clear of the marks' area in one frame is clear of the marks in every frame.
test "at every step through the house, the marks and the scales keep to one area of the stage" {
  set_time_limit(240s)
  tab = open_tab("/")
  var expert = begin_walk(tab, :postie)
  (start, script, end) = each(
    (Room.studio, "up*360", "The front hall"),
    (Room.stairs, "w *6 up*8 w *6 up*30 down*20", "The stairs"),
  )
  expert.reach(start)
  follow(tab, edit expert)
  area = mark_area(tab)
  play(tab, script, () => {
    expect marks(tab).filter(mark => not is_within(mark, area)) == []
  })

  expect tab.is_visible(end)
}

test "in any window, the longest warning covers nothing, wherever the troupe might be" {
  set_time_limit(240s)
  tab = set_off()

  // No more than five trembled at once in a search of 30,000 walks.
  play(
    tab,
    "a a a a d d a a *45 d a a *65 d d d up*8 w left*6 up*28 w right*6 *20 a a a *45 a a a a",
    () => {},
  )
  expect tab.has_text(css(".urgent"), "Bruno, Magda, Yuki, Lola and Remy are trembling!")
  expect windows_where(tab, () => tab.bounding_box(css(".urgent")).overlaps(mark_area(tab))) == []
}

test "in any window, even a pile of news covers nothing, wherever the troupe might be" {
  set_time_limit(120s)
  (script, stories, warnings) = each((pile_up, 4, 1), ("left*12 up*66", 1, 0))
  tab = set_off()
  play(tab, script, () => {})
  expect tab.count(css(".news span")) == stories and tab.count(css(".urgent")) == warnings
  for (width, height) in windows {
    tab.resize(width, height)
    news = tab.bounding_box(css(".news p"))
    expect not covers(tab, ".sign, .remarks p, button", [news])
      and not news.overlaps(mark_area(tab))
    expect not covers(tab, ".commentary p", marks(tab))
    expect news.x >= 0.0 and news.x + news.width <= F64(width) and news.y >= 0.0
  }
}

test "in any window, “Take back” is right of “Stop short”, clear of any mark and all that's said" {
  set_time_limit(120s)

  // A scale at the left wall reaches further toward the button than any other mark can.
  tab = set_off()
  play(tab, each("left*40 e", "left*40 d d d d"), () => {})
  for (width, height) in windows {
    tab.resize(width, height)
    (stop, button) = (tab.bounding_box("Stop short"), tab.bounding_box("Take back"))
    expect button.y == stop.y and 0.0 < button.x - (stop.x + stop.width) < 10.0
    expect tab.count(css(".commentary p")) == 1 and not tab.overflows_horizontally("Take back")
    expect not covers(tab, ".sign, .commentary p", [button])

    // The button's outline is drawn two pixels outside its box.
    expect marks(tab)
      .all(mark => mark.x >= button.x + button.width + 2.0 or mark.y + mark.height < button.y - 2.0)
  }
}

// The signs, the news, the buttons and the marks' area should each have a space of their own.
fn any_share_a_space(tab: BrowserTab) -> Bool {
  any_two_overlap(boxes(tab, ".sign, .news p, button") + [mark_area(tab)])
}

test "in any window, a busy day's longest signs cover nothing, wherever the troupe might be" {
  set_time_limit(120s)
  tab = open_tab("/")

  // The second caller on this day wishes for the pose with the longest name and recipe.
  var expert = begin_day(tab, 7)
  expert.line_up(3, [:right], -20.0)
  expert.walk_on()
  expert.please()
  follow(tab, edit expert)
  go_on(tab, edit expert)
  expect tab.is_visible("Sitting out: Olga, Magda and Lola.")
  expect windows_where(tab, () => any_share_a_space(tab)) == []

  expert.reach(:hall)
  expert.line_up(4, [:left, :left], 0.0)
  follow(tab, edit expert)
  expect tab.is_visible("Now: the Leaning Tower")
  expect windows_where(tab, () => any_share_a_space(tab)) == []
}

test "in any window, a busy day's signs leave room for a pile of news" {
  set_time_limit(120s)
  tab = open_tab("/")

  // This day's route begins as the postie's own does.
  _ = begin_day(tab, 14)
  play(tab, pile_up, () => {})
  expect tab.count(css(".news span")) == 4 and tab.count(css(".urgent")) == 1
  expect windows_where(tab, () => any_share_a_space(tab)) == []
  expect windows_where(tab, () => covers(tab, overlays, marks(tab))) == []
}

test "on the stairs, the warning covers no scale or ✕, whether they walk or stop on a step" {
  set_time_limit(240s)
  tab = open_tab("/")
  var expert = begin_walk(tab, :postie)
  expert.reach(:stairs)
  follow(tab, edit expert)
  play(tab, "s w *6 a a a a", () => {})
  play(tab, "up*40 *15", () => {
    expect tab.is_visible("Sven and Pip are trembling! Crouch to share the load.")
    for (width, height) in [(320, 568), (375, 553), (960, 500)] {
      tab.resize(width, height)
      expect not covers(tab, ".commentary p", marks(tab))
    }
  })
}

test "on the stairs, the news of who didn't fit the landing's doorway covers no scale" {
  set_time_limit(240s)
  tab = open_tab("/")
  var expert = begin_walk(tab, :postie)
  expert.reach(:landing)
  expert.line_up(4, [], -60.0)
  expert.walk_on()
  follow(tab, edit expert)
  play(tab, "up*54", () => {
    expect tab.is_visible("Tiny, Sven, Lola, Remy and Pip didn’t fit.")
    tab.resize(320, 568)
    expect not covers(tab, ".commentary p", marks(tab))
  })
}
