// Taking back a lean, played through the page.
import test_tabs { BrowserTab, css, open_tab, wait }
import ./player {
  begin_day, follow, go_on, hold, open_by_touch, reach_the_stairs, set_off, tap_keys, walk_to,
}
import ./readings { carried, marked, scales, spot, spots, walk_ms }
import ./rules/acrobats { Acrobat }
import ./rules/walk { Move }

with test_tabs

const remark = "No lean to take back."

fn scales_after(tab: BrowserTab, keys: Str) -> List<Int> {
  tap_keys(tab, keys)
  scales(tab)
}

// Presses E, which should move nobody and say why.
fn expect_no_lean(tab: BrowserTab) {
  before = spots(tab)
  expect not tab.is_visible(remark)
  tab.press("e")
  expect tab.is_visible(remark) and spots(tab) == before
}

test "each press of E takes back one beat, until there are none" {
  tab = set_off()
  start = spots(tab)
  expect scales_after(tab, "d d") == [87, 169, 259, 175]
  expect scales_after(tab, "e") == [87, 209, 259, 135]
  expect scales_after(tab, "e") == [139, 220, 207, 124] and spots(tab) == start
  expect_no_lean(tab)
}

test "each tap of “Take back” on a small phone takes back one beat, until there are none" {
  set_time_limit(120s)
  tab = open_by_touch(window: (320, 568))
  tab.tap("The postie")
  start = spots(tab)
  for _ in 0..2 { tab.tap("Lean right") }

  expect scales(tab) == [87, 169, 259, 175]
  for kilos in [[87, 209, 259, 135], [139, 220, 207, 124]] {
    tab.tap("Take back")
    expect scales(tab) == kilos and not tab.is_visible(remark)
  }

  tab.tap("Take back")
  expect spots(tab) == start and tab.is_visible(remark)
}

test "beats to both sides are taken back in turn" {
  tab = set_off()
  expect scales_after(tab, "d d a") == [87, 209, 259, 135]
  expect scales_after(tab, "e") == [87, 169, 259, 175]
  expect scales_after(tab, "e") == [87, 209, 259, 135]
  expect scales_after(tab, "e") == [139, 220, 207, 124]
}

// Whether the highest acrobat stands in this row, counting from one.
fn is_rows_high(tab: BrowserTab, rows: Int) -> Bool {
  heights = spots(tab).map(at => at.cut(' ').1?.to_int() else panic("{at} has no height"))
  heights.min() == -70 * (rows - 1)
}

test "taking back a beat too far stops the trembling, and the clock runs on" {
  tab = set_off()
  tap_keys(tab, "d d d d")
  wait(1s)
  expect is_rows_high(tab, 5) and marked(tab, "trembling") == ["yuki", "pip"]
  (before, ms) = (spots(tab), walk_ms(tab))
  expect scales_after(tab, "e") == [87, 154, 259, 190] and walk_ms(tab) == ms and ms > 900
  expect Acrobat.all.filter(one => spot(tab, one.name) != before[Int(one)]) == [:kofi, :sven, :remy]
  wait(50ms)
  expect marked(tab, "trembling").is_empty() and tab.count(css(".urgent")) == 0
}

test "a held lean's beats are taken back one by one" {
  set_time_limit(120s)
  tab = set_off()
  start = spots(tab)
  hold(tab, "d", 3s)
  expect is_rows_high(tab, 6)
  for _ in 0..7 {
    expect spots(tab) != start
    tab.press("e")
    wait(140ms)
  }

  expect spots(tab) == start
  expect_no_lean(tab)
}

test "a crouch ends the run of beats, even at two rows, and a stop that's too slow doesn't" {
  tab = set_off()
  expect scales_after(tab, "d s a") == [136, 223, 172, 87, 72]
  expect scales_after(tab, "w e") == [115, 182, 193, 128, 72]
  expect_no_lean(tab)
  expect is_rows_high(tab, 3)
  wait(3s)
  tap_keys(tab, "s d s")
  expect is_rows_high(tab, 2)
  expect_no_lean(tab)
}

// How far the troupe has been steered, and how large the far wall is drawn.
fn spot_on_the_floor(tab: BrowserTab) -> (F64, Text) {
  wall = tab.attribute(css(".room-stairs > g:has(> .gloom)"), "transform")
  (carried(tab, "bruno"), wall else panic("there's no far wall"))
}

test "beats from an earlier room are taken back, and the troupe stays where it is" {
  set_time_limit(120s)
  tab = set_off()
  tab.set_frame_rate(20)
  reach_the_stairs(tab)
  wait(3s)
  here = spot_on_the_floor(tab)
  expect scales(tab) == [87, 169, 259, 175]
  tab.key_down("e")
  for _ in 0..10 {
    wait(100ms)
    tab.key_repeat("e")
  }

  tab.key_up("e")
  expect scales(tab) == [87, 209, 259, 135]
  expect scales_after(tab, "e") == [139, 220, 207, 124]
  wait(1s)
  expect tab.is_visible("The stairs") and spot_on_the_floor(tab) == here
}

test "on a busy day the sign follows a take back, and no beat outlasts its call" {
  set_time_limit(120s)
  tab = open_tab("/")
  var expert = begin_day(tab, 8)
  expert.reach(:hall)
  expert.line_up(4, [:right, :right], 0.0)
  follow(tab, edit expert)
  expect tab.is_visible("Now: the Leaning Tower")
  for (move, pose) in [(Move.take_back, "Haystack"), (Move.lean(:right), "Leaning Tower")] {
    expert.tap(move)
    follow(tab, edit expert)
    expect tab.is_visible("Now: the {pose}")
  }

  expert.walk_on()
  follow(tab, edit expert)
  expect tab.has_text(css(".outcome"), "The postie is pleased.")
  before = (tab.screen(), spots(tab))
  tab.press("e")
  expect (tab.screen(), spots(tab)) == before
  go_on(tab, edit expert)
  expect_no_lean(tab)
}

test "a pause keeps the beats and takes none back, and starting over forgets them" {
  tab = set_off()
  tap_keys(tab, "d escape e")
  tab.click("Carry on")
  expect scales(tab) == [87, 209, 259, 135]
  expect scales_after(tab, "e") == [139, 220, 207, 124]
  tap_keys(tab, "d escape")
  tab.click("Start over")
  expect_no_lean(tab)
}

test "beats are taken back while the troupe walks, and the marks and the hint follow" {
  tab = set_off()
  hold(tab, "right", 600ms)
  wait(2s)
  tab.key_down("up")
  tap_keys(tab, "a a a")
  wait(500ms)
  expect not marked(tab, "misfit").is_empty() and not tab.is_visible("That fits. Walk on!")
  tap_keys(tab, "e e e")
  expect marked(tab, "misfit").is_empty() and tab.is_visible("That fits. Walk on!")
  wait(2700ms)
  expect tab.is_visible("The attic") and marked(tab, "fallen").is_empty()
}

test "after a take back the fallen stay fallen, and the scales add up to those who are left" {
  tab = set_off()
  tab.press("d")
  walk_to(tab, "The attic")
  expect scales_after(tab, "e") == [272, 207, 124] and marked(tab, "fallen") == ["tiny"]
}
