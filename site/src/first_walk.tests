// The walk that README.md shows a newcomer, done just as it says.
import test_tabs { BrowserTab, becomes_true, css, open_tab, wait }
import ./player { mute, stop_short, tap_keys, walk_to }
import ./readings { marked, text }

with test_tabs

// Steers if the sign says to, until it says to walk on, and then walks to this room.
fn steer_and_walk(tab: BrowserTab, room: Str) {
  wait(1s)
  for side in ["left", "right"] {
    if text(tab, ".hint") != "That shape fits. Steer {side}." { continue }
    tab.key_down(side)
    expect becomes_true(3s, () => text(tab, ".hint") == "That fits. Walk on!")
    tab.key_up(side)
  }

  // A newcomer can take their time, since none of these shapes overloads anyone.
  wait(2s)
  expect text(tab, ".hint") == "That fits. Walk on!" and marked(tab, "trembling") == []
  walk_to(tab, room)
}

test "the first walk in README.md brings all ten to the postie" {
  set_time_limit(120s)
  tab = open_tab("/")
  mute(tab)
  tab.set_frame_rate(20)
  tab.click("The postie")
  expect marked(tab, "misfit") == ["tiny"] and tab.is_visible("That shape fits. Steer right.")
  steer_and_walk(tab, "The attic")
  tab.press("s")
  steer_and_walk(tab, "The linen room")
  for _ in 0..2 { stop_short(tab) }

  steer_and_walk(tab, "The landing")
  tap_keys(tab, "s d d")
  steer_and_walk(tab, "The stairs")
  tab.press("s")
  stop_short(tab)
  tap_keys(tab, "a a a")
  steer_and_walk(tab, "The front hall")
  walk_to(tab, "The Leaning Tower")
  expect tab.has_text(css(".tally"), "10 of 10 aboard") and tab.count(css(".earned")) == 3
}
