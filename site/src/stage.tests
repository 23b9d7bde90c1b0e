// What's in front of what, so that the player can always see the troupe and its marks.
import test_tabs { css }
import ./player { hold, set_off, walk_to }

with test_tabs

// A wall that they've come through is drawn over the troupe, and fades from when it appears.
test "backing up doesn't bring back the wall that they came through" {
  tab = set_off()
  tab.set_frame_rate(20)
  walk_to(tab, "The attic")
  expect tab.count(css(".passed")) == 1
  hold(tab, "up", 2600ms)
  walls = tab.count(css(".passed"))
  hold(tab, "down", 1500ms)
  expect tab.count(css(".passed")) <= walls
}
