// What the sign tells the player to do about the next doorway.
import test_tabs { BrowserTab, becomes_true, css, open_tab, wait }
import ./player {
  begin_day, begin_walk, follow, hold, marked, play, scales, set_off, stop_short, tap_keys, walk_to,
}

with test_tabs

fn hint(tab: BrowserTab) -> Text { tab.texts(css(".hint")).join("") }

test "the rehearsal's shape only needs steering, but no spot gets six rows through" {
  tab = set_off()
  expect marked(tab, "misfit") == ["tiny"] and hint(tab) == "That shape fits. Steer right."
  for _ in 0..2 { stop_short(tab) }

  expect hint(tab) == "The arch suits a tidy pyramid, four rows high."
}

test "once the shape is right for the attic or the linen room, the sign says which way to steer" {
  set_time_limit(120s)
  tab = set_off()
  hold(tab, "right", 500ms)
  walk_to(tab, "The attic")
  expect hint(tab) == "Mind the beam. Crouch to spread the rows."
  tab.press("s")
  wait(1s)
  expect marked(tab, "misfit") == ["kofi"] and hint(tab) == "That shape fits. Steer left."

  hold(tab, "left", 500ms)
  walk_to(tab, "The linen room")
  expect hint(tab) == "Too wide! Get walking, then stop short to stack higher."
  for _ in 0..2 { stop_short(tab) }

  expect hint(tab) == "That shape fits. Steer left."
  hold(tab, "left", 500ms)
  wait(1s)
  expect hint(tab) == "That fits. Walk on!"
  hold(tab, "left", 2s)
  expect hint(tab) == "That shape fits. Steer right."
}

test "while only the sway marks someone, the sign says to hold steady" {
  set_time_limit(120s)
  tab = set_off()
  play(tab, "right*10 up*62 s left*10 up*66 up*8 w *6 up*8 w *6", () => {})
  tab.key_down("left")
  expect becomes_true(2s, () => hint(tab) == "That shape fits. Steer right.")
  tab.key_up("left")
  wait(2s)

  // The bottom row is back in line while the top rows still lag behind.
  tab.key_down("right")
  expect becomes_true(1s, () => hint(tab) != "That shape fits. Steer right.")
  expect hint(tab) == "That shape fits. Hold steady." and not marked(tab, "misfit").is_empty()
  tab.key_up("right")
  wait(2s)
  expect hint(tab) == "That fits. Walk on!"
}

test "the linen room tells six rows to crouch, and five that lean too far to tidy up" {
  set_time_limit(120s)
  tab = open_tab("/")
  var expert = begin_walk(tab, :postie)
  expert.reach(:linen_room)
  follow(tab, edit expert)
  expect hint(tab) == "Too wide! Get walking, then stop short to stack higher."
  for _ in 0..3 { stop_short(tab) }

  expect scales(tab) == [443, 247] and hint(tab) == "Too tall! Crouch to five rows."
  tab.press("s")
  expect scales(tab) == [220, 305, 165] and hint(tab) == "That shape fits. Steer left."
  tap_keys(tab, "a a a")
  expect scales(tab) == [298, 305, 87] and hint(tab) == "Too wide! Five tidy rows would fit."
  tab.press("e")
  expect hint(tab).starts_with("That shape fits.")
}

test "on a busy day, the linen room still leaves six rows to find their own shape" {
  set_time_limit(120s)
  tab = open_tab("/")
  var expert = begin_day(tab, 1)
  expert.reach(:linen_room)
  follow(tab, edit expert)
  for _ in 0..3 { stop_short(tab) }

  expect scales(tab) == [443, 247] and hint(tab) == "Find a shape that fits."
}
