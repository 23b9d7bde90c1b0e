// What the sign tells the player to do about the next doorway.
import test_tabs { becomes_true, open_tab, wait }
import ./player {
  begin_day, begin_walk, follow, hold, play, set_off, stop_short, tap_keys, walk_to,
}
import ./readings { marked, scales, text }

with test_tabs

test "the rehearsal's shape only needs steering, but no spot gets six rows through" {
  tab = set_off()
  expect marked(tab, "misfit") == ["tiny"] and text(tab, ".hint") == "That shape fits. Steer right."
  for _ in 0..2 { stop_short(tab) }

  expect text(tab, ".hint") == "The arch suits a tidy pyramid, four rows high."
}

test "once the shape is right for the attic or the linen room, the sign says which way to steer" {
  set_time_limit(120s)
  tab = set_off()
  hold(tab, "right", 500ms)
  walk_to(tab, "The attic")
  expect text(tab, ".hint") == "Mind the beam. Crouch to spread the rows."
  tab.press("s")
  wait(1s)
  expect marked(tab, "misfit") == ["kofi"] and text(tab, ".hint") == "That shape fits. Steer left."

  hold(tab, "left", 500ms)
  walk_to(tab, "The linen room")
  expect text(tab, ".hint") == "Too wide! Get walking, then stop short to stack higher."
  for _ in 0..2 { stop_short(tab) }

  expect text(tab, ".hint") == "That shape fits. Steer left."
  hold(tab, "left", 500ms)
  wait(1s)
  expect text(tab, ".hint") == "That fits. Walk on!"
  hold(tab, "left", 2s)
  expect text(tab, ".hint") == "That shape fits. Steer right."
}

test "while only the sway marks someone, the sign says to hold steady" {
  set_time_limit(120s)
  tab = set_off()
  play(tab, "right*10 up*62 s left*10 up*66 up*8 w *6 up*8 w *6", () => {})
  tab.key_down("left")
  expect becomes_true(2s, () => text(tab, ".hint") == "That shape fits. Steer right.")
  tab.key_up("left")
  wait(2s)

  // The bottom row is back in line while the top rows still lag behind.
  tab.key_down("right")
  expect becomes_true(1s, () => text(tab, ".hint") != "That shape fits. Steer right.")
  expect text(tab, ".hint") == "That shape fits. Hold steady."
    and not marked(tab, "misfit").is_empty()
  tab.key_up("right")
  wait(2s)
  expect text(tab, ".hint") == "That fits. Walk on!"
}

test "the linen room tells six rows to crouch, and five that lean too far to tidy up" {
  set_time_limit(120s)
  tab = open_tab("/")
  var expert = begin_walk(tab, :postie)
  expert.reach(:linen_room)
  follow(tab, edit expert)
  expect text(tab, ".hint") == "Too wide! Get walking, then stop short to stack higher."
  for _ in 0..3 { stop_short(tab) }

  expect scales(tab) == [443, 247] and text(tab, ".hint") == "Too tall! Crouch to five rows."
  tab.press("s")
  expect scales(tab) == [220, 305, 165] and text(tab, ".hint") == "That shape fits. Steer left."
  tap_keys(tab, "a a a")
  expect scales(tab) == [298, 305, 87]
    and text(tab, ".hint") == "Too wide! Five tidy rows would fit."
  tab.press("e")
  expect text(tab, ".hint").starts_with("That shape fits.")
}

test "on a busy day, the linen room still leaves six rows to find their own shape" {
  set_time_limit(120s)
  tab = open_tab("/")
  var expert = begin_day(tab, 1)
  expert.reach(:linen_room)
  follow(tab, edit expert)
  for _ in 0..3 { stop_short(tab) }

  expect scales(tab) == [443, 247] and text(tab, ".hint") == "Find a shape that fits."
}
