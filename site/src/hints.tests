// What the sign tells the player to do about the next doorway.
import test_tabs { BrowserTab, becomes_true, css, wait }
import ./player { hold, marked, play, set_off, stop_short, walk_to }

with test_tabs

fn hint(tab: BrowserTab) -> Text { tab.texts(css(".hint")).join("") }

test "the rehearsal's shape only needs steering, but no spot gets six rows through" {
  tab = set_off()
  expect marked(tab, "misfit") == ["tiny"] and hint(tab) == "That shape fits. Steer right."
  for _ in 0..2 { stop_short(tab) }

  expect hint(tab) == "The arch suits a tidy pyramid, four rows high."
}

test "once the shape is right for the attic or the linen room, the sign says which way to steer" {
  set_time_limit(120s)
  tab = set_off()
  hold(tab, "right", 500ms)
  walk_to(tab, "The attic")
  expect hint(tab) == "Mind the beam. Crouch to spread the rows."
  tab.press("s")
  wait(1s)
  expect marked(tab, "misfit") == ["kofi"] and hint(tab) == "That shape fits. Steer left."

  hold(tab, "left", 500ms)
  walk_to(tab, "The linen room")
  expect hint(tab) == "Too wide! Get walking, then stop short to stack higher."
  for _ in 0..2 { stop_short(tab) }

  expect hint(tab) == "That shape fits. Steer left."
  hold(tab, "left", 500ms)
  wait(1s)
  expect hint(tab) == "That fits. Walk on!"
  hold(tab, "left", 2s)
  expect hint(tab) == "That shape fits. Steer right."
}

test "while only the sway marks someone, the sign says to hold steady" {
  set_time_limit(120s)
  tab = set_off()
  play(tab, "right*10 up*62 s left*10 up*66 up*8 w *6 up*8 w *6", () => {})
  tab.key_down("left")
  expect becomes_true(2s, () => hint(tab) == "That shape fits. Steer right.")
  tab.key_up("left")
  wait(2s)

  // The bottom row is back in line while the top rows still lag behind.
  tab.key_down("right")
  expect becomes_true(1s, () => hint(tab) != "That shape fits. Steer right.")
  expect hint(tab) == "That shape fits. Hold steady." and not marked(tab, "misfit").is_empty()
  tab.key_up("right")
  wait(2s)
  expect hint(tab) == "That fits. Walk on!"
}
