// What the page says when someone falls, and for how long.
import test_tabs { BrowserTab, becomes_true, css, wait }
import ./player { marked, set_off, stop_short, tap_keys }

with test_tabs

fn commentary(tab: BrowserTab) -> Text { tab.texts(css(".commentary")).join("") }

fn wait_for_fall(tab: BrowserTab, name: Str) {
  expect becomes_true(5s, () => tab.count(css("[data-fallen={name}]")) == 1)
}

test "news of a fall shows together with a warning, which outlasts it" {
  set_time_limit(120s)
  tab = set_off()
  for _ in 0..2 { stop_short(tab) }

  wait_for_fall(tab, "bruno")
  expect tab.is_visible("Bruno gave way.")
  warning = "Olga and Tiny are trembling! Crouch to share the load."
  wait(1s)
  expect tab.is_visible("Bruno gave way.") and tab.is_visible(warning)
  wait(2s)
  expect commentary(tab) == warning
}

test "the bell doesn't interrupt news of a fall, and isn't kept for later" {
  set_time_limit(120s)
  tab = set_off()
  tab.set_frame_rate(20)
  wait(11800ms)
  tab.key_down("up")
  wait(2900ms)
  expect marked(tab, "fallen").is_empty()
  for time in [250ms, 1050ms, 1s] {
    wait(time)
    expect commentary(tab) == "Tiny didn’t fit."
  }

  tab.key_up("up")
  wait(1s)
  expect commentary(tab) == ""
}

test "news of two falls shows oldest first, each for its own time" {
  set_time_limit(120s)
  tab = set_off()
  tap_keys(tab, "s a a a a")
  wait(2s)
  tab.key_down("up")
  wait_for_fall(tab, "pip")
  wait(1400ms)
  expect commentary(tab) == "Pip gave way. Magda, Sven, Yuki, Lola and Remy didn’t fit."
  wait(1600ms)
  expect commentary(tab) == "Magda, Sven, Yuki, Lola and Remy didn’t fit."
}

test "news of a fall outranks a remark and waits out a pause, but ends with its walk" {
  set_time_limit(120s)
  tab = set_off()
  tap_keys(tab, "s a a a a")
  wait_for_fall(tab, "pip")
  tab.press("w")
  expect tab.is_visible("Pip gave way.")
  expect not tab.is_visible("Get walking first, and then stop short.")
  tab.press("escape")
  wait(10s)
  tab.click("Carry on")
  wait(100ms)
  expect tab.is_visible("Pip gave way.")
  tab.press("escape")
  tab.click("Start over")
  expect commentary(tab) == "Anyone marked ✕ won’t fit through."
}
