import test_tabs { BrowserTab, css, open_tab, wait }

with test_tabs

// Where an acrobat is drawn within the pyramid.
fn spot(tab: BrowserTab, name: Str) -> Text {
  style = tab.attribute(css("[data-acrobat={name}]"), "style") else panic("{name} isn't aboard")
  (_, numbers) = style.cut('(')
  (numbers else "").cut(')').0.replace("px", "")
}

test "A and D lean, S crouches, and W stacks higher after a few steps" {
  tab = open_tab("/")
  expect spot(tab, "pip") == "0, -210" and spot(tab, "bruno") == "-30, 0"
  tab.press("d")
  expect spot(tab, "pip") == "60, -210"
  tab.press("s")
  expect spot(tab, "pip") == "-60, -140"
  tab.press("a")
  expect spot(tab, "pip") == "-120, -140"
  tab.key_down("up")
  wait(300ms)
  tab.press("w")
  expect spot(tab, "pip") == "0, -210"
}
