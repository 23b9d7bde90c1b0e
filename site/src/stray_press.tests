// A press that was meant for the walk mustn't choose anything on the last screen.
import test_tabs { BrowserTab, becomes_true, css, open_blank_tab, wait }
import ./player { begin_day, follow, set_off }

with test_tabs

// Holds ↑ until the moment that the door opens.
fn charge(tab: BrowserTab) {
  tab.set_frame_rate(20)
  tab.key_down("up")
  expect becomes_true(40s, () => tab.count(css(".tally")) == 1)
  tab.key_up("up")
}

test "a stray tap as the door opens doesn't end a good day, even if the finger lifts later" {
  set_time_limit(120s)
  tab = open_blank_tab()
  tab.add_touch_screen()
  tab.resize(390, 844)
  tab.visit("/")
  var expert = begin_day(tab, 8)
  expert.please()
  follow(tab, edit expert)

  wait(500ms)
  for button in ["Back upstairs", "Next caller"] {
    tab.finger_down(button, 20.0, 20.0)
    tab.finger_up()
    expect tab.is_visible("The postie is pleased.")
  }

  expect tab.stored(:local, "busiest_day") == `{"best":{"day":8,"pleased":1}}`
  wait(300ms)
  tab.finger_down("Back upstairs", 20.0, 20.0)
  wait(700ms)
  tab.finger_up()
  expect tab.is_visible("The postie is pleased.")
  tab.tap("Next caller")
  expect tab.has_text(css(".wish"), "Caller 2 wants")
}

test "“Once more” does nothing half a second after the door opens, and works a second later" {
  set_time_limit(120s)
  tab = set_off()
  charge(tab)
  wait(500ms)
  tab.point_at("Once more", 20.0, 20.0)
  tab.pointer_down()
  tab.pointer_up()
  expect tab.is_visible("The postie beholds")
  wait(1s)
  tab.click("Once more")
  expect tab.is_visible("Doorway 1 of 5")
}
