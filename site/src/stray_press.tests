// A press that was meant for the walk mustn't choose anything on the last screen.
import test_tabs { BrowserTab, becomes_true, css, wait }
import ./player { Hand, begin_day, follow, let_go, mute, open_by_touch, push, put_down, set_off }

with test_tabs

// Holds ↑ until the moment that the door opens.
fn charge(tab: BrowserTab) {
  tab.set_frame_rate(20)
  tab.key_down("up")
  expect becomes_true(40s, () => tab.count(css(".tally")) == 1)
  tab.key_up("up")
}

test "a stray tap as the door opens doesn't end a good day, even if the finger lifts later" {
  set_time_limit(120s)
  tab = open_by_touch(window: (390, 844))
  var expert = begin_day(tab, 8)
  expert.please()
  follow(tab, edit expert)

  wait(500ms)
  for button in ["Back upstairs", "Next caller"] {
    push(tab, :finger, button)
    expect tab.is_visible("The postie is pleased.")
  }

  expect tab.stored(:local, "busiest_day") == `{"best":{"day":8,"pleased":1}}`
  wait(300ms)
  push(tab, :finger, "Back upstairs", time: 700ms)
  expect tab.is_visible("The postie is pleased.")
  tab.tap("Next caller")
  expect tab.has_text(css(".wish"), "Caller 2 wants")
}

test "“Once more” does nothing half a second after the door opens, and works a second later" {
  set_time_limit(120s)
  tab = set_off()
  charge(tab)
  wait(500ms)
  push(tab, :mouse, "Once more")
  expect tab.is_visible("The postie beholds")
  wait(1s)
  tab.click("Once more")
  expect tab.is_visible("Doorway 1 of 5")
}

type Ending = ordinary | pleased | disappointed

// Returns at the moment that the door opens.
fn open_the_door(ending: Ending) -> BrowserTab {
  tab = open_by_touch()
  if ending == :ordinary {
    mute(tab)
    tab.click("The postie")
    charge(tab)
  } else {
    var expert = begin_day(tab, 8)
    if ending == :pleased { expert.please() } else { expert.answer_in(:hedge) }
    follow(tab, edit expert)
  }

  tab
}

test "on any last screen, a press counts just if it began after the first second" {
  set_time_limit(120s)
  (ending, holder) = each(
    (Ending.pleased, Hand.mouse),
    (Ending.pleased, Hand.space),
    (Ending.disappointed, Hand.finger),
    (Ending.ordinary, Hand.enter),
  )
  tab = open_the_door(ending)
  (screen, buttons) = (tab.screen(), tab.texts(css("button")))
  for time in [0ms, 900ms] {
    wait(time)
    for button in buttons {
      for hand in [Hand.mouse, :finger, :space, :enter] {
        push(tab, hand, button)
        expect tab.screen() == screen
      }
    }
  }

  // Nor does a press of something else, once they're ready, make the early one count.
  expect tab.count(css("button[aria-disabled=true]")) == buttons.size
  put_down(tab, holder, buttons[0])
  wait(150ms)
  expect tab.count(css("button[aria-disabled=true]")) == 0
  tab.press("shift")
  let_go(tab, holder, buttons[0])
  expect tab.screen() == screen
  if holder == :space { expect tab.count(css("button:active")) == 0 }

  push(tab, holder, buttons[0])
  expect tab.is_visible("The rehearsal room")
}

test "the last screen's buttons wait for a second each time that the door opens" {
  set_time_limit(120s)
  tab = set_off()
  for _ in 0..2 {
    charge(tab)
    tab.press_in("Once more", "enter")
    expect tab.is_visible("The postie beholds")
    wait(1s)
    tab.press_in("Once more", "enter")
    expect tab.is_visible("The rehearsal room")
  }
}
