// Every key and every button on the screen, followed through to what the page draws.
import test_tabs { css, wait }
import ./player { Hand, overload_pip, push, set_off, tap_keys }
import ./readings { carried, marked, nearness, spot, spots }

with test_tabs

const hands: List<Hand> = [:own_key, :mouse]

// It's drawn larger as they walk toward it.
const far_wall = ".room-studio > g:has(> .gloom)"

test "the feet go on, back, left and right" {
  set_time_limit(120s)
  (hand, tab) = (each(hands), set_off())
  tab.set_frame_rate(20)
  start = nearness(tab, far_wall)
  push(tab, hand, "Walk", time: 500ms)
  expect nearness(tab, far_wall) > start + 0.02
  push(tab, hand, "Back up", time: 1500ms)
  expect nearness(tab, far_wall) == start and carried(tab, "bruno") == 0.0
  push(tab, hand, "Steer left", time: 500ms)
  expect -65.0 < carried(tab, "bruno") < -50.0
  push(tab, hand, "Steer right", time: 1s)
  expect 50.0 < carried(tab, "bruno") < 65.0 and nearness(tab, far_wall) == start
}

test "a lean that's held keeps them climbing to that side, until it's let go" {
  set_time_limit(120s)
  (button, pip) = each(("Lean left", "-90, -140"), ("Lean right", "90, -140"))
  (hand, tab) = (each(hands), set_off())
  tab.set_frame_rate(20)
  push(tab, hand, button, time: 650ms)
  expect spot(tab, "pip") == pip
  shape = spots(tab)
  wait(1s)
  expect spots(tab) == shape
}

test "a crouch or a stop that's held is just one" {
  set_time_limit(120s)
  (hand, tab) = (each(hands), set_off())
  tab.set_frame_rate(20)
  push(tab, hand, "Crouch", time: 1s)
  expect tab.count(css(".scale")) == 5
  tab.key_down("up")
  wait(300ms)
  push(tab, hand, "Stop short", time: 1s)
  expect tab.count(css(".scale")) == 4
}

test "a take back that's held is just one" {
  set_time_limit(120s)
  (hand, tab) = (each(hands), set_off())
  tab.set_frame_rate(20)
  tap_keys(tab, "d d")
  push(tab, hand, "Take back", time: 1s)
  expect spot(tab, "pip") == "60, -210"
}

test "each button shows the key that presses it" {
  tab = set_off()
  for (key, shown) in [
    ("w", "W"), ("a", "A"), ("s", "S"), ("d", "D"), ("e", "E"), ("up", "↑"), ("down", "↓"),
    ("left", "←"), ("right", "→"),
  ] {
    tab.key_down(key)
    expect tab.texts(css(".down .key")) == [shown]
    tab.key_up(key)
  }
}

test "a key and the mouse on one button keep it down until both let go" {
  tab = set_off()
  tab.key_down("up")
  push(tab, :mouse, "Walk", time: 100ms)
  expect tab.count(css(".down")) == 1 and tab.name_of(css(".down")) == "Walk"
  tab.key_up("up")
  expect tab.count(css(".down")) == 0
}

test "the browser's own shortcuts are left alone, and let go of what's held" {
  tab = set_off()
  tab.key_down("up")
  tab.press(each("ctrl+s", "meta+s", "alt+s"))
  expect tab.count(css(".scale")) == 4 and tab.count(css(".down")) == 0
  tab.key_repeat("up")
  expect tab.count(css(".down")) == 1
}

test "a pause neither uses up a trembling acrobat's time nor gives them more" {
  tab = set_off()
  tap_keys(tab, overload_pip)
  wait(3s)
  tab.press("escape")
  wait(10s)
  tab.press("escape")
  wait(900ms)
  expect marked(tab, "trembling") == ["pip"] and marked(tab, "fallen").is_empty()
  wait(250ms)
  expect marked(tab, "fallen") == ["pip"]
}

test "Esc that's held a little too long leaves the game paused" {
  tab = set_off()
  tab.key_down("escape")
  tab.key_repeat("escape")
  tab.key_up("escape")
  expect tab.is_visible("Carry on")
}

test "Esc or Enter acts just once however long it's held, whatever it's pressed on" {
  key = each("escape", "enter")
  target = each("Turn sound on", "Pause", "Carry on", "Start over", "Back upstairs")
  tab = set_off()
  if not tab.is_visible(target) {
    tab.focus("Pause")
    tab.press("enter")
  }

  tab.focus(target)
  before = tab.screen()
  tab.key_down(key)
  after = tab.screen()
  expect after != before
  for _ in 0..3 {
    tab.key_repeat(key)
    expect tab.screen() == after
  }
}

test "a screen that stutters slows the game, and never cuts the trembling short" {
  tab = set_off()
  tab.set_frame_rate(10)
  tap_keys(tab, overload_pip)
  wait(7700ms)
  expect marked(tab, "trembling") == ["pip"] and marked(tab, "fallen").is_empty()
  wait(700ms)
  expect marked(tab, "fallen") == ["pip"]
}

test "starting over lets go of the keys, and keeps the same visitor" {
  tab = set_off(visitor: "Mrs. Pruitt")
  tap_keys(tab, overload_pip)
  tab.key_down("up")
  wait(1s)
  tab.click("Pause")
  tab.click("Start over")
  wait(4s)
  expect tab.is_visible("Doorway 1 of 7") and tab.texts(css(".figures"))[0] == "10 aboard 690 kg"
  expect marked(tab, "trembling").is_empty() and tab.count(css(".down")) == 0
}
