// How the page tests play the game. readings.tests reads the page back.
import test_tabs { BrowserTab, becomes_true, open_blank_tab, open_tab, wait }
import ./rules/caller { DayNumber }
import ./rules/day { first_walk, next_walk }
import ./rules/expert { Expert }
import ./rules/gait { Controls }
import ./rules/visitors { Visitor }
import ./rules/walk { Move, Walk }

// The simulated browser has no sound, so a test that's muted can stay out of Chromium, which is
// much slower.
pub fn mute(tab: BrowserTab) { tab.store(:local, "muted", "true") }

// Opens the page on a touch screen, which has to be there before the page loads.
pub fn open_by_touch(window: (Int, Int)? = none) -> BrowserTab {
  tab = open_blank_tab()
  tab.add_touch_screen()
  if window is some((width, height)) { tab.resize(width, height) }
  tab.visit("/")
  tab
}

// Opens the page, and sets off to answer a visitor.
pub fn set_off(visitor: Str = "The postie") -> BrowserTab {
  tab = open_tab("/")
  mute(tab)
  tab.click(visitor)
  tab
}

// Begins a busy day at 20 frames a second, and returns an expert who is at the same point.
pub fn begin_day(tab: BrowserTab, day: DayNumber) -> Expert {
  mute(tab)
  tab.set_frame_rate(20)
  tab.type("Day", "{day}")
  tab.click("Begin the day")
  Expert { walk: first_walk(day) }
}

// The same, for an ordinary walk.
pub fn begin_walk(tab: BrowserTab, visitor: Visitor) -> Expert {
  mute(tab)
  tab.set_frame_rate(20)
  tab.click(visitor.title)
  Expert { walk: Walk(visitor) }
}

// Clicks one of the last screen's buttons, once it's ready.
pub fn choose(tab: BrowserTab, button: Str) {
  wait(1s)
  tab.click(button)
}

pub fn go_on(tab: BrowserTab, edit expert: Expert) {
  choose(tab, "Next caller")
  expert.walk = next_walk(expert.walk) else panic("the expert's caller wasn't pleased")
}

// Each of a walk's buttons, its key, and the move that a tap of it makes.
table Control | label: Str    | key: Str | move: Move? {
  walk        | "Walk"        | "up"     | none
  back_up     | "Back up"     | "down"   | none
  steer_left  | "Steer left"  | "left"   | none
  steer_right | "Steer right" | "right"  | none
  crouch      | "Crouch"      | "s"      | :crouch
  stop        | "Stop short"  | "w"      | :stop
  lean_left   | "Lean left"   | "a"      | :lean(:left)
  lean_right  | "Lean right"  | "d"      | :lean(:right)
  take_back   | "Take back"   | "e"      | :take_back
}

pub fn key_for(move: Move) -> Str {
  Control.all.first_where(control => control.move == move)?.key else panic("no key makes that move")
}

// What presses a button. Space and Enter press it once it has the focus, and `own_key` is the key
// that one of a walk's buttons shows.
pub type Hand = mouse | finger | space | enter | own_key

fn Hand.key(self, button: Str) -> Str {
  if self != :own_key { return @name }
  Control.all.first_where(control => control.label == button)?.key else panic("{button} has no key")
}

pub fn put_down(tab: BrowserTab, hand: Hand, button: Str) {
  match hand {
    :mouse => {
      tab.point_at(button, 20.0, 20.0)
      tab.pointer_down()
    }
    :finger => tab.finger_down(button, 20.0, 20.0)
    :space | :enter | :own_key => {
      if hand != :own_key { tab.focus(button) }
      tab.key_down(hand.key(button))
    }
  }
}

// A key repeats once first, as one that has been held does.
pub fn let_go(tab: BrowserTab, hand: Hand, button: Str) {
  match hand {
    :mouse => tab.pointer_up()
    :finger => tab.finger_up()
    :space | :enter | :own_key => {
      tab.key_repeat(hand.key(button))
      tab.key_up(hand.key(button))
    }
  }
}

pub fn push(tab: BrowserTab, hand: Hand, button: Str, time: Duration? = none) {
  put_down(tab, hand, button)
  if time is some(held) { wait(held) }
  let_go(tab, hand, button)
}

fn arrows(controls: Controls) -> List<Text> {
  [["down", "", "up"][controls.stride + 1], ["left", "", "right"][controls.steer + 1]]
    .filter(key => key != "")
    .map(key => "{key}")
}

// Does on the keyboard what the expert has done since the last time.
pub fn follow(tab: BrowserTab, edit expert: Expert) {
  var down = List<Text>(), frames = 0
  inputs = replace(edit expert.inputs, [])
  for i, input in inputs {
    match input {
      :tap(move) => tab.press(key_for(move))
      :frame(controls) => {
        keys = arrows(controls)
        for key in down.filter(key => not keys.has(key)) { tab.key_up(key) }
        for key in keys.filter(key => not down.has(key)) { tab.key_down(key) }
        down = keys

        // One long wait is quicker than many short ones.
        frames += 1
        if inputs.get(i + 1) != input { wait(50ms * replace(edit frames, 0)) }
      }
    }
  }

  for key in down { tab.key_up(key) }
}

pub fn hold(tab: BrowserTab, key: Str, time: Duration) {
  tab.key_down(key)
  wait(time)
  tab.key_up(key)
}

pub fn tap_keys(tab: BrowserTab, keys: Str) {
  for key in keys.words() { tab.press(key) }
}

// Plays at 20 frames a second, and calls `look` after each frame. In the script, "a" is a tap and
// two frames, "up*8" holds a key for eight frames, and "*8" waits for as many.
pub fn play(tab: BrowserTab, script: Str, look: fn()) {
  tab.set_frame_rate(20)
  for word in script.words() {
    (key, frames) = word.cut('*')
    is_held = frames is not none and key != ""
    if is_held { tab.key_down(key) } else if key != "" { tab.press(key) }
    for _ in 0..((frames else "2").to_int() else panic("{word} has no count")) {
      wait(50ms)
      look()
    }

    if is_held { tab.key_up(key) }
  }
}

// From four tidy rows, these keys overload Pip, who gives way four seconds later.
pub const overload_pip = "s a a a a"

// The most commentary at once that a search of 14,000 walks found. It ends with news of eight
// acrobats in four falls, while the other two tremble.
pub const pile_up = "up*16 *6 left*6 up*8 a a up*8 left*6 up*8 *6 a up*8 a w a left*12 a *20 "
  + "up*8 a right*6 *60 d a right*6 up*3"

// Walks until the sign says that the troupe is in this room.
pub fn walk_to(tab: BrowserTab, room: Str) {
  tab.key_down("up")
  expect becomes_true(6s, () => tab.is_visible(room))
  tab.key_up("up")
}

pub fn stop_short(tab: BrowserTab) {
  hold(tab, "up", 400ms)
  tab.press("w")
  wait(300ms)
}

// Follows the hints on the way to the postie, as far as the stairs.
pub fn reach_the_stairs(tab: BrowserTab) {
  hold(tab, "right", 500ms)
  walk_to(tab, "The attic")
  tab.press("s")
  hold(tab, "left", 800ms)
  walk_to(tab, "The linen room")
  for _ in 0..2 { stop_short(tab) }
  hold(tab, "left", 250ms)
  walk_to(tab, "The landing")
  tap_keys(tab, "s d d")
  hold(tab, "right", 750ms)
  walk_to(tab, "The stairs")
}

pub fn reach_the_hall(tab: BrowserTab) {
  reach_the_stairs(tab)
  tab.press("s")
  stop_short(tab)
  tap_keys(tab, "a a a")
  hold(tab, "left", 200ms)
  walk_to(tab, "The front hall")
}
