// The game's state, and the loop that moves it on.
import storage
import ./input { Button, Finger, Held, move_for }
import ./rules/caller { DayNumber, last_day, other_day }
import ./rules/day { first_walk, has_pleased, next_walk, pleased_so_far }
import ./rules/records { DayRecord, Records }
import ./rules/strain { Step, longest_step_ms }
import ./rules/visitors { Visitor }
import ./rules/walk { Event, Walk }
import ./sound
import ./words

const remark_ms = 2800

pub type Phase = rehearsing | walking | paused | answered

pub var phase = Phase.rehearsing
pub var walk = Walk(:postie)
pub var held = Held {}

live saved = storage.slot("records", Records {})
pub live records = @saved.value
pub var is_new_best = false

live saved_day = storage.slot("busiest_day", DayRecord {})
pub live busiest_day = @saved_day.value.best

// The last thing that was worth saying, and when it was said on the walk's clock.
var latest_remark: (Text, Int)? = none

pub live remark = if @latest_remark is some((text, at_ms))
    and @walk.elapsed_ms < at_ms + remark_ms {
  some(text)
} else {
  none
}

fn announce(event: Event) {
  sound.play(event)
  if event == :arrived { answer_the_door() }
  if words.remark(event, @walk) is some(text) { @latest_remark = (text, @walk.elapsed_ms) }
}

pub fn press(button: Button, take finger: Finger) {
  if @phase != :walking { return }
  hold(button, finger)
  if move_for(button) is some(move) and @walk.perform(move) is some(event) { announce(event) }
}

pub fn hold(button: Button, take finger: Finger) { @held.buttons[finger] = button }

pub fn release(finger: Finger) { _ = @held.buttons.swap_remove(finger) }

pub fn release_all() { @held = Held {} }

pub fn pause() {
  release_all()
  if @phase == :walking { @phase = :paused }
}

pub fn resume() { @phase = :walking }

fn set_off(take fresh: Walk) {
  @walk = fresh
  @latest_remark = (words.opening, 0)
  release_all()
  @phase = :walking
  sound.play(:rang)
}

pub fn start(visitor: Visitor) { set_off(Walk(visitor)) }

pub fn start_day(day: DayNumber) { set_off(first_walk(day)) }

pub fn start_another_day(day: DayNumber) {
  start_day(other_day(day, 1 + Random.below(last_day - 1)))
}

pub fn start_next_call() {
  if next_walk(@walk) is some(next) { set_off(next) }
}

pub fn start_over() {
  if @walk.caller is some(caller) { start_day(caller.day) } else { start(@walk.visitor) }
}

pub fn go_upstairs() {
  @walk = Walk(:postie)
  @phase = :rehearsing
}

fn answer_the_door() {
  @phase = :answered
  if @walk.caller is some(caller) { keep_day_record(caller.day) } else { keep_best_walk() }
}

fn keep_day_record(day: DayNumber) {
  @is_new_best = false
  pleased = pleased_so_far(@walk)
  if has_pleased(@walk) { @saved_day.change(it => it.enter(day, pleased)) }
}

fn keep_best_walk() {
  (score, visitor) = (@walk.score(), @walk.visitor)
  @is_new_best = @records.is_beaten_by(score, visitor)
  @saved.change(it => it.enter(score, visitor))
}

// A key that's let go in another window is never reported, and nobody should fall while the player
// is away.
task pause_when_away {
  loop {
    await Window.wait_for(["blur"])
    pause()
  }
}

task play {
  run while @phase == :walking

  var last_frame = await next_frame_ms()
  loop {
    now = await next_frame_ms()
    step = Step.of(min(now - last_frame, longest_step_ms)) else continue
    last_frame = now
    for event in @walk.advance(@held.controls(), step) { announce(event) }
  }
}

// Rounding each frame's time, and not each gap, keeps the game's clock from drifting.
fn next_frame_ms() -> Int { (await Window.next_frame()).round().to_int_clamped() }
