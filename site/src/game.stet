// The game's state, and the loop that moves it on.
import ./input { Button, Finger, Held, move_for }
import ./rules/strain { Step, longest_step_ms }
import ./rules/walk { Walk }

pub var walk = Walk(:postie)
pub var held = Held {}

pub fn press(button: Button, take finger: Finger) {
  @held.buttons[finger] = button
  if move_for(button) is some(move) { _ = @walk.perform(move) }
}

pub fn release(finger: Finger) { _ = @held.buttons.swap_remove(finger) }

task play {
  var last_frame = await next_frame_ms()
  loop {
    now = await next_frame_ms()
    step = Step.of(min(now - last_frame, longest_step_ms)) else continue
    last_frame = now
    _ = @walk.advance(@held.controls(), step)
  }
}

// Rounding each frame's time, and not each gap, keeps the game's clock from drifting.
fn next_frame_ms() -> Int { (await Window.next_frame()).round().to_int_clamped() }
