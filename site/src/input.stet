// What the player can press, and what they're holding down.
import ./rules/gait { Controls }
import ./rules/places { Side }
import ./rules/walk { Move }

pub type Button = forward | back | left | right | stop | take_back | crouch | lean_left | lean_right

// `key` is what a key types, and `code` is where it is. The letter on a button comes first. The
// positions keep the left hand's five together, and serve a keyboard that has no such letters.
pub table button_for(key: Str, code: Str) -> Button? {
  "w" or "W" | _                 => :stop
  "s" or "S" | _                 => :crouch
  "a" or "A" | _                 => :lean_left
  "d" or "D" | _                 => :lean_right
  "e" or "E" | _                 => :take_back
  _          | "KeyW" or "Space" => :stop
  _          | "KeyS"            => :crouch
  _          | "KeyA"            => :lean_left
  _          | "KeyD"            => :lean_right
  _          | "KeyE"            => :take_back
  _          | "ArrowUp"         => :forward
  _          | "ArrowDown"       => :back
  _          | "ArrowLeft"       => :left
  _          | "ArrowRight"      => :right
  _          | _                 => none
}

// What a button does at the moment that it's pressed.
pub table move_for(button: Button) -> Move? {
  :stop       => :stop
  :take_back  => :take_back
  :crouch     => :crouch
  :lean_left  => :lean(:left)
  :lean_right => :lean(:right)
  else        => none
}

// A key and a finger can hold the same button, which stays down until both let go. A key is known
// by its position, since what it types can change while it's down.
pub type Finger = key(Text) | pointer(Int)
pub data Held { buttons: Map<Finger, Button> = Map() }

pub fn Held.has(self, button: Button) -> Bool { @buttons.any((_, held) => held == button) }

pub fn Held.controls(self) -> Controls {
  lean = @axis(:lean_left, :lean_right)
  Controls {
    stride: @axis(:back, :forward),
    steer: @axis(:left, :right),
    lean: Side.all.first_where(side => side.sign == lean),
  }
}

fn Held.axis(self, less: Button, more: Button) -> Int {
  (if @has(more) { 1 } else { 0 }) - (if @has(less) { 1 } else { 0 })
}

test "opposite buttons cancel out, and a button stays down until every finger lets go" {
  var held = Held {}
  for i, button in [Button.back, :left, :lean_left] { held.buttons[:pointer(i)] = button }
  expect held.controls() == Controls { stride: -1, steer: -1, lean: :left }
  for button in Button.all { held.buttons[:key(button.name)] = button }
  expect held.controls() == Controls {}
  held.buttons.retain((finger, _) => finger is :key(_))
  expect held.controls() == Controls {}
  held.buttons.retain((_, button) => button is not (:back | :left | :lean_left))
  expect held.controls() == Controls { stride: 1, steer: 1, lean: :right }
}
