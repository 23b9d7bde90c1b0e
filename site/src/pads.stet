// The controls on the screen, which also show a keyboard player which keys to press.
import icons { Icon }
import ./game
import ./input { Button }

table caption(button: Button) -> (Str, Str) {
  :stop       => ("Stop short", "W")
  :take_back  => ("Take back", "E")
  :lean_left  => ("Lean left", "A")
  :crouch     => ("Crouch", "S")
  :lean_right => ("Lean right", "D")
  :forward    => ("Walk", "↑")
  :left       => ("Steer left", "←")
  :back       => ("Back up", "↓")
  :right      => ("Steer right", "→")
}

view Symbol(button: Button) {
  <Icon
    name={match button {
      :stop => icons.chevrons_up
      :take_back => icons.rotate_ccw
      :lean_left => icons.corner_up_left
      :crouch => icons.chevrons_down
      :lean_right => icons.corner_up_right
      :forward => icons.arrow_up
      :left => icons.arrow_left
      :back => icons.arrow_down
      :right => icons.arrow_right
    }}
  />
}

pub view Pads() {
  <div class="pad shape" role="group" aria-label="The pyramid’s shape">
    for button in [Button.stop, :take_back, :lean_left, :crouch, :lean_right] {
      <PadButton button={button}/>
    }
  </div>
  <div class="pad feet" role="group" aria-label="The bottom row’s feet">
    for button in [Button.forward, :left, :back, :right] { <PadButton button={button}/> }
  </div>
}

// Having on.pointermove makes a button hear its pointer let go, even after sliding off it.
view PadButton(button: Button) {
  (label, key) = caption(button)

  <button
    class="plain"
    class.down={game.held.has(button)}
    tabindex="-1"
    aria-label={label}
    on.pointerdown={if event.button == 0 { game.press(button, :pointer(event.id)) }}
    on.pointermove={}
    on.pointerup={game.release(:pointer(event.id))}
    on.pointercancel={game.release(:pointer(event.id))}
    on.contextmenu={event.prevent_default()}
  >
    <b class="key">{key}</b>
    <span class="symbol"><Symbol button={button}/></span>
    <span>{label}</span>
  </button>
}
