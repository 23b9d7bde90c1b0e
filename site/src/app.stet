// Somebody Get the Door: walk a human pyramid through a house to answer the bell.
import icons { Icon }
import widgets/dialog
import ./finale { Finale }
import ./game
import ./input { button_for }
import ./pads { Pads }
import ./signs { Commentary, RoomSign, TroupeSign }
import ./sound
import ./stage { Performers, Stage }
import ./title { Title }
import ./words

// A browser acts on each repeat of these keys, which would undo a pause, or press whichever button
// has the focus next. Returns whether this was one.
fn swallow_repeat(event: KeyEvent) -> Bool {
  if not (event.repeat and event.key is "Escape" | "Enter") { return false }
  event.prevent_default()
  true
}

fn key_down(event: KeyEvent) {
  if swallow_repeat(event) or game.phase != :walking { return }

  // Those are the browser's shortcuts, and a Mac reports no key that's let go while ⌘ is down.
  if event.ctrl or event.meta or event.alt { return game.release_all() }
  if event.key == "Escape" {
    event.prevent_default()
    return game.pause()
  }

  button = button_for(event.key, event.code) else return
  event.prevent_default()
  if event.repeat {
    game.hold(button, :key(event.code))
  } else {
    game.press(button, :key(event.code))
  }
}

// Some browsers press the focused button when Space is let go.
fn key_up(event: KeyEvent) {
  if game.phase == :walking and event.code == "Space" { event.prevent_default() }
  game.release(:key(event.code))
}

view Page() {
  <main class="light" on.keydown={key_down(event)} on.keyup={key_up(event)}>
    match game.phase {
      :rehearsing => <Title/>
      :walking | :paused => <Walking/>
      :answered => <Finale walk={game.walk}/>
    }
  </main>
}

view Walking() {
  <div class="walking" class.busy={game.walk.caller is not none}>
    <Stage walk={game.walk} has_scales={true}><Performers walk={game.walk}/></Stage>
    <RoomSign walk={game.walk}/>
    <TroupeSign walk={game.walk}/>
    <div class="tools">
      <button
        class="icon"
        aria-label={if sound.is_muted { "Turn sound on" } else { "Turn sound off" }}
        on.click={sound.toggle()}
      >
        <Icon name={if sound.is_muted { icons.volume_x } else { icons.volume_2 }}/>
      </button>
      <button class="icon" aria-label="Pause" title="Pause (Esc)" on.click={game.pause()}>
        <Icon name={icons.pause}/>
      </button>
    </div>
    <Commentary
      news={words.news(game.walk)}
      warning={words.warning(game.walk)}
      remark={game.remark}
    />
    <Pads/>
  </div>
  if game.phase == :paused { <Interval/> }
}

view Interval() {
  <dialog.Dialog
    class="interval"
    aria-label="Paused"
    on.close={game.resume()}
    on.keydown={_ = swallow_repeat(event)}
  >
    <h2>"Hold it right there"</h2>
    <button class="primary" autofocus on.click={game.resume()}>"Carry on"</button>
    <button on.click={game.start_over()}>"Start over"</button>
    <button on.click={game.go_upstairs()}>"Back upstairs"</button>
  </dialog.Dialog>
}
