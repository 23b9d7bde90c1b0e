// Somebody Get the Door: walk a human pyramid through a house to answer the bell.
import ./game
import ./input { button_for }
import ./signs { Commentary, RoomSign, TroupeSign }
import ./stage { Stage }
import ./words

fn key_down(event: KeyEvent) {
  if event.ctrl or event.meta or event.alt { return }
  button = button_for(event.code) else return
  event.prevent_default()
  if not event.repeat { game.press(button, :key(event.code)) }
}

view Page() {
  <main
    class="light walking"
    on.keydown={key_down(event)}
    on.keyup={game.release(:key(event.code))}
  >
    <Stage walk={game.walk}/>
    <RoomSign walk={game.walk}/>
    <TroupeSign walk={game.walk}/>
    <Commentary warning={words.warning(game.walk)} remark={game.remark}/>
  </main>
}
