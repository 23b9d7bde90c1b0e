// The last screen's buttons appear under thumbs that are still walking. So they wait for a second,
// and a press that begins by then does nothing, even if it's let go later.
import ./input { Finger }

pub helper press_guard() {
  pub var is_ready = false

  // The keys and pointers that went down once the buttons were ready.
  var timely = Set<Finger>()
  var was_pointer_early = false

  task get_ready {
    await sleep(1s)
    @is_ready = true
  }

  pub fn put_down(take finger: Finger) {
    if @is_ready { @timely.add(finger) }
  }

  // An early Space or Enter is kept from clicking, as it goes down, repeats and is let go. The
  // repeats of a timely Enter are left to `swallow_repeat` in app.stet, as on every screen.
  pub fn stop_if_early(event: KeyEvent) {
    if event.key is " " | "Enter" and not @timely.has(:key(event.code)) { event.prevent_default() }
  }

  // A pointer can't be kept from clicking, so this notes whether the click that follows is early.
  pub fn lift(pointer: Finger) { @was_pointer_early = not @timely.has(pointer) }

  // A click from a key or a screen reader has no pointer, and a `click_count` of 0.
  pub fn allows(click: PointerEvent) -> Bool {
    @is_ready and (click.click_count == 0 or not @was_pointer_early)
  }
}

// Tells the guard of every press inside it. Its buttons then only have to ask `allows`.
pub view Guarded(guard: press_guard, children: view(), ...div) {
  <div
    ...
    on.pointerdown={guard.put_down(:pointer(event.id))}
    on.pointerup={guard.lift(:pointer(event.id))}
    on.keydown={
      if not event.repeat { guard.put_down(:key(event.code)) }
      guard.stop_if_early(event)
    }
    on.keyup={guard.stop_if_early(event)}
  >
    children()
  </div>
}
