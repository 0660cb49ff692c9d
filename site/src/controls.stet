// Turns keys and pointers into grips on the bellows.
import ./session

fn is_bellows_key(event: KeyEvent) -> Bool { event.key == " " or event.key == "ArrowDown" }
fn is_shortcut(event: KeyEvent) -> Bool { event.ctrl or event.meta or event.alt }

pub fn hold_key(event: KeyEvent) {
  if is_bellows_key(event) and not is_shortcut(event) {
    session.hold(:key(event.key), event.time_stamp)
  }
}

pub fn key_down(event: KeyEvent) {
  if is_shortcut(event) { return }
  if is_bellows_key(event) {
    // A list of bars needs these keys itself, and once it's open their release isn't reported.
    if event.in_text_field { return }

    // A key that's still held when the tune stops mustn't press whichever button comes up next.
    if session.phase is :playing | :ending or event.repeat { event.prevent_default() }
    hold_key(event)
  } else if event.key == "Escape" and not event.repeat {
    if session.phase == :paused { session.resume() } else { session.pause() }
  }
}

pub fn key_up(event: KeyEvent) {
  if not is_bellows_key(event) { return }
  if session.phase == :playing { event.prevent_default() }
  session.let_go(:key(event.key), event.time_stamp)
}

pub fn pointer_down(event: PointerEvent) {
  if event.button == 0 { session.hold(:pointer(event.id), event.time_stamp) }
}

pub fn pointer_up(event: PointerEvent) { session.let_go(:pointer(event.id), event.time_stamp) }

// The pointer works the bellows anywhere on this.
pub view Surface(children: view(), ...div) {
  <div
    ...
    on.pointerdown={pointer_down(event)}
    on.pointermove={}
    on.pointerup={pointer_up(event)}
    on.pointercancel={pointer_up(event)}
    on.contextmenu={
      if session.phase == :playing { event.prevent_default() } else { session.step_away() }
    }
  >
    children()
  </div>
}
