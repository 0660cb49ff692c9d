// Turns keys and pointers into grips on the bellows.
import browser

import ./session

fn is_bellows_key(event: KeyEvent) -> Bool { event.key == " " or event.key == "ArrowDown" }
fn is_shortcut(event: KeyEvent) -> Bool { event.ctrl or event.meta or event.alt }
fn is_on_mac() -> Bool { navigator.platform.starts_with("Mac") }

pub fn hold_key(event: KeyEvent) {
  if is_bellows_key(event) and not is_shortcut(event) {
    session.hold(:key(event.key), event.time_stamp)
  }
}

pub fn key_down(event: KeyEvent) {
  // A Mac doesn't report a key that's let go while Command is down.
  if event.key == "Meta" and is_on_mac() { session.let_go_of_all(event.time_stamp) }
  if is_shortcut(event) { return }
  if is_bellows_key(event) {
    // A list of bars needs these keys itself, and once it's open their release isn't reported.
    if event.in_text_field { return }

    // A key that's still held when the tune stops mustn't press whichever button comes up next.
    if session.is_playing or session.place is :ending(_) or event.repeat { event.prevent_default() }
    hold_key(event)
  } else if event.key == "Escape" and not event.repeat {
    if session.place.pace() == :paused { session.resume() } else { session.pause() }
  }
}

pub fn key_up(event: KeyEvent) {
  if not is_bellows_key(event) { return }
  if session.is_playing { event.prevent_default() }
  session.let_go(:key(event.key), event.time_stamp)
}

fn opens_list(event: KeyEvent) -> Bool {
  match event.key {
    " " | "Enter" | "F4" => true
    "ArrowDown" | "ArrowUp" => event.alt or is_on_mac()
    else => false
  }
}

// A list takes the input while it's open, and the page isn't told when that is.
pub fn press_list(event: PointerEvent) { session.let_go_of_all(event.time_stamp) }

pub fn key_in_list(event: KeyEvent) {
  if opens_list(event) { session.let_go_of_all(event.time_stamp) }
}

// A pointer goes down with its first button and up with its last. Any button that's pressed or let
// go in between is reported as a move.
fn is_main_button_down(event: browser.PointerEvent) -> Bool { (event.buttons & 1) == 1 }

fn pointer_down(event: PointerEvent) {
  if event.button == 0 { session.hold(:pointer(event.id), event.time_stamp) }
}

fn pointer_move(event: PointerEvent) {
  if event.button != 0 { return }
  raw = browser.event_of(event.handle)?.as<browser.PointerEvent>() else return
  if is_main_button_down(raw) { pointer_down(event) } else { pointer_up(event) }
}

fn pointer_up(event: PointerEvent) { session.let_go(:pointer(event.id), event.time_stamp) }

// A surface may lose track of a mouse that has had two buttons down, and a menu can open anywhere.
pub fn watch_for_lost_grips() {
  window.on_pointermove(event => let_go_if_released(event))
  window.on_pointerup(event => let_go_if_released(event))
  window.on_contextmenu(event => {
    if not event.default_prevented { session.let_go_of_all(window.performance.now()) }
  })
}

fn let_go_if_released(event: browser.PointerEvent) {
  if event.button == 0 and not is_main_button_down(event) {
    session.let_go(:pointer(event.pointer_id), window.performance.now())
  }
}

// The pointer works the bellows anywhere on this.
pub view Surface(children: view(), ...div) {
  <div
    ...
    on.pointerdown={pointer_down(event)}
    on.pointermove={pointer_move(event)}
    on.pointerup={pointer_up(event)}
    on.pointercancel={pointer_up(event)}
    on.contextmenu={if session.is_playing { event.prevent_default() }}
  >
    children()
  </div>
}
