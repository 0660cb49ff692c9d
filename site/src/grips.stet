// What holds the bellows in, and what lets go of them.
//
// Space, the down arrow, the mouse's main button and each finger take a grip, and the bellows push
// while there's any. A grip lasts until its own release, even through a pause or a start. But where
// the page can't hear releases, it lets go of every grip, or the bellows would push on with nothing
// held. The last part of this file has those cases.
import browser

import ./session

type Grip = key(Text) | pointer(Int)

var grips: List<Grip> = []

// Each change comes with its time, so that a turn lands when it was made and not at a frame.
fn change_to(next: List<Grip>, time: F64) {
  @grips = next
  session.steer(if next.is_empty() { :pull } else { :push }, time)
}

fn hold(grip: Grip, time: F64) {
  // A held key's repeats aren't turns, and would hurry the tune through a freeze.
  if not @grips.has(grip) { change_to(@grips + [grip], time) }
}

fn let_go(grip: Grip, time: F64) { change_to(@grips.filter(other => other != grip), time) }

fn let_go_of_all(time: F64) { change_to([], time) }

// Keys

pub fn is_bellows_key(event: KeyEvent) -> Bool { event.key == " " or event.key == "ArrowDown" }
pub fn is_shortcut(event: KeyEvent) -> Bool { event.ctrl or event.meta or event.alt }

// A shortcut is the browser's, and a list that has the focus needs these keys itself.
pub fn takes_grip(event: KeyEvent) -> Bool {
  is_bellows_key(event) and not is_shortcut(event) and not event.in_text_field
}

pub fn hold_key(event: KeyEvent) {
  if takes_grip(event) { hold(:key(event.key), event.time_stamp) }
}

// A release counts wherever the focus is, and whatever else is down.
pub fn let_go_of_key(event: KeyEvent) {
  if is_bellows_key(event) { let_go(:key(event.key), event.time_stamp) }
}

// Pointers

type Change = hold | let_go | neither

// A pointer goes down with its first button and up with its last. Any button that's pressed or let
// go in between is reported as a move.
table change_for(kind: Str, is_about_main_button: Bool, is_main_button_down: Bool) -> Change {
  "pointerdown"                  | true | _     => :hold
  "pointermove"                  | true | true  => :hold
  "pointermove"                  | true | false => :let_go
  "pointerup" or "pointercancel" | _    | _     => :let_go
  _                              | _    | _     => :neither
}

// A grip can be taken only on a surface, but it can be let go anywhere.
fn follow_pointer(event: browser.PointerEvent, time: F64, is_on_surface: Bool) {
  grip = Grip.pointer(event.pointer_id)
  match change_for(event.type, event.button == 0, (event.buttons & 1) == 1) {
    :hold => if is_on_surface { hold(grip, time) }
    :let_go => let_go(grip, time)
    :neither => {}
  }
}

// The pointer works the bellows anywhere on this. While the tune plays, no menu opens here.
pub view Surface(children: view(), ...div) {
  fn follow(event: PointerEvent) {
    raw = browser.event_of(event.handle)?.as<browser.PointerEvent>() else return
    follow_pointer(raw, event.time_stamp, is_on_surface: true)
  }

  <div
    ...
    on.pointerdown={follow(event)}
    on.pointermove={follow(event)}
    on.pointerup={follow(event)}
    on.pointercancel={follow(event)}
    on.contextmenu={if session.is_playing { event.prevent_default() }}
  >
    children()
  </div>
}

// Releases that could go unheard

// The page calls this once, as it opens.
pub fn listen_to_window() {
  // A surface loses track of a mouse that has had two buttons down, but the window still hears it.
  window.on_pointermove(event => follow_pointer(event, now(), is_on_surface: false))
  window.on_pointerup(event => follow_pointer(event, now(), is_on_surface: false))

  // The browser's menu takes the input while it's open.
  window.on_contextmenu(event => if not event.default_prevented { let_go_of_all(now()) })

  // So does another window or tab.
  window.on_blur(_ => step_away())
  document.on_visibilitychange(_ => step_away())
}

// The window's events are timed as they're heard. Unlike a view's, their stamps needn't be on the
// frames' clock, and in a page test they aren't.
fn now() -> F64 { window.performance.now() }

fn step_away() {
  session.pause()
  let_go_of_all(now())
}

// An open list takes the input too. The page isn't told that it's open, so this goes by the press.
pub fn press_list(event: PointerEvent) { let_go_of_all(event.time_stamp) }

pub fn key_in_list(event: KeyEvent) {
  if opens_list(event) { let_go_of_all(event.time_stamp) }
}

fn opens_list(event: KeyEvent) -> Bool {
  match event.key {
    " " | "Enter" | "F4" => true
    "ArrowDown" | "ArrowUp" => event.alt or is_on_mac()
    else => false
  }
}

// A Mac doesn't report a key that's let go while Command is down.
pub fn let_go_on_command(event: KeyEvent) {
  if event.key == "Meta" and is_on_mac() { let_go_of_all(event.time_stamp) }
}

fn is_on_mac() -> Bool { navigator.platform.starts_with("Mac") }
