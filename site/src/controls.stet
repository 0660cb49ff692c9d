// What the page does with a key. grips.stet decides which keys hold the bellows.
import ./grips
import ./session

pub fn key_down(event: KeyEvent) {
  if grips.takes_grip(event) and should_spare_buttons(event) { event.prevent_default() }
  grips.hold_key(event)
  grips.let_go_on_command(event)
  if is_pause_key(event) { session.toggle_pause() }
}

pub fn key_up(event: KeyEvent) {
  if grips.is_bellows_key(event) and session.is_playing { event.prevent_default() }
  grips.let_go_of_key(event)
}

// A key that's working the bellows mustn't press the button that has the focus, and if it's still
// held when the tune stops, it mustn't press whichever comes up next.
fn should_spare_buttons(event: KeyEvent) -> Bool {
  session.is_playing or session.place is :ending(_) or event.repeat
}

fn is_pause_key(event: KeyEvent) -> Bool {
  event.key == "Escape" and not event.repeat and not grips.is_shortcut(event)
}
