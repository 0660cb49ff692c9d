// A browser gives a tap to whatever is under the finger when it lifts. So a thumb that was working
// the bellows would press any button that has come up under it since.
import browser

// The pointers that have come down since a card last came up.
var fresh = Set<Int>()

// Whether the latest finger to lift came down before that.
var is_tap_stale = false

pub fn note_new_card() { @fresh = Set() }

pub fn ignore_stale_taps() {
  window.on_pointerdown(event => note_down(event), capture: true)
  window.on_pointerup(event => note_up(event), capture: true)

  // A tap is sent as a press, which moves the focus and opens a list, and then as a click.
  window.on_mousedown(event => stop_if_stale(event), capture: true)
  window.on_click(event => stop_if_stale(event), capture: true)
}

fn note_down(event: browser.PointerEvent) {
  _ = @fresh.add(event.pointer_id)
  @is_tap_stale = false
}

fn note_up(event: browser.PointerEvent) {
  @is_tap_stale = event.pointer_type != "mouse" and not @fresh.has(event.pointer_id)
}

fn stop_if_stale(event: MouseEvent) {
  // A click that comes from the keyboard has a count of 0.
  if @is_tap_stale and event.detail > 0 {
    event.prevent_default()
    event.stop_propagation()
  }
}
