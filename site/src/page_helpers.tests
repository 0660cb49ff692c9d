// Helpers for the tests that open the page: ways to play it, and to read what it shows and sounds.
import test_tabs { BrowserTab, css, open_blank_tab, open_tab, wait }

import ./speaker { Effect, Hand, Speaker }

// A speaker that makes no sound. A test can read its calls, and needs no real browser.
pub data Earpiece {}

pub Earpiece is Speaker {
  fn wake(self) {}
  fn set_muted(self, _is_muted: Bool) {}
  fn press(self, _hand: Hand, _reeds: List<Int>, _time: F64) {}
  fn make(self, _effect: Effect, _time: F64) {}
  fn pour(self, _gush: F64) {}
}

// With so few frames, a whole dance is quick to test.
pub fn open(address: Str, frame_rate: Int = 10) -> BrowserTab {
  tab = open_tab(address)
  tab.set_frame_rate(frame_rate)
  tab
}

// This waltz has 96 notes, and a step of it lasts 270 ms. It begins:
//
//     note    B- G E C♯- G-- C♯ B- G- E- C♯ B A- D-
//     needs   .. ^ . ^^  ^^^ ^  .. ^^ .. ^  . .. vv
pub fn open_waltz() -> BrowserTab { open("/?dance=waltz&tune=2") }

pub fn open_phone(width: Int, height: Int, address: Str = "/") -> BrowserTab {
  tab = open_blank_tab()
  tab.add_touch_screen()
  tab.resize(width, height)
  tab.visit(address)
  tab.set_frame_rate(10)
  tab
}

// The old hand's route through that waltz, which lifts 394 pints.
pub const waltz_route =
  "vv^^^^^^^^vv^^vv^^vvvvvvvvvvvv^^^^^^^^^^vvvvvvvvvv^^^^^^^^^^^^vv^^vvvvvvvvvvvv^^^^^vvvvv"
    + "^^^^^^^^^^^^vvvvvvvvv^^^^^vvvv^^^^^^^^vvvvvvvvvv^^vvvv^^^^^^^^vvvvvv^^^^^vvvvvvv^^^^^^^^^^^^vvvvvvvvvvvv"

pub fn wait_steps(steps: Int) { wait(270ms * steps) }

// Presses a button that starts the count-in, and waits for the first note.
pub fn count_in(tab: BrowserTab, button: Str = "Play", step: Duration = 270ms, steps: Int = 6) {
  tab.click(button)
  catch_up(tab)
  wait(step * steps + 1ms)
}

// Plays a step for each arrow, where "v" is a push and "^" is a pull, and then lets go.
pub fn play(tab: BrowserTab, arrows: Str, step: Duration = 270ms) {
  var is_held = false
  for arrow in arrows.bytes {
    if arrow == 'v' and not is_held { tab.key_down("space") }
    if arrow == '^' and is_held { tab.key_up("space") }
    is_held = arrow == 'v'
    wait(step)
  }

  if is_held { tab.key_up("space") } else { catch_up(tab) }
}

// The arrows for strokes of these lengths, which turn after each.
pub fn by_turns(first: Str, lengths: [Int]) -> Text {
  var arrows = "", is_push = first == "v"
  for length in lengths {
    arrows.add((if is_push { "v" } else { "^" }).repeat(length))
    is_push = not is_push
  }

  arrows
}

// Any key event brings the game up to the present, without waiting for the next frame.
pub fn catch_up(tab: BrowserTab) { tab.press("space") }

pub fn is_playing(tab: BrowserTab) -> Bool { tab.count(css(".is-playing")) == 1 }

pub fn is_pushing(tab: BrowserTab) -> Bool { tab.count(css(".bead.push")) == 1 }

// The numbers in an attribute, such as a path or a transform, rounded.
pub fn numbers(tab: BrowserTab, selector: Str, attribute: Str) -> List<Int> {
  text = tab.attribute(css(selector), attribute) else panic("{selector} has no {attribute}")
  words = text.replace("(", " ").replace(")", " ").split(' ').list()
  words.filter_map(word => word.to_float()?.round().to_int())
}

// Opens the choice of bars, unless it's open, and fills it in.
pub fn choose_bars(tab: BrowserTab, first: Int, last: Int, speed: Str = "100%") {
  if tab.is_visible("Practise") { tab.click("Practise") }
  tab.type("First bar", "{first}")
  tab.type("Last bar", "{last}")
  tab.type("Speed", speed)
}

pub fn choice(tab: BrowserTab) -> Text {
  "{tab.value("First bar")} to {tab.value("Last bar")}, {tab.value("Speed")}"
}

// The flood, the dancers, the pints and the right notes.
pub fn gauges(tab: BrowserTab) -> List<Text> { tab.texts(css(".gauges dd")) }

pub fn last_lap(tab: BrowserTab) -> Text { tab.texts(css(".last-lap span")).join(" ") }

// How many of the five dances show this many stars.
pub fn dances_with_stars(tab: BrowserTab, stars: Int) -> Int {
  tab.count(css("[aria-label='{stars} of 3 stars']"))
}

pub fn has_no_stars(tab: BrowserTab) -> Bool { dances_with_stars(tab, 0) == 5 }

pub data Onset { reeds: List<Int>, time: F64 }

// The start of each melody note that has been sent to the speaker.
pub fn melody_onsets() -> List<Onset> {
  Speaker.press.calls
    .filter(call => call.args.hand == :right and not call.args.reeds.is_empty())
    .map(call => Onset { reeds: call.args.reeds, time: call.args.time })
}
