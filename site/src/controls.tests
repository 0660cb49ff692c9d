// The keys, the mouse and touch on a page with its real sound, so these all run in Chromium.
import test_tabs { BoundingBox, BrowserTab, css, wait }

import ./page_helpers { count_in, is_pushing, numbers, open_waltz, play, wait_steps }

with test_tabs

test "holding a key pushes, and letting go pulls" {
  key = each("space", "down")
  tab = open_waltz()
  count_in(tab)
  expect not is_pushing(tab)
  tab.key_down(key)
  tab.key_repeat(key)
  expect is_pushing(tab)
  tab.key_up(key)
  expect not is_pushing(tab)
}

test "the bellows open only when the pointer and the key have both let go" {
  tab = open_waltz()
  count_in(tab)
  tab.point_at(css(".score"), 300.0, 100.0)
  tab.pointer_down()
  expect is_pushing(tab)
  tab.key_down("space")
  tab.pointer_up()
  expect is_pushing(tab)
  tab.key_up("space")
  expect not is_pushing(tab)
}

test "two fingers hold until both are lifted, or the browser takes them" {
  tab = open_waltz()
  count_in(tab)
  tab.finger_down(css(".score"), 100.0, 100.0)
  tab.finger_down(css(".score"), 200.0, 100.0, finger: 2)
  tab.finger_up()
  expect is_pushing(tab)
  tab.cancel_touch()
  expect not is_pushing(tab)
}

test "a finger on the gauges pushes" {
  tab = open_waltz()
  count_in(tab)
  tab.finger_down(css(".gauges dl"), 50.0, 10.0)
  expect is_pushing(tab)
}

test "during a dance, everything below the masthead pushes, except its buttons" {
  set_time_limit(3m)
  (width, height) = each((360, 800), (844, 390), (1366, 768))
  tab = open_waltz()
  tab.resize(width, height)
  tab.click("Play")
  panel = tab.bounding_box(css(".dance"))
  buttons = tab.bounding_boxes(css(".dance button"))
  for y in 5..panel.height.to_int_clamped(0, height) by 50 {
    for x in [5, width * 3 / 4, width - 5] {
      spot = BoundingBox { x: panel.x + F64(x), y: panel.y + F64(y), width: 1.0, height: 1.0 }
      if buttons.any(button => button.overlaps(spot)) { continue }

      // The browser would move a finger onto a button that's merely near it.
      tab.point_at(css(".dance"), F64(x), F64(y))
      tab.pointer_down()
      expect is_pushing(tab)
      tab.pointer_up()
    }
  }

  tab.hover("Pause")
  tab.pointer_down()
  expect not is_pushing(tab)
  tab.pointer_up()
  expect tab.is_visible("Carry on")
}

test "Space starts the dance, and then doesn't press a button that has the focus" {
  tab = open_waltz()
  tab.press("space")
  tab.focus("Pause")
  tab.press("space")
  expect tab.is_visible("Pause")
}

test "a pause stops the tune, which goes on from the same place after a count-in" {
  tab = open_waltz()
  count_in(tab)
  play(tab, "vv^^")
  tab.press("escape")
  wait(5s)
  expect numbers(tab, ".bead", "transform") == [128, 188]
  count_in(tab, "Carry on")
  play(tab, "^")
  expect numbers(tab, ".bead", "transform") == [160, 176]
}

test "Escape pauses while the mouse rests on Mute" {
  tab = open_waltz()
  count_in(tab)
  tab.hover("Mute")
  wait(1s)
  tab.press("escape")
  expect tab.is_visible("Carry on")
}

// It first waits for anything that might pop up, and afterward it carries on.
fn expect_escape_pauses(tab: BrowserTab) {
  wait(1s)
  tab.press("escape")
  expect tab.is_visible("Carry on")
  tab.press_in("Carry on", "enter")
}

test "one Escape pauses, whichever button the mouse is on" {
  set_time_limit(3m)
  tab = open_waltz()
  tab.click(each("Play", "Watch the old hand"))
  for box in tab.bounding_boxes(css("button")) {
    tab.point_at(css(".game"), box.x + box.width / 2.0, box.y + box.height / 2.0)
    expect_escape_pauses(tab)
  }
}

test "one Escape pauses, whichever button has the focus" {
  set_time_limit(3m)
  tab = open_waltz()
  tab.click("Play")
  for tabs_past in 0..tab.count(css("button:not([tabindex='-1'])")) + 1 {
    tab.focus(css("[role=tab][aria-selected=true]"))
    for _ in 0..tabs_past { tab.press("tab") }
    expect_escape_pauses(tab)
  }
}

test "the tooltips come back once the music stops" {
  tab = open_waltz()
  count_in(tab)
  tab.press("escape")
  tab.hover("Mute")
  wait(1s)
  expect tab.texts(css("[role=tooltip]")) == ["Mute"]
}

test "a second click on Pause can't throw the dance away" {
  tab = open_waltz()
  expect tab.is_visible("New tune")
  count_in(tab)
  tab.click("Pause")
  expect tab.is_disabled("Pause") and not tab.is_visible("New tune")
}

test "leaving the tab pauses the tune, and lets go of a held key" {
  tab = open_waltz()
  count_in(tab)
  tab.key_down("space")
  wait_steps(1)
  tab.hide()
  wait(5s)
  tab.show()
  expect tab.is_visible("Carry on") and not is_pushing(tab)
}

test "reloading in the middle of a dance, with the real sound on, starts afresh" {
  tab = open_waltz()
  count_in(tab)
  play(tab, "vv^^")
  tab.reload()
  expect tab.is_visible("Play")
}

// This needs the real sound, since it reloads, and a page that's unloading can't reach a fake.
test "pressing things at random breaks nothing" {
  set_time_limit(3m)
  open_waltz().run_random_steps(60)
}
