// When a grip is taken, and how long it lasts. test/input.mjs has the cases that need open lists.
import test_tabs { BrowserTab, css, wait }

import ./page_helpers {
  Earpiece, count_in, is_playing, is_pushing, numbers, open_waltz, wait_steps,
}
import ./speaker { Speaker }

with test_tabs, Speaker = Earpiece {}

test "a key that's held right through a pause is still pushing after it" {
  tab = open_waltz()
  count_in(tab)
  tab.key_down("space")
  wait_steps(1)
  tab.press("escape")
  tab.press("escape")
  expect is_playing(tab) and is_pushing(tab)
}

test "the mouse may be held through one pause, and let go while the rules are open" {
  tab = open_waltz()
  count_in(tab)
  tab.hover(css(".score"))
  tab.pointer_down()
  tab.press("escape")
  tab.press("escape")
  expect is_playing(tab) and is_pushing(tab)

  tab.press_in("How to play", "enter")
  tab.pointer_up()
  tab.press("escape")
  tab.press("escape")
  expect is_playing(tab) and not is_pushing(tab)
}

test "a key may be pressed, held or let go while the rules are open" {
  tab = open_waltz()
  count_in(tab)
  tab.click("How to play")
  tab.key_down("down")
  tab.press("escape")
  tab.press("escape")
  expect is_playing(tab) and is_pushing(tab)

  tab.click("How to play")
  tab.press("escape")
  tab.press("escape")
  expect is_playing(tab) and is_pushing(tab)

  tab.click("How to play")
  tab.key_up("down")
  tab.press("escape")
  tab.press("escape")
  expect is_playing(tab) and not is_pushing(tab)
}

test "the browser's menu can't leave the mouse holding the bellows" {
  tab = open_waltz()
  Control.mouse.press(tab)
  tab.fire_event(css(".score"), "contextmenu")
  tab.press_in("Play", "enter")
  expect is_playing(tab) and not is_pushing(tab)
}

fn start_a_lap() -> BrowserTab {
  tab = open_waltz()
  tab.click("Practise")
  tab.click("Start practising")
  tab
}

test "a key doesn't push with Ctrl or Alt, and does with Shift" {
  (modifier, key, pushes) =
    each(("ctrl", "space", false), ("alt", "down", false), ("shift", "space", true))
  tab = start_a_lap()
  tab.key_down(modifier)
  tab.key_down(key)
  expect is_playing(tab) and is_pushing(tab) == pushes
}

test "a key that's let go while Ctrl is down pulls" {
  tab = start_a_lap()
  tab.key_down("space")
  tab.key_down("ctrl")
  expect is_pushing(tab)
  tab.key_up("space")
  expect not is_pushing(tab)
}

test "the bellows open only when both keys have let go" {
  tab = start_a_lap()
  tab.key_down("space")
  tab.key_down("down")
  tab.key_up("space")
  expect is_pushing(tab)
  tab.key_up("down")
  expect not is_pushing(tab)
}

type Control = space | down | mouse

fn Control.press(self, tab: BrowserTab) {
  if self == :mouse {
    tab.hover(css(".score"))
    tab.pointer_down()
  } else {
    tab.key_down(@name)
  }
}

fn Control.release(self, tab: BrowserTab) {
  if self == :mouse { tab.pointer_up() } else { tab.key_up(@name) }
}

// These turns come half a step and a step into the tune, between frames. A step is 32 wide.
test "a press and a release each turn the bellows when they're made, and not at a frame" {
  control = each(Control.all)
  tab = open_waltz()
  count_in(tab)
  wait(135ms)
  control.press(tab)
  wait(135ms)
  control.release(tab)
  wait(300ms)
  expect numbers(tab, ".leg:nth-last-of-type(2)", "d") == [16, 182, 32, 188]
}

type Move = work(Control) | escape | start | start_over | read_rules

test "the bellows push just while something is held, whenever it was pressed" (moves: [Move; 12]) {
  set_time_limit(3m)
  tab = open_waltz()
  var held = List<Control>()
  for move in moves {
    is_reading = tab.is_visible("Keep the tune")
    match move {
      :work(control) if held.has(control) => {
        control.release(tab)
        held.retain(other => other != control)
      }
      // The rules cover everything that can be clicked.
      :work(:mouse) | :start | :start_over | :read_rules if is_reading => {}
      :work(control) => {
        control.press(tab)
        held.push(control)
      }
      :escape => tab.press("escape")
      :start => if not is_playing(tab) { tab.press_in(css(".notice .primary"), "enter") }
      :start_over => if tab.is_visible("Start over") { tab.press_in("Start over", "enter") }
      :read_rules => tab.press_in("How to play", "enter")
    }

    if is_playing(tab) { expect is_pushing(tab) == not held.is_empty() }
  }
}
