import test_tabs { BrowserTab, css }

import ./driving { Earpiece, count_in, is_pushing, open_waltz, wait_steps }

with test_tabs, Speaker = Earpiece {}

fn is_playing(tab: BrowserTab) -> Bool { tab.count(css(".is-playing")) == 1 }

test "a key that's held right through a pause is still pushing after it" {
  tab = open_waltz()
  count_in(tab)
  tab.key_down("space")
  wait_steps(1)
  tab.press("escape")
  tab.press("escape")
  expect is_playing(tab) and is_pushing(tab)
}

type Control = space | down | mouse

fn Control.press(self, tab: BrowserTab) {
  if self == :mouse {
    tab.hover(css(".score"))
    tab.pointer_down()
  } else {
    tab.key_down(@name)
  }
}

fn Control.release(self, tab: BrowserTab) {
  if self == :mouse { tab.pointer_up() } else { tab.key_up(@name) }
}

// While they read the rules, the player lets go of everything.
type Move = work(Control) | escape | start | start_over | read_rules

test "the bellows push just while something is held, whenever it was pressed" (moves: [Move; 12]) {
  set_time_limit(3m)
  tab = open_waltz()
  var held = List<Control>()
  for move in moves {
    match move {
      :work(control) if held.has(control) => {
        control.release(tab)
        held.retain(other => other != control)
      }
      :work(control) => {
        control.press(tab)
        held.push(control)
      }
      :escape => tab.press("escape")
      :start => if not is_playing(tab) { tab.press_in(css(".notice .primary"), "enter") }
      :start_over => if tab.is_visible("Start over") { tab.press_in("Start over", "enter") }
      :read_rules => {
        tab.press_in("How to play", "enter")
        for control in held { control.release(tab) }
        held.clear()
        tab.press("escape")
      }
    }

    if is_playing(tab) { expect is_pushing(tab) == not held.is_empty() }
  }
}
