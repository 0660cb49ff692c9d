import test_tabs { BrowserTab, becomes_true, css, wait }

import ./page_helpers { Earpiece, choose_bars, gauges, is_playing, open_phone }
import ./speaker { Speaker }

with test_tabs, Speaker = Earpiece {}

test "lifting a thumb that was on the pad when the result came up leaves the result alone" {
  set_time_limit(3m)
  tab = open_phone(390, 664, address: "/?dance=waltz&tune=5")
  tab.tap("Play")
  pad = tab.bounding_box(css(".legend"))
  tab.finger_down(css(".legend"), pad.width * each(0.15, 0.5, 0.85), pad.height - 12.0)
  expect becomes_true(20s, () => tab.is_visible("The last dancer went home"))
  tab.finger_up()
  wait(1s)
  expect tab.is_visible("The last dancer went home") and tab.is_visible(css(".review"))
  expect gauges(tab)[2..] == ["8", "2 of 10"] and tab.is_visible("Practise")

  tab.tap("Play it again")
  expect is_playing(tab) and gauges(tab)[3] == "0 of 0"
}

// The ways for a card to come up without a touch.
type Arrival = losing | pausing | stopping | lap_ending | lesson_ending

fn Arrival.lead_up(self, width: Int, height: Int) -> BrowserTab {
  tab = open_phone(width, height, address: "/?dance=waltz&tune=5")
  tab.set_frame_rate(4)
  if self == :lap_ending { choose_bars(tab, 1, 1) }
  tab.tap(if self is :losing | :pausing { "Play" } else { "Watch the old hand" })
  if self == :lesson_ending { wait(52s) }
  tab
}

fn Arrival.bring_card(self, tab: BrowserTab) {
  expect not tab.is_visible(css(".notice"))
  match self {
    :pausing => tab.press("escape")
    :stopping => tab.press_in("Stop watching", "enter")
    :losing => wait(10s)
    :lap_ending | :lesson_ending => wait(4s)
  }

  expect tab.is_visible(css(".notice"))
}

test "a touch that began before a card came up presses nothing that has come under it" {
  set_time_limit(10m)
  (width, height) = each((390, 664), (844, 390))
  arrival = each(Arrival.all)
  rehearsal = arrival.lead_up(width, height)
  arrival.bring_card(rehearsal)
  controls = rehearsal.bounding_boxes(css(":is(.notice, .actions) :is(button, select):enabled"))
  rehearsal.close()

  for control in controls {
    tab = arrival.lead_up(width, height)
    top = tab.bounding_box(css(".game")).y
    tab.finger_down(
      css(".game"),
      control.x + control.width / 2.0,
      control.y + control.height / 2.0 - top,
    )
    arrival.bring_card(tab)
    before = tab.screen()
    tab.finger_up()
    expect tab.screen() == before and tab.is_focused(css(".notice .primary"))
    tab.close()
  }
}
