// That the page fits its window, from a small phone to a large screen.
import test_tabs { BrowserTab, css, wait }

import ./page_helpers { Earpiece, choose_bars, is_playing, open_phone, open_waltz }
import ./speaker { Speaker }

with test_tabs, Speaker = Earpiece {}

const upright_phones: List<(Int, Int)> = [(320, 480), (360, 560), (390, 664), (430, 740)]

const sideways_phones: List<(Int, Int)> = [
  (568, 280), (640, 280), (667, 320), (740, 304), (844, 340), (932, 380),
]

fn is_in_view(tab: BrowserTab, selector: Str, height: Int) -> Bool {
  boxes = tab.bounding_boxes(css(selector))
  not boxes.is_empty() and boxes.all(box => box.y >= 0.0 and box.y + box.height <= F64(height))
}

test "the whole game fits the window, before the dance and during it" {
  (width, height) = each((360, 800), (844, 390), (820, 1180), (1366, 650), (1920, 1080))
  tab = open_waltz()
  tab.resize(width, height)
  expect not tab.overflows_horizontally(css("html"))
  button = tab.bounding_box("Play")
  expect button.y + button.height <= F64(height)

  tab.click("Play")
  expect tab.bounding_box(css(".game")).height <= F64(height)
}

test "on a laptop, the opening card leaves room for the roll's bar numbers" {
  tab = open_waltz()
  tab.resize(1366, 768)
  expect tab.bounding_box(css(".game")).height <= 768.0
}

test "a phone on its side, under its address bar, shows where the bellows shut" {
  tab = open_phone(800, 304)
  tab.click("Play")
  roll = tab.bounding_box(css(".roll"))
  expect roll.y + roll.height <= 304.0
}

test "on any phone, the whole roll is in view during a dance, and no button covers a gauge" {
  set_time_limit(3m)
  (width, height) = each(upright_phones + sideways_phones)
  tab = open_phone(width, height)
  for button in ["Watch the old hand", "Stop watching", "Play"] {
    tab.click(button)
    for gauge in tab.bounding_boxes(css(".gauges dl > div")) {
      expect not tab.bounding_boxes(css(".actions button")).any(box => box.overlaps(gauge))
    }

    if not is_playing(tab) { continue }
    roll = tab.bounding_box(css(".roll"))
    expect roll.y >= 0.0 and roll.y + roll.height <= F64(height)
    expect not tab.overflows_horizontally(css("html"))
  }
}

test "on any phone, a lap's figures are in view and clear of the roll, and so is the choice of bars" {
  set_time_limit(3m)
  (width, height) = each(upright_phones + sideways_phones)
  tab = open_phone(width, height)
  tab.set_frame_rate(4)
  tab.tap("Practise")
  expect is_in_view(tab, ".notice :is(select, button)", height)
  choose_bars(tab, 5, 5)
  tab.tap("Start practising")
  wait(4s)

  // The picture cuts off whatever sticks out of it.
  figures = tab.bounding_box(css(".last-lap p"))
  expect figures.y >= tab.bounding_box(css(".stage")).y
  expect is_in_view(tab, ".last-lap p, .roll, .actions button", height)
  expect not figures.overlaps(tab.bounding_box(css(".roll")))
  for gauge in tab.bounding_boxes(css(".gauges dl > div")) {
    expect not tab.bounding_boxes(css(".actions button")).any(box => box.overlaps(gauge))
  }

  tab.tap("Pause")
  expect is_in_view(tab, ".notice :is(select, button), .last-lap p, .actions button", height)
  card = tab.bounding_box(css(".notice"))
  expect not tab.bounding_boxes(css(".last-lap p, .actions button")).any(box => box.overlaps(card))
  expect not tab.overflows_horizontally(css("html"))
}

test "in any window, the switch and the buttons beside it can be reached, and cover nothing" {
  set_time_limit(3m)
  (width, height) = each(upright_phones + sideways_phones + [(1120, 700), (1280, 800)])
  tab = open_phone(width, height, address: "/?dance=waltz&tune=5")
  for address in ["/?dance=waltz&tune=5&times=2", "/?dance=waltz&tune=5"] {
    tab.tap("Twice through")
    expect tab.address() == address and not tab.overflows_horizontally(css("html"))
    others = tab.bounding_boxes(css(".gauges hgroup, .gauges dl > div, .notice"))
    for button in tab.bounding_boxes(css(".actions button")) {
      expect button.x + button.width <= F64(width) and not others.any(box => box.overlaps(button))
    }
  }

  if width < height { expect not tab.overflows_horizontally(css(".gauges h2")) }
}
