import test_tabs { css, wait }

import ./page_helpers { Earpiece, count_in, numbers, open, open_waltz }
import ./speaker { Speaker }

with test_tabs, Speaker = Earpiece {}

test "the review sets one stalled pull beside the old hand's strokes" {
  tab = open_waltz()
  count_in(tab)
  wait(8s)
  expect tab.texts(css("figcaption span")) == ["8 pints in 1 stroke", "394 pints in 29 strokes"]
  expect tab.is_visible("Watch the old hand")
  expect numbers(tab, "figure:first-child .lifting", "d") == [180, 240, 420, 0]

  // The first note to be lost is the G at step 6, which has air for only one of its three steps.
  expect tab.count(css("figure:first-child .slip")) == 8
  expect numbers(tab, ".slip:first-child", "x") == [360]
  expect tab.count(css("figure:last-of-type :is(.slip, .stalled)")) == 0
}

test "the drawing numbers the bars" {
  set_time_limit(3m)
  tab = open_waltz()
  count_in(tab)
  wait(8s)
  expect tab.texts(css(".bar-numbers li")) == List.filled_by(32, i => "{i + 1}")
}

test "each bar's number is under its bar, and none runs into the next" {
  set_time_limit(3m)
  (query, bars, fewest) = each(
    ("dance=waltz", 32, 8),
    ("dance=polka", 64, 16),
    ("dance=waltz&times=2", 64, 16),
    ("dance=polka&times=2", 128, 8),
  )
  (width, height) = each((320, 480), (568, 280), (1366, 768))
  tab = open("/?{query}", frame_rate: 4)
  tab.resize(width, height)
  tab.click("Play")
  wait(12s)
  drawing = tab.bounding_box(css("figure:first-child svg"))
  expect tab.count(css(".bar-numbers li")) == bars
  for i, box in tab.bounding_boxes(css(".bar-numbers li")) {
    expect (box.x - drawing.x - drawing.width * F64(i) / F64(bars)).abs() < 1.0
  }

  shown = tab.bounding_boxes(css(".bar-numbers span"))
  expect shown.size >= fewest
  for i in 1..shown.size { expect shown[i - 1].x + shown[i - 1].width < shown[i].x }
  expect not tab.overflows_horizontally(css("html"))
}
