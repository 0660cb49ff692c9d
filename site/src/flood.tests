import test_tabs { css }

import ./page_helpers { Earpiece, count_in, numbers, open_waltz, play }
import ./speaker { Speaker }

with test_tabs, Speaker = Earpiece {}

// The surface runs from 380 up to 284, which is 7,500 drops to each unit. This waltz leaks 92 drops
// a tick.
test "the flood rises on short strokes, and falls on a long one" {
  tab = open_waltz()
  expect numbers(tab, ".flood", "transform") == [0, 332]
  count_in(tab)
  play(tab, "vv^^^vv^^^vv^^^^vv")

  // 99,360 drops came in, and 1,830 went out.
  expect numbers(tab, ".flood", "transform") == [0, 319]

  // The last push goes on to nine steps. It lifts 64,980 drops, while 38,640 come in.
  play(tab, "vvvvvvv")
  expect numbers(tab, ".flood", "transform") == [0, 323]
}

test "water climbs the pipe for three steps before any comes out" {
  tab = open_waltz()
  count_in(tab)
  play(tab, "^^")
  expect numbers(tab, ".column", "stroke-dasharray") == [66, 101]
  expect tab.count(css(".pump .jet")) == 0
  play(tab, "^^")
  expect tab.count(css(".pump .jet")) == 1
  play(tab, "v")
  expect numbers(tab, ".column", "stroke-dasharray") == [33, 101]
  expect tab.count(css(".pump .jet")) == 0
}
