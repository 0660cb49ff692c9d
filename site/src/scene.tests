import test_tabs { css }

import ./page_helpers { Earpiece, count_in, numbers, open_waltz, play }
import ./speaker { Speaker }

with test_tabs, Speaker = Earpiece {}

test "a wrong note sends a dancer out, and six right ones bring them back" {
  tab = open_waltz()
  count_in(tab)
  play(tab, "vvv")
  expect tab.count(css(".dancer.gone")) == 1 and tab.count(css(".head.wincing")) == 1
  play(tab, "^^^^^^^^v")
  expect tab.count(css(".dancer.gone")) == 1
  play(tab, "^^")
  expect tab.count(css(".dancer.gone")) == 0 and tab.count(css(".head.content")) == 1
}

// The bellows are 26 wide when shut and 164 when open, and each end moves half of that.
test "the accordion closes on a push, and opens on a pull" {
  tab = open_waltz()
  count_in(tab)
  play(tab, "vvvvvvv")
  expect numbers(tab, ".bass-end", "transform") == [13, 0]
  play(tab, "^^^^^^^^^^^^^^")
  expect numbers(tab, ".bass-end", "transform") == [82, 0]
}
