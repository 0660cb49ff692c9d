import test_tabs { css, wait }

import ./page_helpers { Earpiece, count_in, open_waltz }
import ./speaker { Speaker }

with test_tabs, Speaker = Earpiece {}

test "the chart lights the reed that sounds, right or wrong" {
  tab = open_waltz()
  expect tab.count(css(".reed.lit")) == 0
  count_in(tab)
  tab.key_down("space")
  wait(700ms)
  expect tab.texts(css(".key.down .reed")) == ["G", "A"]
  expect tab.texts(css(".reed.lit")) == ["A"]
  expect tab.is_visible("Sounding A, but the tune wants G")

  tab.key_up("space")
  wait(500ms)
  expect tab.texts(css(".reed.lit")) == ["C♯"] and tab.is_visible("Sounding C♯")

  wait(2500ms)
  expect tab.count(css(".reed.lit")) == 0 and tab.is_visible("No air, so no note.")
}
