import test_tabs { css }

import ./driving { Earpiece, count_in, is_pushing, open_waltz, wait_steps }

with test_tabs, Speaker = Earpiece {}

test "a key that's held right through a pause is still pushing after it" {
  tab = open_waltz()
  count_in(tab)
  tab.key_down("space")
  wait_steps(1)
  tab.press("escape")
  tab.press("escape")
  expect tab.count(css(".is-playing")) == 1 and is_pushing(tab)
}
