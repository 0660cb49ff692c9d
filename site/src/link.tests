// Opening a tune by its address. twice_through.tests has the links that play it twice.
import test_tabs { css, open_tab }

import ./page_helpers { Earpiece, open_waltz }
import ./speaker { Speaker }

with test_tabs, Speaker = Earpiece {}

test "the page opens on the house waltz, unless the address names a real tune" {
  tab = open_tab(each("/", "/?dance=tango&tune=0", "/?tune=100000", "/?tune=x"))
  expect tab.texts(css(".gauges p")) == ["Waltz no. 3, in A mixolydian"]
}

test "a new tune's link opens the same tune for somebody else" {
  tab = open_waltz()
  before = tab.texts(css(".note"))
  tab.click("New tune")
  expect tab.texts(css(".note")) != before
  tab.click("Copy a link to this tune")
  link = tab.copied() else panic("nothing was copied")
  (_, query) = link.cut('?')
  friend = open_tab("/?{query else ""}", browser: "friend")
  expect friend.texts(css(".note")) == tab.texts(css(".note"))
  expect friend.texts(css(".gauges h2")) == tab.texts(css(".gauges h2"))
}
