// Watching the old hand play a whole dance, and its chalk marks.
import test_tabs { BrowserTab, css, wait }

import ./page_helpers {
  Earpiece, count_in, dances_with_stars, gauges, has_no_stars, is_pushing, numbers, open,
  open_waltz, play, waltz_route,
}
import ./speaker { Speaker }

with test_tabs, Speaker = Earpiece {}

test "the old hand plays every note whatever is pressed, and earns the player no stars" {
  set_time_limit(3m)
  tab = open_waltz()
  count_in(tab, "Watch the old hand")
  tab.key_down("space")
  wait(1s)
  expect not is_pushing(tab)
  tab.key_up("space")
  wait(53s)
  expect gauges(tab)[1..] == ["8 of 8", "394", "96 of 96"]
  expect has_no_stars(tab)

  count_in(tab, "Your turn")
  wait(8s)
  expect tab.is_visible("The last dancer went home")
}

fn watch_to_the_end(address: Str, title: Str) -> BrowserTab {
  tab = open(address)
  expect tab.texts(css(".gauges h2")) == [title]
  tab.click("Watch the old hand")
  wait(110s)
  expect tab.is_visible("That’s how it’s done") and has_no_stars(tab)
  tab
}

test "the old hand plays polka no. 76 in 33 strokes" {
  set_time_limit(3m)
  tab = watch_to_the_end("/?dance=polka&tune=76", "The Merry Boot")
  expect gauges(tab) == ["7%", "8 of 8", "570", "188 of 188"]
  expect tab.texts(css("figcaption span")) == ["570 pints in 33 strokes"]
}

test "the old hand plays march no. 105 twice through, and leaves the cellar nearly dry" {
  set_time_limit(3m)
  tab = watch_to_the_end("/?dance=march&tune=105&times=2", "The Teapot on the Stairs")
  expect gauges(tab) == ["2%", "8 of 8", "708", "222 of 222"]
}

test "after Start over, it's still the old hand who plays, from the top" {
  set_time_limit(3m)
  tab = open("/?dance=waltz&tune=5")
  tab.click("Watch the old hand")
  wait(10s)
  tab.press("escape")
  tab.click("Start over")
  expect tab.is_visible("Stop watching") and gauges(tab) == ["50%", "8 of 8", "0", "0 of 0"]
  wait(56s)
  expect tab.is_visible("That’s how it’s done") and gauges(tab)[2..] == ["561", "98 of 98"]
  tab.reload()
  expect has_no_stars(tab)
}

test "the player can take over from the old hand, from the top" {
  tab = open_waltz()
  count_in(tab, "Watch the old hand")
  wait(3s)
  tab.click("Stop watching")
  count_in(tab)
  expect not is_pushing(tab) and gauges(tab)[3] == "0 of 0"
}

test "chalk marks trace the old hand's strokes, and are remembered" {
  tab = open_waltz()
  expect tab.count(css(".chalk")) == 0
  tab.click("Chalk marks")
  tab.reload()

  // It pushes for two steps, pulls for eight, and pushes for two.
  expect numbers(tab, ".chalk", "points")[..8] == [0, 188, 64, 212, 320, 116, 384, 140]
}

test "chalk marks cost no star" {
  set_time_limit(3m)
  tab = open_waltz()
  tab.click("Chalk marks")
  count_in(tab)
  play(tab, waltz_route)
  wait(2s)
  expect tab.count(css(".goals .earned")) == 3
  expect dances_with_stars(tab, 3) == 1
}
