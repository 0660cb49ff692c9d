import test_tabs { css, wait }

import ./page_helpers {
  Earpiece, choice, choose_bars, count_in, is_pushing, open_waltz, play, waltz_route,
}
import ./speaker { Speaker }

with test_tabs, Speaker = Earpiece {}

test "the opening card suggests bars 1 to 4 at 75%" {
  tab = open_waltz()
  tab.click("Practise")
  expect choice(tab) == "1 to 4, three_quarters"
  expect tab.texts(css("label:last-child option")) == ["100%", "75%", "50%"]
  expect tab.count(css("label:first-child option")) == 32
}

test "a lost dance suggests its worst bars, and its drawing stays while they're chosen" {
  set_time_limit(3m)
  tab = open_waltz()
  count_in(tab)
  play(tab, waltz_route.first_bytes(60))
  wait(8s)
  expect tab.is_visible("The last dancer went home")
  drawn = tab.texts(css("figcaption span"))
  tab.click("Practise")
  expect choice(tab) == "10 to 13, three_quarters"
  choose_bars(tab, 11, 12)
  expect drawn.size == 2 and tab.texts(css("figcaption span")) == drawn
  expect tab.texts(css(".bar-numbers .chosen")) == ["11", "12"]
}

test "a dance with every note right suggests its last four bars" {
  set_time_limit(3m)
  tab = open_waltz()
  count_in(tab)
  play(tab, waltz_route)
  wait(2s)
  tab.click("Practise")
  expect choice(tab) == "29 to 32, three_quarters"
}

test "the last bar is never before the first" {
  tab = open_waltz()
  tab.click("Practise")
  tab.type("First bar", "30")
  expect choice(tab) == "30 to 30, three_quarters"
  expect tab.texts(css("label:nth-child(2) option")) == ["30", "31", "32"]
  tab.type("First bar", "2")
  expect choice(tab) == "2 to 30, three_quarters"
}

test "the keyboard alone can choose the bars and start, even by holding the down arrow" {
  tab = open_waltz()
  tab.press("tab")
  tab.press("enter")
  for _ in 0..3 { tab.press("shift+tab") }
  expect tab.is_focused("First bar")
  tab.key_down("down")
  for _ in 0..4 { tab.key_repeat("down") }
  tab.key_up("down")
  for key in ["tab", "down", "down", "tab", "down", "up", "up", "tab"] { tab.press(key) }
  expect choice(tab) == "6 to 8, full"
  tab.press("enter")
  expect tab.is_visible("Pause") and not is_pushing(tab)
}

test "a key that opens a list doesn't hold the bellows, since its release may never be heard" {
  tab = open_waltz()
  tab.click("Practise")
  tab.focus("Speed")
  tab.key_down(each("space", "down"))
  expect not is_pushing(tab)
}

// A test can't see the "…" in a list that's too narrow. A list's padding and arrow take 46 pixels,
// and in a wide font "100%" takes 46 more, and three digits 31.
test "every list has room for its longest choice, at any width" {
  set_time_limit(3m)
  tab = open_waltz()
  choose_bars(tab, 30, 32, speed: "100%")
  for width in [1280, 320, 568, 820, 844, 1920] {
    for height in [800, 280] {
      tab.resize(width, height)
      expect tab.bounding_box("Speed").width >= 92.0
      expect tab.bounding_boxes(css("select")).all(list => list.width >= 77.0)
      expect not tab.overflows_horizontally(css(".chooser"))
    }
  }
}
