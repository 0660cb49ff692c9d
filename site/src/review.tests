import test_tabs { BrowserTab, css, wait }

import ./page_helpers {
  Earpiece, count_in, dances_with_stars, gauges, has_no_stars, is_pushing, numbers, open,
  open_waltz, play, waltz_route,
}
import ./speaker { Speaker }

with test_tabs, Speaker = Earpiece {}

test "the review sets one stalled pull beside the old hand's strokes" {
  tab = open_waltz()
  count_in(tab)
  wait(8s)
  expect tab.texts(css("figcaption span")) == ["8 pints in 1 stroke", "394 pints in 29 strokes"]
  expect tab.is_visible("Watch the old hand")
  expect numbers(tab, "figure:first-child .lifting", "d") == [180, 240, 420, 0]

  // The first note to be lost is the G at step 6, which has air for only one of its three steps.
  expect tab.count(css("figure:first-child .slip")) == 8
  expect numbers(tab, ".slip:first-child", "x") == [360]
  expect tab.count(css("figure:last-of-type :is(.slip, .stalled)")) == 0
}

test "the drawing numbers the bars" {
  set_time_limit(3m)
  tab = open_waltz()
  count_in(tab)
  wait(8s)
  expect tab.texts(css(".bar-numbers li")) == List.filled_by(32, i => "{i + 1}")
}

test "each bar's number is under its bar, and none runs into the next" {
  set_time_limit(3m)
  (query, bars, fewest) = each(
    ("dance=waltz", 32, 8),
    ("dance=polka", 64, 16),
    ("dance=waltz&times=2", 64, 16),
    ("dance=polka&times=2", 128, 8),
  )
  (width, height) = each((320, 480), (568, 280), (1366, 768))
  tab = open("/?{query}", frame_rate: 4)
  tab.resize(width, height)
  tab.click("Play")
  wait(12s)
  drawing = tab.bounding_box(css("figure:first-child svg"))
  expect tab.count(css(".bar-numbers li")) == bars
  for i, box in tab.bounding_boxes(css(".bar-numbers li")) {
    expect (box.x - drawing.x - drawing.width * F64(i) / F64(bars)).abs() < 1.0
  }

  shown = tab.bounding_boxes(css(".bar-numbers span"))
  expect shown.size >= fewest
  for i in 1..shown.size { expect shown[i - 1].x + shown[i - 1].width < shown[i].x }
  expect not tab.overflows_horizontally(css("html"))
}

test "the old hand plays every note whatever is pressed, and earns the player no stars" {
  set_time_limit(3m)
  tab = open_waltz()
  count_in(tab, "Watch the old hand")
  tab.key_down("space")
  wait(1s)
  expect not is_pushing(tab)
  tab.key_up("space")
  wait(53s)
  expect gauges(tab)[1..] == ["8 of 8", "394", "96 of 96"]
  expect has_no_stars(tab)

  count_in(tab, "Your turn")
  wait(8s)
  expect tab.is_visible("The last dancer went home")
}

fn watch_to_the_end(address: Str, title: Str) -> BrowserTab {
  tab = open(address)
  expect tab.texts(css(".gauges h2")) == [title]
  tab.click("Watch the old hand")
  wait(110s)
  expect tab.is_visible("That’s how it’s done") and has_no_stars(tab)
  tab
}

test "the old hand plays polka no. 76 in 33 strokes" {
  set_time_limit(3m)
  tab = watch_to_the_end("/?dance=polka&tune=76", "The Merry Boot")
  expect gauges(tab) == ["7%", "8 of 8", "570", "188 of 188"]
  expect tab.texts(css("figcaption span")) == ["570 pints in 33 strokes"]
}

test "the old hand plays march no. 105 twice through, and leaves the cellar nearly dry" {
  set_time_limit(3m)
  tab = watch_to_the_end("/?dance=march&tune=105&times=2", "The Teapot on the Stairs")
  expect gauges(tab) == ["2%", "8 of 8", "708", "222 of 222"]
}

test "after Start over, it's still the old hand who plays, from the top" {
  set_time_limit(3m)
  tab = open("/?dance=waltz&tune=5")
  tab.click("Watch the old hand")
  wait(10s)
  tab.press("escape")
  tab.click("Start over")
  expect tab.is_visible("Stop watching") and gauges(tab) == ["50%", "8 of 8", "0", "0 of 0"]
  wait(56s)
  expect tab.is_visible("That’s how it’s done") and gauges(tab)[2..] == ["561", "98 of 98"]
  tab.reload()
  expect has_no_stars(tab)
}

test "the player can take over from the old hand, from the top" {
  tab = open_waltz()
  count_in(tab, "Watch the old hand")
  wait(3s)
  tab.click("Stop watching")
  count_in(tab)
  expect not is_pushing(tab) and gauges(tab)[3] == "0 of 0"
}

test "chalk marks trace the old hand's strokes, and are remembered" {
  tab = open_waltz()
  expect tab.count(css(".chalk")) == 0
  tab.click("Chalk marks")
  tab.reload()

  // It pushes for two steps, pulls for eight, and pushes for two.
  expect numbers(tab, ".chalk", "points")[..8] == [0, 188, 64, 212, 320, 116, 384, 140]
}

test "chalk marks cost no star" {
  set_time_limit(3m)
  tab = open_waltz()
  tab.click("Chalk marks")
  count_in(tab)
  play(tab, waltz_route)
  wait(2s)
  expect tab.count(css(".goals .earned")) == 3
  expect dances_with_stars(tab, 3) == 1
}
