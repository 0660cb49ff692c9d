// Whole dances, played on the page from the count-in to the result.
import test_tabs { css, wait }

import ./page_helpers {
  Earpiece, by_turns, catch_up, count_in, gauges, open, open_waltz, play, waltz_route,
}

with test_tabs, Speaker = Earpiece {}

test "the count-in counts down, and nothing leaks until it's over" {
  tab = open_waltz()
  wait(3s)
  tab.click("Play")
  for count in ["3", "2", "1"] {
    wait(270ms)
    expect tab.texts(css(".count-in")) == [count]
    expect gauges(tab) == ["50%", "8 of 8", "0", "0 of 0"]
    wait(270ms)
  }

  wait(270ms)
  expect tab.count(css(".count-in")) == 0
}

test "the gauges add up a stretch with one wrong note and one long stroke" {
  tab = open_waltz()
  count_in(tab)
  play(tab, "vvv^^^^^^^^^")

  // Nine steps lift 64,980 drops, while 66,240 leak in. The seventh note is the last to have ended.
  expect gauges(tab) == ["50%", "7 of 8", "18", "6 of 7"]

  // That was 12 of the tune's 192 steps.
  expect (tab.attribute(css(".progress"), "style") else "").contains("width: 6%")
}

test "the best strokes earn three stars" {
  set_time_limit(3m)
  tab = open_waltz()
  count_in(tab)
  play(tab, waltz_route)
  wait(2s)
  expect tab.is_visible("They’ll talk of it for years")
  expect tab.texts(css(".earned b"))
    == ["Played to the end", "96 of 96 notes right", "394 pints pumped"]
  expect tab.texts(css(".goals small"))[1..] == ["92 earns the star", "354 earns the star"]
  expect Speaker.make.calls.last()?.args.effect == :applause
}

test "finishing with too few notes and too little water earns one star" {
  set_time_limit(3m)
  tab = open("/?dance=waltz&tune=5")
  count_in(tab)
  play(tab, by_turns("^", [6] + List.filled(11, 12) + List.filled(10, 5) + [4]))
  wait(2s)
  expect tab.is_visible("Damp, but done") and tab.is_visible("with 1 dancer on the floor")
  expect tab.texts(css(".goals li:not(.earned) b")) == ["89 of 98 notes right", "471 pints pumped"]
  expect gauges(tab)[0] == "43%" and tab.texts(css(".stars")).first() == "★☆☆"
}

test "no dance follows the reel, so its result leads on to none" {
  set_time_limit(3m)
  lengths = [
    4, 9, 2, 3, 11, 3, 4, 8, 6, 10, 8, 8, 3, 3, 11, 3, 4, 8, 6, 10, 12, 6, 6, 12, 10, 5, 4, 9, 12,
    6, 6, 12, 10, 4, 5, 9, 4,
  ]

  tab = open("/?dance=reel&tune=11")
  count_in(tab, step: 186ms, steps: 8)
  play(tab, by_turns("v", lengths), step: 186ms)
  wait(2s)
  expect tab.texts(css(".earned b"))
    == ["Played to the end", "212 of 212 notes right", "463 pints pumped"]
  expect tab.texts(css(".notice button")) == ["Play it again", "Watch the old hand", "Practise"]
}

test "Start over, in a pause, begins the dance afresh" {
  tab = open("/?dance=waltz&tune=5")
  count_in(tab)
  play(tab, by_turns("^", [6, 12, 12]))
  tab.press("escape")
  expect gauges(tab)[2..] == ["85", "16 of 16"]
  tab.click("Start over")
  expect gauges(tab) == ["50%", "8 of 8", "0", "0 of 0"]
  wait(12s)
  expect tab.is_visible("The last dancer went home")
  expect gauges(tab) == ["63%", "0 of 8", "8", "3 of 11"]
}

test "reel no. 117's chalk marks earn three stars with every press and release 60 ms late" {
  set_time_limit(3m)
  lengths = [
    4, 3, 4, 6, 7, 2, 2, 4, 4, 2, 2, 2, 2, 7, 4, 9, 11, 6, 7, 2, 2, 4, 4, 2, 2, 2, 2, 10, 2, 2, 10,
    12, 12, 4, 4, 10, 7, 7, 9, 11, 12, 4, 4, 10, 7, 9, 2,
  ]

  tab = open("/?dance=reel&tune=117")
  tab.click("Play")
  catch_up(tab)
  wait(186ms * 8 + 60ms)
  play(tab, by_turns("v", lengths), step: 186ms)
  wait(2s)
  expect gauges(tab)[3] == "236 of 236" and tab.is_visible("They’ll talk of it for years")
}

test "breaking the last two strokes in the middle costs the star for water" {
  set_time_limit(3m)
  tab = open_waltz()
  count_in(tab)
  play(tab, waltz_route.first_bytes(168) + "^^^^^^v^^^^^vvvvvv^vvvvv")
  wait(2s)
  expect tab.is_visible("A fine dance")
  expect tab.texts(css(".goals li:not(.earned) b")) == ["326 pints pumped"]
}

test "doing nothing empties the floor, and playing again starts afresh" {
  tab = open_waltz()
  count_in(tab)
  wait(8s)
  expect tab.is_visible("The last dancer went home")
  expect tab.texts(css(".urgent dd")) == ["0 of 8"]
  tab.click("Play it again")
  expect gauges(tab) == ["50%", "8 of 8", "0", "0 of 0"]
}

test "the right notes aren't enough if every stroke is broken" {
  tab = open_waltz()
  count_in(tab)
  for i in 0..66 {
    (key_is_down, twitch) = (waltz_route[i] == 'v', 10ms)
    if key_is_down { tab.key_down("space") }
    wait(270ms - twitch)
    if key_is_down { tab.key_up("space") } else { tab.key_down("space") }
    wait(twitch)
    if not key_is_down { tab.key_up("space") }
  }

  // 360,000 drops at 92 a tick take just over 65 steps.
  wait(2s)
  expect tab.is_visible("The water reached the reeds")
  expect gauges(tab)[..3] == ["100%", "8 of 8", "0"]
}

test "a key that's still held when the dance ends doesn't start it again" {
  tab = open_waltz()
  count_in(tab)
  tab.key_down("space")
  wait(10s)
  tab.key_repeat("space")
  tab.key_up("space")
  expect tab.is_visible("The last dancer went home")
}
