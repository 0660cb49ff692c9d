import test_tabs { css, wait }

import ./page_helpers {
  Earpiece, count_in, dances_with_stars, gauges, open_waltz, play, waltz_route,
}
import ./speaker { Speaker }

with test_tabs, Speaker = Earpiece {}

test "choosing a dance abandons the one that's being played" {
  tab = open_waltz()
  count_in(tab)
  play(tab, "vvv")
  tab.click(css("[role=tab]", showing: "Jig"))
  expect tab.texts(css(".gauges p")) == ["Jig no. 111, in B minor"]
  expect tab.is_visible("Play") and gauges(tab)[3] == "0 of 0"
}

test "stars outlast a reload and a worse try, and lead on to the next dance" {
  set_time_limit(3m)
  tab = open_waltz()
  count_in(tab)
  play(tab, waltz_route)
  wait(2s)
  count_in(tab, "Play it again")
  wait(8s)
  expect not tab.is_visible("On to the march")
  tab.reload()
  expect tab.texts(css(".stars b")).join(",").starts_with("★★★")
  expect dances_with_stars(tab, 0) == 4

  count_in(tab)
  play(tab, waltz_route)
  wait(2s)
  tab.click("On to the march")
  expect tab.is_visible("Play") and tab.address() == "/?dance=march&tune=105"
}

test "in the row of dances, an earned star is solid and any other is hollow" {
  tab = open_waltz()
  tab.store(:local, "bilge-accordion.record", `{"stars":{"reel":3,"march":1}}`)
  tab.click(css("[role=tab]", showing: "Polka"))
  expect tab.texts(css(".stars")) == ["☆☆☆", "★☆☆", "☆☆☆", "☆☆☆", "★★★"]
}

test "opening the rules pauses the dance, and closing them leaves it paused" {
  tab = open_waltz()
  count_in(tab)
  tab.click("How to play")
  wait(10s)
  expect tab.is_visible("Keep the tune") and tab.has_text(css(".help"), "A lap can’t be lost")
  expect tab.has_text(css(".help"), "Switch on Twice through")
  tab.press("escape")
  expect not tab.is_visible("Keep the tune") and tab.is_visible("Carry on")
}

test "muting is remembered, and applies to the next dance" {
  tab = open_waltz()
  count_in(tab)
  expect Speaker.set_muted.calls.last()?.args.is_muted == false
  tab.click("Mute")
  expect Speaker.set_muted.calls.last()?.args.is_muted == true

  // A page that's unloading can't reach a test's fake speaker, so this stops the music first.
  tab.click("Pause")
  tab.reload()
  tab.click("Play")
  expect Speaker.set_muted.calls.last()?.args.is_muted == true
  tab.click("Mute")
  expect Speaker.set_muted.calls.last()?.args.is_muted == false
}
