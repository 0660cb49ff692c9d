// The Twice through switch, and the dance that it makes.
import test_tabs { BrowserTab, css, wait }

import ./page_helpers {
  Earpiece, choice, choose_bars, count_in, gauges, has_no_stars, is_playing, last_lap,
  melody_onsets, numbers, open, play,
}
import ./speaker { Speaker }

with test_tabs, Speaker = Earpiece {}

// A route through waltz no. 5, which ends with the air that it began with.
const route = """
  ^^^^^^ vvvvvv vvvvvv ^^^^^^ ^^^^^^ vvvvvv vvvvvv ^^^^^^
  ^^^^^^ vvvvvv vvvvvv ^^^^^^ ^^^^^^ vv^^vv vvvvvv vvvv^^
  ^^^^^^ ^^^^vv vvvvvv vvvv^^ ^^^^^^ ^^^^vv vvvvvv vvvv^^
  ^^^^^^ ^^^^vv vvvvvv vvvv^^ ^^^^^^ vvvvvv vv^^vv ^^^^^^
  """.words()
  .list()
  .join("")

const waltz_once = "/?dance=waltz&tune=5"
const waltz_twice = "/?dance=waltz&tune=5&times=2"

fn is_on(tab: BrowserTab) -> Bool { tab.attribute("Twice through", "aria-pressed") == "true" }

fn copied_link(tab: BrowserTab) -> Text {
  tab.click("Copy a link to this tune")
  tab.copied() else panic("nothing was copied")
}

fn bars_offered(tab: BrowserTab) -> Int { tab.count(css("label:first-child option")) }

test "switching on keeps the title, and goes into the address and the link" {
  tab = open(waltz_once)
  expect not is_on(tab) and copied_link(tab).ends_with(waltz_once)
  expect tab.texts(css(".gauges h2")) == ["The Cooper’s Merry Barrel"]
  tab.click("Twice through")
  expect is_on(tab) and tab.texts(css(".gauges h2")) == ["The Cooper’s Merry Barrel"]
  expect tab.address() == waltz_twice and copied_link(tab).ends_with(waltz_twice)
  tab.reload()
  expect is_on(tab) and not is_on(open(waltz_once))
}

test "the keyboard alone can switch it on and off" {
  tab = open(waltz_once)
  for _ in 0..4 { tab.press("tab") }
  expect tab.is_focused("Twice through")
  tab.press("space")
  expect is_on(tab)
  tab.press("enter")
  expect not is_on(tab)
}

test "a link that switches it on is put in the usual order" {
  expect open("/?times=2&tune=5").address() == waltz_twice
}

test "any other link plays once" {
  set_time_limit(3m)
  tab = open(waltz_once + each("", "&times=1", "&times=3", "&times=two", "&times=02"))
  expect not is_on(tab)
  count_in(tab)
  play(tab, route)
  wait(2s)
  expect tab.texts(css(".earned b"))
    == ["Played to the end", "98 of 98 notes right", "561 pints pumped"]
  expect tab.texts(css(".goals small"))[1..] == ["94 earns the star", "504 earns the star"]
}

test "the route twice over is one dance, with no break at the join" {
  set_time_limit(3m)
  tab = open(waltz_twice)
  count_in(tab)
  play(tab, route)
  expect gauges(tab) == ["10%", "8 of 8", "561", "98 of 98"]
  expect tab.texts(css(".bar-number"))[..2] == ["33", "34"]

  // A new pull would lift 4 pints in bar 33, and the one that's carried on lifts 36.
  play(tab, route[..6])
  expect gauges(tab)[2] == "597"

  // That makes 103.68 seconds, less one step.
  play(tab, route[6..191])
  expect is_playing(tab)
  play(tab, route[191..])
  expect tab.count(css(".is-ending")) == 1
  wait(2s)
  expect tab.texts(css(".earned b"))
    == ["Played to the end", "196 of 196 notes right", "1154 pints pumped"]
  expect tab.texts(css(".goals small"))[1..] == ["187 earns the star", "1038 earns the star"]
  expect tab.texts(css(".stars b")).first() == "★★★"

  effects = Speaker.make.calls.map(call => call.args.effect)
  expect effects.filter(effect => effect != :stomp) == [:count, :count, :count, :applause]

  // Every note is struck again, 192 steps later.
  onsets = melody_onsets()
  expect onsets.size == 196
  for i in 0..98 {
    expect onsets[i + 98].reeds == onsets[i].reeds
    expect (onsets[i + 98].time - onsets[i].time - 51_840.0).abs() < 0.01
  }

  tab.click("On to the march")
  expect tab.address() == "/?dance=march&tune=105&times=2"
}

test "a dance that's lost the second time earns nothing for the first" {
  set_time_limit(3m)
  tab = open(waltz_twice)
  count_in(tab)
  play(tab, route)
  wait(8s)
  expect tab.is_visible("The last dancer went home")
  expect gauges(tab)[1..] == ["0 of 8", "607", "101 of 109"] and has_no_stars(tab)
  expect numbers(tab, "figure:first-child svg", "viewBox") == [0, 0, 64 * 360, 840]
  expect numbers(tab, "figure:first-child .stalled", "d")[2].ceil_div(360) == 35
  expect tab.texts(css("figcaption span"))[1].starts_with("1154 pints")
  tab.click("Practise")
  expect choice(tab) == "32 to 35, three_quarters"

  tab.click("Twice through")
  expect tab.is_visible("Play") and gauges(tab) == ["50%", "8 of 8", "0", "0 of 0"]
}

test "a lap can cross the join" {
  tab = open(waltz_twice)
  choose_bars(tab, 31, 34)
  tab.click("Start practising")
  tab.key_down("space")
  expect tab.texts(css(".under-way")) == ["▼ Pushing"] and gauges(tab)[0] == "5%"

  // The push began at step 174, which is six before bar 31.
  expect numbers(tab, ".leg.priming", "d")[0] == 174 * 32
  wait(270ms * 6 + 1ms)
  tab.key_up("space")
  play(tab, "vv^^vv" + "^^^^^^" + "^^^^^^" + "vvvvvv")
  expect last_lap(tab) == "Lap 1: 12 of 12 notes 53 pints, old hand 53"
}

test "switching off ends practice, even of bars that the tune no longer has" {
  tab = open(waltz_twice)
  choose_bars(tab, 61, 64)
  expect bars_offered(tab) == 64
  tab.click("Twice through")
  expect tab.is_visible("Play") and tab.address() == waltz_once
  tab.click("Practise")
  expect bars_offered(tab) == 32 and choice(tab) == "1 to 4, three_quarters"
}

test "it stays on for another dance, whose old hand plays both times and earns no star" {
  set_time_limit(3m)
  tab = open(waltz_twice)
  tab.click(css("[role=tab]", showing: "Reel"))
  expect is_on(tab) and tab.address() == "/?dance=reel&tune=11&times=2"
  tab.click("Watch the old hand")
  expect numbers(tab, ".chalk", "points").reversed()[1] == 64 * 8 * 32
  wait(186ms * (8 + 64 * 8) + 2s)
  expect tab.is_visible("That’s how it’s done")
  expect gauges(tab) == ["58%", "8 of 8", "937", "424 of 424"] and has_no_stars(tab)
}

test "it's offered just when New tune is, and stays on for a new tune" {
  tab = open(waltz_twice)
  for button in ["New tune", "Practise", "Start practising", "Pause", "Stop practising", "Play"] {
    tab.click(button)
    expect tab.is_visible("Twice through") == tab.is_visible("New tune")
  }

  expect tab.address() != waltz_twice and tab.address().ends_with("&times=2")
}

fn says_once_only(tab: BrowserTab) -> Bool {
  tab.has_text(css(".welcome"), "This tune plays only once")
}

test "a tune that can't last twice is the same tune played once, and the card says so" {
  address = each("/?dance=waltz&tune=231", "/?dance=reel&tune=80")
  tab = open(address)
  tab.click("Chalk marks")
  once = (tab.texts(css(".gauges h2, .note")), numbers(tab, ".chalk", "points"))
  expect not says_once_only(tab)
  tab.click("Twice through")
  if each(false, true) { tab.reload() }
  expect says_once_only(tab) and is_on(tab) and tab.address() == "{address}&times=2"
  expect (tab.texts(css(".gauges h2, .note")), numbers(tab, ".chalk", "points")) == once

  tab.click(css("[role=tab]", showing: "Polka"))
  expect not says_once_only(tab)
  tab.click("Practise")
  expect bars_offered(tab) == 128
}

test "a tune that plays only once is practised as it's played, and its address keeps the switch" {
  tab = open("/?dance=jig&tune=45&times=2")
  expect tab.texts(css(".gauges h2")) == ["The Damp Pudding"] and says_once_only(tab)
  choose_bars(tab, 9, 12, speed: "50%")
  expect bars_offered(tab) == 32
  tab.click("Watch the old hand")
  expect gauges(tab)[0] == "53%"
  wait(432ms * (12 + 24) + 1s)
  expect last_lap(tab) == "Old hand: 23 of 23 notes 47 pints"
  expect tab.address() == "/?dance=jig&tune=45&times=2"
}

// One reel in thirty can't be played twice.
test "New tune passes over the tunes that can't last twice" {
  set_time_limit(3m)
  tab = open("/?dance=reel&tune=80&times=2")
  for _ in 0..100 {
    tab.click("New tune")
    expect not says_once_only(tab)
  }
}
