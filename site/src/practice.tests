import test_tabs { BrowserTab, css, wait }

import ./dance { Dance }
import ./page_helpers {
  Earpiece, catch_up, choice, choose_bars, count_in, dances_with_stars, gauges, has_no_stars,
  is_playing, is_pushing, last_lap, melody_onsets, numbers, open, open_waltz, play, wait_steps,
  waltz_route,
}
import ./gig { Gig }
import ./speaker { Speaker }

with test_tabs, Speaker = Earpiece {}

const bars_5_to_8 = "vvvvvv^^^^^^^^^^vvvvvvvv"

fn start_practising(
  first: Int,
  last: Int,
  speed: Str = "100%",
  step: Duration = 270ms,
) -> BrowserTab {
  tab = open_waltz()
  choose_bars(tab, first, last, speed: speed)
  count_in(tab, "Start practising", step: step)
  tab
}

test "laps follow one another, each from the same start" {
  tab = start_practising(5, 8)
  expect last_lap(tab) == ""
  for lap in 1..=2 {
    expect tab.texts(css(".gauges p")) == ["Lap {lap}, bars 5 to 8 at 100%"]
    expect gauges(tab) == ["59%", "8 of 8", "0", "0 of 0"]
    play(tab, bars_5_to_8.first_bytes(6))
    expect gauges(tab)[1..] == ["8 of 8", "36", "4 of 4"]
    play(tab, bars_5_to_8[6..])
    expect tab.texts(css(".count-in")) == ["3"]
    expect last_lap(tab) == "Lap {lap}: 13 of 13 notes 73 pints, old hand 73"
    wait_steps(6)
  }
}

test "a slower speed stretches the count-in and the notes, and keeps the pitches and figures" {
  (speed, step) = each(("100%", 270ms), ("75%", 360ms), ("50%", 540ms))
  tab = start_practising(5, 8, speed: speed, step: step)
  play(tab, bars_5_to_8, step: step)
  wait(200ms)
  expect last_lap(tab) == "Lap 1: 13 of 13 notes 73 pints, old hand 73"
  onsets = melody_onsets()
  expect onsets.flat_map(it => it.reeds) == [74, 71, 74, 76, 76, 73, 73, 71, 73, 69, 71, 66, 69]

  // In steps from the first count. The last count is the next lap's first.
  counts = Speaker.make.calls.filter(it => it.args.effect == :count).map(it => it.args.time)
  expect counts.map(time => (time - counts[0]).round())
    == [0, 2, 4, 30].map(steps => F64(steps * step.ms()))
  expect onsets.map(it => (it.time - counts[0]).round())
    == [6, 8, 9, 10, 12, 15, 16, 18, 20, 22, 23, 24, 28].map(steps => F64(steps * step.ms()))
}

test "what's held stays held between laps, and nothing sounds in the count-in" {
  tab = start_practising(5, 5)
  tab.key_down("space")
  wait_steps(8)
  expect is_pushing(tab) and tab.count(css(".count-in")) == 1
  expect Speaker.press.calls.last()?.args.reeds == []
  expect Speaker.pour.calls.last()?.args.gush == 0.0
  wait_steps(9)
  expect is_pushing(tab) and gauges(tab)[3] == "3 of 3"
}

test "a finger stays down between laps, even on a note that scrolls away" {
  set_time_limit(3m)
  tab = start_practising(5, 6)
  tab.finger_down(css(".note:nth-of-type(3) rect.head"), 5.0, 5.0)
  wait_steps(14)
  expect last_lap(tab).starts_with("Lap 1:") and is_pushing(tab)
  tab.finger_up()
  expect not is_pushing(tab)
}

test "a lap's figures stay until the next lap ends, which counts from nothing" {
  tab = start_practising(5, 5)
  play(tab, "vvvvvvvv")
  wait_steps(4)
  play(tab, "^^^^^")
  expect gauges(tab)[1] == "6 of 8"
  expect last_lap(tab) == "Lap 1: 4 of 4 notes 36 pints, old hand 36"

  play(tab, "^")
  expect last_lap(tab) == "Lap 2: 2 of 4 notes 4 pints, old hand 36"
  expect tab.texts(css(".gauges p")) == ["Lap 3, bar 5 at 100%"] and gauges(tab)[1] == "8 of 8"
  tab.click("Stop practising")
  expect last_lap(tab) == ""
}

test "a lap can't be lost, and ends with no applause or wave" {
  set_time_limit(3m)
  tab = start_practising(1, 32)
  wait_steps(24)
  expect gauges(tab)[1] == "0 of 8"
  wait_steps(167)
  expect gauges(tab) == ["100%", "0 of 8", "8", "4 of 95"]
  wait_steps(2)
  expect last_lap(tab) == "Lap 1: 4 of 96 notes 8 pints, old hand 394"
  expect gauges(tab) == ["50%", "8 of 8", "0", "0 of 0"]
  expect Speaker.make.calls.all(call => call.args.effect is :count | :stomp)
}

test "a flawless lap of the whole tune earns no stars" {
  set_time_limit(3m)
  tab = start_practising(1, 32)
  play(tab, waltz_route)
  expect last_lap(tab) == "Lap 1: 96 of 96 notes 394 pints, old hand 394"
  expect Speaker.make.calls.all(call => call.args.effect is :count | :stomp)
  tab.click("Stop practising")
  expect has_no_stars(tab)
  tab.reload()
  expect has_no_stars(tab)
}

test "stopping, another dance and another tune each end practice" {
  tab = open_waltz()
  choose_bars(tab, 5, 8, speed: "50%")
  way_out = each("Stop practising", "Jig", "New tune")
  if way_out != "New tune" {
    count_in(tab, "Start practising", step: 540ms)
    play(tab, "vv", step: 540ms)
  }

  tab.click(css("button", showing: way_out))
  expect tab.is_visible("Play") and gauges(tab) == ["50%", "8 of 8", "0", "0 of 0"]
  tab.click("Play")
  expect not tab.is_visible("Stop practising")
}

// Pauses two steps into bar 6.
fn pause_at_half_speed() -> BrowserTab {
  tab = start_practising(5, 8, speed: "50%", step: 540ms)
  play(tab, bars_5_to_8.first_bytes(8), step: 540ms)
  tab.press("escape")
  tab
}

test "a pause counts back in at the practice speed, and the lap goes on from the same place" {
  tab = pause_at_half_speed()
  wait(5s)
  expect numbers(tab, ".bead", "transform") == [32 * 32, 236]
  count_in(tab, "Carry on", step: 540ms)
  expect numbers(tab, ".bead", "transform") == [32 * 32, 236]
  play(tab, bars_5_to_8[8..], step: 540ms)
  expect last_lap(tab) == "Lap 1: 13 of 13 notes 73 pints, old hand 73"
}

test "Start over restarts the same lap, and keeps the last one's figures" {
  tab = start_practising(5, 5)
  play(tab, "vvvvvv" + "^^^^^^" + "^^")
  tab.click("Pause")
  count_in(tab, "Start over")
  expect gauges(tab) == ["59%", "8 of 8", "0", "0 of 0"]
  expect last_lap(tab).starts_with("Lap 1:")
  play(tab, "vvvvvv")
  expect last_lap(tab) == "Lap 2: 4 of 4 notes 36 pints, old hand 36"
}

test "after a slow, paused and restarted practice, Play is the whole tune at full speed" {
  set_time_limit(3m)
  tab = pause_at_half_speed()
  count_in(tab, "Start over", step: 540ms)
  expect gauges(tab) == ["59%", "8 of 8", "0", "0 of 0"]
  expect numbers(tab, ".bead", "transform") == [24 * 32, 188]
  tab.click("Stop practising")

  count_in(tab)
  expect tab.count(css(".count-in")) == 0 and gauges(tab) == ["50%", "8 of 8", "0", "0 of 0"]
  play(tab, waltz_route)
  wait(2s)
  expect tab.texts(css(".earned b"))
    == ["Played to the end", "96 of 96 notes right", "394 pints pumped"]
  expect dances_with_stars(tab, 3) == 1
}

test "changing the bars or the speed in a pause begins again at lap 1" {
  (field, value, step, subtitle) = each(
    ("First bar", "4", 270ms, "Lap 1, bars 4 to 5 at 100%"),
    ("Last bar", "6", 270ms, "Lap 1, bars 5 to 6 at 100%"),
    ("Speed", "50%", 540ms, "Lap 1, bar 5 at 50%"),
  )
  tab = start_practising(5, 5)
  play(tab, "vvvvvv" + "^^^^^^" + "vvv")
  tab.press("escape")
  expect tab.is_visible("Taking a breather in lap 2")
  tab.focus(field)
  tab.type(field, value)
  expect tab.is_focused(field) and last_lap(tab) == ""
  count_in(tab, "Carry on", step: step)
  expect tab.texts(css(".gauges p")) == [subtitle] and tab.count(css(".count-in")) == 0
  expect gauges(tab)[1..] == ["8 of 8", "0", "0 of 0"]
}

test "the chalk marks can be switched in a pause, which leaves the lap as it was" {
  tab = pause_at_half_speed()
  before = gauges(tab)
  tab.click("Chalk marks")
  tab.click("Carry on")
  expect tab.count(css(".chalk")) == 1 and gauges(tab) == before
}

test "Escape carries on even from a field, and the keys then work the bellows" {
  tab = pause_at_half_speed()
  tab.focus("Speed")
  tab.press("escape")
  tab.key_down("down")
  expect is_playing(tab) and is_pushing(tab)
}

test "the old hand plays one lap at the chosen speed, and then the choice comes back" {
  tab = open_waltz()
  choose_bars(tab, 32, 32, speed: "75%")
  count_in(tab, "Watch the old hand", step: 360ms)
  expect tab.texts(css(".gauges p")) == ["The old hand, bar 32 at 75%"]
  wait(2150ms)
  catch_up(tab)
  expect is_pushing(tab) and not tab.is_visible("First bar")
  wait(110ms)
  expect last_lap(tab) == "Old hand: 1 of 1 notes 36 pints"
  expect choice(tab) == "32 to 32, three_quarters"
  expect Speaker.make.calls.all(call => call.args.effect is :count | :stomp)

  count_in(tab, "Start practising", step: 360ms)
  play(tab, "vvvvvv", step: 360ms)
  expect last_lap(tab) == "Lap 1: 1 of 1 notes 36 pints, old hand 36"
}

test "a paused lap is as it was left, whether the old hand finishes or is stopped" {
  tab = pause_at_half_speed()
  tab.click("Watch the old hand")
  wait(5s)

  // Its own Start over mustn't hand it the whole tune.
  tab.press("escape")
  tab.click("Start over")
  if each(true, false) { tab.click("Stop watching") } else { wait(540ms * 31) }
  expect choice(tab) == "5 to 8, half"
  count_in(tab, "Carry on", step: 540ms)
  play(tab, bars_5_to_8[8..], step: 540ms)
  expect last_lap(tab) == "Lap 1: 13 of 13 notes 73 pints, old hand 73"
}

test "a lost dance's drawing comes back after the old hand's lap" {
  tab = open_waltz()
  count_in(tab)
  wait(8s)
  choose_bars(tab, 2, 2)
  tab.click("Watch the old hand")
  wait_steps(13)
  expect choice(tab) == "2 to 2, full"
  expect tab.texts(css("figcaption span")) == ["8 pints in 1 stroke", "394 pints in 29 strokes"]
}

test "a lost dance's drawing comes back after Stop watching too, until Stop practising" {
  tab = open("/?dance=waltz&tune=5")
  count_in(tab)
  wait(10s)
  tab.click("Practise")
  expect choice(tab) == "1 to 4, three_quarters"
  tab.click("Watch the old hand")
  wait(3s)
  tab.click("Stop watching")
  expect choice(tab) == "1 to 4, three_quarters"
  expect tab.texts(css("figcaption span")) == ["8 pints in 1 stroke", "561 pints in 21 strokes"]
  tab.click("Stop practising")
  expect tab.is_visible("Play") and gauges(tab) == ["50%", "8 of 8", "0", "0 of 0"]
  expect not tab.is_visible(css(".review"))
}

test "leaving the old hand's lap for another dance leaves nothing to come back to" {
  tab = pause_at_half_speed()
  tab.click("Watch the old hand")
  tab.click(css("[role=tab]", showing: "Jig"))
  tab.click("Watch the old hand")
  tab.click("Stop watching")
  expect tab.is_visible("Play") and gauges(tab) == ["50%", "8 of 8", "0", "0 of 0"]
}

type Stage = choosing | counted_in | mid_lap | paused | watching | watched

// The last bar is where a real dance would finish, and earn a star.
test "wherever practice is left, no stars are saved and the next dance plays as ever" {
  set_time_limit(3m)
  tab = open_waltz()
  choose_bars(tab, 32, 32, speed: "75%")
  stage = each(Stage.all)
  if stage != :choosing {
    count_in(tab, "Start practising", step: 360ms)
    play(tab, if stage == :counted_in { "vvvvvv^" } else { "vvvvvv^^^^^^^^" }, step: 360ms)
    expect last_lap(tab).starts_with("Lap 1:")
  }

  if stage is :paused | :watching | :watched { tab.click("Pause") }
  if stage is :watching | :watched { tab.click("Watch the old hand") }
  if stage == :watching { tab.click("Stop watching") }
  if stage == :watched { wait(5s) }
  tab.click("Stop practising")
  expect has_no_stars(tab)

  // app.tests works out these figures, for a page that has just been opened.
  count_in(tab)
  play(tab, "vvv^^^^^^^^^")
  expect gauges(tab) == ["50%", "7 of 8", "18", "6 of 7"]
  wait(8s)
  expect tab.is_visible("The last dancer went home")
}

test "the old hand gets through the whole of the longest tunes, on time" {
  set_time_limit(3m)
  (dance, bars, step) = each((Dance.polka, 64, 234ms), (Dance.reel, 32, 186ms))
  gig = Gig(dance, 1)
  tab = open("/?dance={dance.name}&tune=1", frame_rate: 5)
  choose_bars(tab, 1, bars)
  tab.click("Watch the old hand")
  wait(step * (8 + 255))
  expect last_lap(tab) == ""
  wait(1s)
  expect last_lap(tab)
    == "Old hand: {gig.notes.size} of {gig.notes.size} notes {pints(gig.old_hand.pumped)} pints"
}
