import test_tabs { wait }

import ./page_helpers { Earpiece, count_in, melody_onsets, open_waltz, play, waltz_route }
import ./speaker { Hand }

with test_tabs, Speaker = Earpiece {}

fn presses(hand: Hand) -> List<List<Int>> {
  Speaker.press.calls.filter(call => call.args.hand == hand).map(call => call.args.reeds)
}

fn struck(hand: Hand) -> List<List<Int>> { presses(hand).filter(reeds => not reeds.is_empty()) }

fn is_quiet() -> Bool {
  Hand.all.all(hand => presses(hand).last()?.is_empty() else true)
    and (Speaker.pour.calls.last()?.args.gush else 0.0) == 0.0
}

test "the right strokes sound the tune, over a bass that follows the bellows" {
  tab = open_waltz()
  count_in(tab)
  expect Speaker.make.calls.map(call => call.args.effect) == [:count, :count, :count]
  play(tab, "vv^^^^")

  // That's B G E C♯, over a low D and then two E minor chords.
  expect struck(:right) == [[83], [79], [76], [73]]
  expect struck(:left) == [[38], [52, 55, 59], [52, 55, 59]]
}

test "every note of a whole tune reaches the speaker on time, and so does every oom-pah-pah" {
  set_time_limit(3m)
  tab = open_waltz()
  count_in(tab)
  play(tab, waltz_route)

  notes = Gig(:waltz, 2).notes
  expect struck(:right).flat_map(reeds => reeds) == notes.map(note => note.pitch.midi)

  // A step lasts 270 ms, and a finger lifts 22.5 ms early.
  times = Speaker.press.calls.filter(it => it.args.hand == :right).map(it => it.args.time)
  expect times.size == 2 * 96
  for i, note in notes {
    expect (times[2 * i] - times[0] - F64(270 * note.start)).abs() < 0.01
    expect (times[2 * i + 1] - times[2 * i] + 22.5 - F64(270 * note.length)).abs() < 0.01
  }

  // A bar has a bass and two chords. The bellows turn during bar 19's bass, which changes its reed.
  expect struck(:left).map(reeds => "{reeds.size}").join("")
    == "133".repeat(18) + "1133" + "133".repeat(13)
  expect is_quiet()
}

test "the fingers lift between notes, but not in the middle of a long one" {
  tab = open_waltz()
  count_in(tab)
  play(tab, "^^^")
  expect presses(:right) == [[83], [], [79], []]
}

test "the water is heard only once the pipe is full" {
  tab = open_waltz()
  count_in(tab)
  play(tab, "^^^")
  expect Speaker.pour.calls.all(call => call.args.gush == 0.0)

  // That's one step past priming, of the eleven that a full stroke has.
  play(tab, "^")
  expect Speaker.pour.calls.last()?.args.gush == 60.0 / 660.0
}

test "pushing on a G sounds the A that shares its key, until the bellows turn" {
  tab = open_waltz()
  count_in(tab)
  tab.key_down("space")
  wait(640ms)
  tab.key_up("space")
  wait(100ms)
  expect struck(:right) == [[83], [81], [79]]
}

test "notes are timed by the tune and not by the frames" {
  tab = open_waltz()
  count_in(tab)
  play(tab, "^^^^^^")
  onsets = melody_onsets()
  expect onsets.map(it => (it.time - onsets[0].time).round()) == [0.0, 540.0, 810.0, 1080.0]
}

test "everything falls silent at a limit, and on a pause" {
  tab = open_waltz()
  count_in(tab)
  play(tab, "^^^^^^")
  wait(100ms)
  expect not is_quiet()
  wait(300ms)
  expect is_quiet()

  tab.key_down("space")
  wait(100ms)
  expect not is_quiet()
  tab.press("escape")
  expect is_quiet()
}
