import test_tabs { css, wait }

import ./page_helpers { Earpiece, choose_bars, count_in, numbers, open_waltz, play }
import ./speaker { Speaker }

with test_tabs, Speaker = Earpiece {}

test "the notes are shown in order, each with the direction that it needs" {
  tab = open_waltz()
  expect tab.texts(css(".note"))[..8] == ["B", "G", "E", "C♯", "G", "C♯", "B", "G"]
  expect tab.texts(css(".note.push")).all(letter => letter == "D" or letter == "F♯")
  expect tab.texts(css(".note.pull"))[..4] == ["G", "C♯", "G", "C♯"]
  expect tab.texts(css(".note.either"))[..4] == ["B", "E", "B", "E"]
  expect tab.count(css(".note.push")) > 0 and tab.count(css(".either .band")) == 0

  // The fifth note starts at step 6 and lasts 3 steps, and a step is 32 wide.
  expect numbers(tab, ".note:nth-of-type(5)", "transform") == [192]
  expect numbers(tab, ".note:nth-of-type(5) .band", "width") == [96]

  // The first note is a high B, which is drawn nine notes of the scale above the fifth, a low G.
  expect numbers(tab, ".note:nth-of-type(1) > g", "transform") == [16, 28]
  expect numbers(tab, ".note:nth-of-type(5) > g", "transform") == [16, 64]
}

test "the bars are numbered from 1, each just after its line" {
  tab = open_waltz()

  // The roll reaches 64 steps ahead, of which the count-in takes six.
  expect tab.texts(css(".bar-number")) == List.filled_by(10, i => "{i + 1}")
  expect numbers(tab, ".scroll > text:nth-of-type(3)", "x") == [2 * 6 * 32 + 5]
}

// The lane runs from 272, when shut, up to 104, so a step of air is 12 high.
test "the track follows the strokes, and the forecast ends where the air will" {
  tab = open_waltz()
  expect numbers(tab, ".bead", "transform") == [0, 188]
  count_in(tab)
  play(tab, "vv^^^^")
  expect numbers(tab, ".bead", "transform") == [192, 164]
  expect numbers(tab, ".scroll", "transform") == [140 - 192]
  expect numbers(tab, ".leg.lifting", "d") == [160, 176, 192, 164]
  expect numbers(tab, ".forecast", "d") == [192, 164, 352, 104]

  tab.key_down("space")
  expect numbers(tab, ".out-of-air", "transform") == [480, 272]
  expect numbers(tab, ".first-water", "transform") == [288, 200]
}

test "a wrong note is marked, and so are those that had no air" {
  tab = open_waltz()
  count_in(tab)
  play(tab, "vvv^")
  expect tab.texts(css(".note.wrong")) == ["G"]
  expect tab.texts(css(".note.right")) == ["B", "E"]
  expect not tab.is_visible("Out of air! Hold")

  // The bellows are fully open at step 13, which is halfway through a G.
  play(tab, "^".repeat(12))
  expect tab.is_visible("Out of air! Hold")
  expect tab.texts(css(".note.silent")) == ["G", "E"]
}

test "in practice, the notes outside the passage fade, and verdicts land on its own" {
  tab = open_waltz()
  choose_bars(tab, 5, 5)
  expect tab.texts(css(".note:not(.left-out)")) == ["D", "B", "D", "E"]
  count_in(tab, "Start practising")
  play(tab, "vvv^")
  expect tab.texts(css(".note.right")) == ["D", "B"] and tab.texts(css(".note.wrong")) == ["D"]
  expect numbers(tab, ".note.wrong", "transform") == [27 * 32]
}

// The old hand turns just as bar 6 starts, but it's still the push that can be carried on.
test "a lap's count-in shows the stroke that's under way, whatever is held" {
  (bar, words) = each((1, "At rest"), (2, "▲ Pulling"), (5, "▼ Pushing"), (6, "▼ Pushing"))
  tab = open_waltz()
  choose_bars(tab, bar, bar)
  tab.click("Start practising")
  expect tab.texts(css(".under-way")) == [words]
  tab.key_down("space")
  expect tab.texts(css(".under-way")) == [words]
  wait(2s)
  expect tab.count(css(".under-way")) == 0
}

test "the stroke that a lap carries on is drawn as already lifting, but its pints start afresh" {
  tab = open_waltz()
  tab.click("Chalk marks")
  choose_bars(tab, 5, 5)
  expect numbers(tab, ".chalk", "points") == [18 * 32, 116, 30 * 32, 260]
  count_in(tab, "Start practising")
  play(tab, "vv")
  expect numbers(tab, ".leg.lifting", "d") == [21 * 32, 152, 26 * 32, 212]
  expect tab.texts(css(".bead text")) == ["+8"]
}
