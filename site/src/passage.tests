import ./bellows { pints }
import ./cellar { brim }
import ./dance { Dance }
import ./gig { Number }
import ./tune_helpers { strokes }
import ./performance { Stroke }

fn waltz_bars(first: Int, last: Int) -> Passage { Passage(Gig(:waltz, 2), Bars { first, last }) }

fn played(passage: Passage, arrows: Str) -> Performance {
  var lap = passage.opening
  for direction in strokes(arrows.replace(" ", "")) {
    for _ in 0..60 {
      expect not passage.is_played(lap)
      lap.play(direction)
    }
  }

  lap
}

fn figures(lap: Performance) -> Text {
  "{lap.right_notes()} of {lap.verdicts.size}, {pints(lap.pumped)} pints"
}

test "bar 5 starts half open, six eighth notes into a push, with nothing counted" {
  passage = waltz_bars(5, 8)
  opening = passage.opening
  expect (opening.bellows.air, opening.bellows.direction) == (420, :push)
  expect opening.bellows.travel == 6 * 60 and opening.depth * 100 / brim == 59
  expect opening.strokes == [Stroke { direction: :push, start: 18 * 60, air: 780, ticks: 360 }]
  expect figures(opening) == "0 of 0, 0 pints"

  lap = played(passage, "vvvvvv ^^^^^^ ^^^^vv vvvvvv")
  expect passage.is_played(lap) and figures(lap) == "13 of 13, 73 pints"
  expect lap == passage.old_hand
}

test "keeping to the stroke carries it on, and turning starts a new one" {
  passage = waltz_bars(5, 5)
  expect figures(played(passage, "vvvvvv")) == "4 of 4, 36 pints"
  turned = played(passage, "^^^^^^")
  expect figures(turned) == "2 of 4, 4 pints" and turned.crowd.dancers == 6
}

test "bar 1 starts just as the dance does" {
  expect waltz_bars(1, 4).opening == Gig(:waltz, 2).begin()
}

test "a full cellar can be pumped down again, and an empty floor won back" {
  passage = waltz_bars(1, 32)
  var lap = played(passage, "^".repeat(96))
  expect lap.depth == brim and lap.crowd.dancers == 0

  var shallowest = brim
  while not passage.is_played(lap) {
    lap.play(lap.route_direction())
    shallowest = min(shallowest, lap.depth)
  }

  expect shallowest < brim * 95 / 100 and lap.crowd.dancers > 0
}

// The whole tune as the old hand plays it, at each bar line.
fn at_bar_lines(gig: Gig) -> List<Performance> {
  var whole = gig.begin(), moments = List<Performance>()
  for step, direction in gig.old_hand.tune.route {
    if step % gig.dance.bar == 0 { moments.push(whole) }
    for _ in 0..60 { whole.play(direction) }
  }

  moments + [whole]
}

test "any passage goes as it does in the whole tune" (
  dance: Dance,
  number: Number,
  ends: (u8, u8),
) {
  set_time_limit(120s)
  gig = Gig(dance, number)
  moments = at_bar_lines(gig)
  expect moments.size == gig.bar_count() + 1 and moments.last() == gig.old_hand

  (one, other) = (Int(ends.0) % gig.bar_count() + 1, Int(ends.1) % gig.bar_count() + 1)
  bars = Bars { first: min(one, other), last: max(one, other) }
  passage = Passage(gig, bars)
  (before, after) = (moments[bars.first - 1], moments[bars.last])
  expect passage.opening.bellows == before.bellows and passage.opening.depth == before.depth
  expect passage.opening.crowd.dancers == 8
  expect passage.old_hand.pumped == after.pumped - before.pumped
    and passage.old_hand.silent_ticks == 0

  bar_of = gig.notes.map(note => note.start / dance.bar + 1)
  expect passage.notes_before == bar_of.count(bar => bar < bars.first)
  expect passage.old_hand.right_notes() == bar_of.count(bar => bars.first <= bar <= bars.last)
}

test "no note crosses a bar line" {
  gig = Gig(each(Dance.all), each(1..=4))
  expect gig.notes.all(note => note.start % gig.dance.bar + note.length <= gig.dance.bar)
}
