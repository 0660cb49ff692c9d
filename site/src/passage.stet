// A few bars of a tune, taken up where the old hand reaches them.
import ./gig { Gig }
import ./performance { Performance }

// Bars count from 1, and both ends are played.
pub data Bars { first: Int, last: Int } where 1 <= first <= last

pub fn Bars.has(self, bar: Int) -> Bool { @first <= bar <= @last }

pub fn Bars.in_words(self) -> Text {
  if @first == @last { "bar {@first}" } else { "bars {@first} to {@last}" }
}

pub type Passage {
  pub readonly bars: Bars,
  // How every lap starts.
  pub readonly opening: Performance,
  // The notes of the tune that come before it.
  pub readonly notes_before: Int,
  // The old hand's lap.
  pub readonly model: Performance,
}

pub fn Passage.new(gig: Gig, bars: Bars) -> Passage {
  require bars.last <= gig.bar_count()

  var lead_up = gig.begin()
  lead_up.follow_plan(until: (bars.first - 1) * gig.dance.bar_ticks())
  opening = lead_up.taken_over()
  var model = opening
  model.follow_plan(until: bars.last * gig.dance.bar_ticks())
  Passage { bars, opening, notes_before: lead_up.verdicts.size, model }
}

// A lap can't be lost, so nothing ends it but its last bar.
pub fn Passage.is_played(self, lap: Performance) -> Bool { lap.tick == @model.tick }
