// A few bars of a tune, taken up where the old hand reaches them.
import ./gig { Gig }
import ./performance { Performance }

// Bars count from 1, and both ends are played.
pub data Bars { first: Int, last: Int } where 1 <= first <= last

pub fn Bars.has(self, bar: Int) -> Bool { @first <= bar <= @last }

pub fn Bars.in_words(self) -> Text {
  if @first == @last { "bar {@first}" } else { "bars {@first} to {@last}" }
}

pub type Passage {
  pub readonly bars: Bars,
  // How every lap starts.
  pub readonly opening: Performance,
  // The notes of the tune that come before it.
  pub readonly notes_before: Int,
  // The old hand's lap.
  pub readonly old_hand: Performance,
}
  // A lap starts as the old hand gets there, with a full floor and nothing counted.
  claim @opening.is_on_route() and @opening.crowd.dancers == 8
  claim @opening.pumped == 0 and @opening.verdicts.is_empty()

  // The old hand's lap is flawless, and lifts what that stretch of the whole tune does.
  claim @old_hand.silent_ticks == 0 and every verdict in @old_hand.verdicts { verdict == :right }
  claim identical(@old_hand.tune, @opening.tune) and @old_hand.has_kept_route(@opening)

  // A lap takes some time, and so it can't miss its end.
  claim @opening.tick < @old_hand.tick

pub fn Passage.new(gig: Gig, bars: Bars) -> Passage {
  require bars.last <= gig.bar_count()
  claim result.bars == bars
  claim identical(result.opening.tune, gig.old_hand.tune)
    and result.opening.leak == gig.old_hand.leak
  claim result.opening.tick == (bars.first - 1) * gig.dance.bar * 60
  claim result.old_hand.tick == bars.last * gig.dance.bar * 60

  var lead_up = gig.begin()
  lead_up.follow_route(until: (bars.first - 1) * gig.dance.bar_ticks())
  opening = lead_up.taken_over()
  var old_hand = opening
  old_hand.follow_route(until: bars.last * gig.dance.bar_ticks())
  Passage { bars, opening, notes_before: lead_up.verdicts.size, old_hand }
}

// A lap can't be lost, so nothing ends it but its last bar.
pub fn Passage.is_played(self, lap: Performance) -> Bool { lap.tick == @old_hand.tick }
