// Which bars are worth practising after a dance.
import ./gig { Gig }
import ./passage { Bars }
import ./performance { Performance }

const length = 4

pub const first_bars = Bars { first: 1, last: length }

pub fn after(gig: Gig, performance: Performance) -> Bars {
  var spoiled = List.filled(gig.bar_count(), 0)
  for i, verdict in performance.verdicts {
    if verdict != :right { spoiled[gig.notes[i].start / gig.dance.bar] += 1 }
  }

  worst_bars(spoiled, last_played: performance.tick.ceil_div(gig.dance.bar_ticks()))
}

// `spoiled` has a count of notes for each bar of the tune.
fn worst_bars(spoiled: [Int], last_played: Int) -> Bars {
  var last = max(length, last_played), most = 0
  for end in length..=spoiled.size {
    count = spoiled[end - length..end].sum()
    if count > most {
      last = end
      most = count
    }
  }

  Bars { first: last - length + 1, last }
}
