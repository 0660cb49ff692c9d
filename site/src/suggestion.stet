// Which bars are worth practising after a dance.
import ./gig { Gig }
import ./passage { Bars }
import ./performance { Performance }

const length = 4

pub const first_bars = Bars { first: 1, last: length }

pub fn after(gig: Gig, performance: Performance) -> Bars {
  var spoiled = List.filled(gig.bar_count(), 0)
  for i, verdict in performance.verdicts {
    if verdict != :right { spoiled[gig.notes[i].start / gig.dance.bar] += 1 }
  }

  worst_bars(spoiled, last_played: performance.tick.ceil_div(gig.dance.bar_ticks()))
}

// `spoiled` has a count of notes for each bar of the tune.
fn worst_bars(spoiled: [Int], last_played: Int) -> Bars {
  require length <= spoiled.size and last_played <= spoiled.size
  spec is_spoiled = any end in 4..=spoiled.size { in_four_bars(spoiled, end) > 0 }
  claim result.last == result.first + 3 and result.last <= spoiled.size
  claim if not is_spoiled { result.last == max(4, last_played) }

  // No four have more, and all the earlier ones have fewer.
  claim if is_spoiled {
    every end in 4..=spoiled.size {
      in_four_bars(spoiled, end) + (if end < result.last { 1 } else { 0 })
        <= in_four_bars(spoiled, result.last)
    }
  }

  var last = max(length, last_played), most = 0
  for end in length..=spoiled.size {
    invariant 4 <= last <= spoiled.size and most >= 0
    invariant if most == 0 {
      last == max(4, last_played)
    } else {
      last < end and most == in_four_bars(spoiled, last)
    }

    invariant every seen in 4..end {
      in_four_bars(spoiled, seen) + (if most > 0 and seen < last { 1 } else { 0 }) <= most
    }

    count = spoiled[end - length..end].sum()
    if count > most {
      last = end
      most = count
    }
  }

  Bars { first: last - length + 1, last }
}

spec fn in_four_bars(spoiled: [Int], last: Int) -> Int { spoiled[last - 4..last].sum() }
