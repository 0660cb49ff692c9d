// The three stars that a dance can earn.
import ./bellows { drops_per_pint, pints }
import ./gig { Gig }
import ./performance { Performance }

pub type Star = finish | melody | water

// The second star takes 95% of the notes.
pub fn notes_needed(gig: Gig) -> Int { (gig.notes.size * 95).ceil_div(100) }

// The third takes 90% of the old hand's whole pints, rounded down to a whole pint.
pub fn pints_needed(gig: Gig) -> Int { pints(gig.old_hand.pumped) * 90 / 100 }

pub fn earned(gig: Gig, performance: Performance) -> List<Star> {
  spec is_finished = performance.ending() == :finished
  spec right_notes = performance.verdicts.count(verdict => verdict == :right)
  spec own_pints = performance.pumped / drops_per_pint
  spec old_hands_pints = gig.old_hand.pumped / drops_per_pint
  claim result.has(:finish) == is_finished
  claim result.has(:melody) == (is_finished and right_notes * 100 >= gig.notes.size * 95)

  // The rounding forgives a player who is short of 90% by less than a pint.
  claim result.has(:water) == (is_finished and (own_pints + 1) * 100 > old_hands_pints * 90)

  if performance.ending() != :finished { return [] }
  Star.all.filter(star => match star {
    :finish => true
    :melody => performance.right_notes() >= notes_needed(gig)
    :water => pints(performance.pumped) >= pints_needed(gig)
  })
}
