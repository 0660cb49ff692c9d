// A passage that's being played lap after lap.
import ./bellows { pints }
import ./passage { Passage }
import ./performance { Performance }

pub table Speed  | percent: Int {
  full           | 100
  three_quarters | 75
  half           | 50
}

// The old hand's lap has no number.
pub data Score { lap: Int?, right_notes: Int, notes: Int, pints: Int, old_hands_pints: Int }

pub type Practice {
  pub readonly passage: Passage,
  pub readonly speed: Speed,
  pub readonly lap: Int = 1,
  pub readonly last_lap: Score? = none,
}

pub fn Practice.new(passage: Passage, speed: Speed) -> Practice { Practice { passage, speed } }

pub fn Practice.end_lap(edit self, played: Performance, is_own: Bool) {
  @last_lap = Score {
    lap: if is_own { @lap } else { none },
    right_notes: played.right_notes(),
    notes: @passage.old_hand.verdicts.size,
    pints: pints(played.pumped),
    old_hands_pints: pints(@passage.old_hand.pumped),
  }

  if is_own { @lap += 1 }
}
