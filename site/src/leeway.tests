import ./gig { Gig, Number }
import ./performance { rehearse }
import ./player_helpers { by_hand }

type Lag = Int where -60 <= it <= 60

// Few tunes come near the brim at their own leak, so this raises it as far as the check allows.
test "whatever passes the check of the flood can be finished by hand, up to 60 ms early or late" (
  dance: Dance,
  number: Number,
  is_twice: Bool,
  between: Lag,
) {
  set_time_limit(120s)
  once = Gig(dance, number)
  var old_hand = (if is_twice { once.twice_through() else once } else { once }).old_hand
  for rise in [64, 32, 16, 8, 4, 2, 1] {
    harder = rehearse(old_hand.tune, old_hand.leak + rise)
    if check(harder, dance) == :enough { old_hand = harder }
  }

  for ms in [-60, between, 60] { expect by_hand(old_hand, dance, ms).ending() == :finished }
}
