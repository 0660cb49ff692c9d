// All that the game asks of the loudspeaker. Times are in milliseconds, on the frames' clock.

pub type Hand = right | left

// These are noise, so that every pitch that's heard comes from the accordion.
pub type Effect = count | stomp | applause | wave

pub port Speaker {
  // A browser allows sound only after a click or a key press, so this has to follow one.
  wake()
  set_muted(is_muted: Bool)

  // Replaces whatever this hand was sounding.
  press(hand: Hand, reeds: List<Int>, time: F64)
  make(effect: Effect, time: F64)

  // The water from the pipe, from 0 to 1.
  pour(gush: F64)
}
