// Decides what's sounding at each tick.
import ./bellows { ticks_per_step }
import ./chart { BassKey, Key }
import ./dance { Dance, LeftHand }
import ./performance { Performance }

// The fingers lift just before a note ends, so that a repeated note is heard twice.
const melody_gap = 5
const left_hand_gap = 18

// Reeds are given by their pitch in semitones.
pub data Voicing { right_hand: List<Int> = [], left_hand: List<Int> = [] }

// What sounds during the tick that has just been played.
pub fn voicing(performance: Performance, dance: Dance, bass_key: BassKey) -> Voicing {
  spec direction = performance.bellows.direction
  spec held = bass_key.chord(direction)
  claim if performance.heard is none { result == Voicing {} }

  // This is rule 1: any pitch of the melody is on the chart for the way that the bellows are going.
  claim every reed in result.right_hand {
    any key: Key { key.pitch(direction).midi == reed }
  }

  // While there's air, the right hand sounds for all of a note but its last five ticks.
  claim if performance.heard is some(heard) {
    result.right_hand == if is_between_notes(performance) { [] } else { [heard.midi] }
  }

  // The left hand keeps to the dance's pattern.
  claim if performance.heard is not none {
    match left_hand_part(dance, performance.tick - 1) {
      :bass => result.left_hand == [held.bass]
      :chord => result.left_hand == [held.root, held.third, held.fifth]
      :rest => result.left_hand.is_empty()
    }
  }

  pitch = performance.heard else return Voicing {}
  step = (performance.tick - 1) / ticks_per_step
  ticks_left = (step + 1) * ticks_per_step - performance.tick
  is_lifted = performance.tune.ends_note(step) and ticks_left < melody_gap
  chord = bass_key.chord(performance.bellows.direction)
  Voicing {
    right_hand: if is_lifted { [] } else { [pitch.midi] },
    left_hand: match left_hand(dance, step, ticks_left) {
      :bass => [chord.bass]
      :chord => chord.reeds()
      :rest => []
    },
  }
}

fn left_hand(dance: Dance, step: Int, ticks_left: Int) -> LeftHand {
  pattern = dance.oom_pah()
  now = pattern[step % pattern.size]
  is_lifted = pattern[(step + 1) % pattern.size] != now and ticks_left < left_hand_gap
  if is_lifted { :rest } else { now }
}

// These two have their own numbers, so that a wider gap in the code can't pass for a lifted finger.
spec fn is_between_notes(performance: Performance) -> Bool {
  latest = performance.tick - 1
  latest % 60 >= 55 and performance.tune.ends_note(latest / 60)
}

// Each part of the pattern is let go 18 ticks before the next one is due.
spec fn left_hand_part(dance: Dance, tick: Int) -> LeftHand {
  pattern = dance.oom_pah()
  now = pattern[tick / 60 % pattern.size]
  if now == pattern[(tick + 18) / 60 % pattern.size] { now } else { :rest }
}

pub fn hertz(reed: Int) -> F64 { 440.0 * 2.0.pow(F64(reed - 69) / 12.0) }
