// Makes the game's sounds with Web Audio, from nothing but oscillators and noise.
import browser
import random

import ./wiring { Rig }
import ./speaker { Effect, Hand, Speaker }
import ./timing { Cue, cue }
import ./voicing { hertz }

// A melody note has two reeds, which are tuned this many cents either side of it so that they beat.
const tremolo_cents = 6.0

data Voice { hand: Hand, envelope: GainNode, reeds: List<OscillatorNode> }

var rig: Rig? = none
var volume = 1.0
var voices: List<Voice> = []
var last_cue: Cue? = none

pub data Synth {}

pub Synth is Speaker {
  fn wake(self) { wake_rig() }

  fn set_muted(self, is_muted: Bool) {
    set_volume(if is_muted { 0.0 } else { 1.0 })
  }

  fn press(self, hand: Hand, reeds: List<Int>, time: F64) { change_reeds(hand, reeds, time) }
  fn make(self, effect: Effect, time: F64) { make_noise(effect, time) }
  fn pour(self, gush: F64) { set_water(gush) }
}

action wake_rig() {
  restart if running

  if @rig is none and window.supports("AudioContext") { @rig = Rig(AudioContext(), @volume) }
  made = @rig else return
  await made.context.resume() catch _ {}
}

fn audio_time(context: AudioContext, time: F64) -> F64 {
  now = Cue { game: window.performance.now() / 1000.0, audio: context.current_time }
  next = cue(time / 1000.0, now, @last_cue)
  @last_cue = next
  next.audio
}

fn change_reeds(hand: Hand, reeds: [Int], time: F64) {
  made = @rig else return
  at = audio_time(made.context, time)
  for voice in @voices {
    if voice.hand == hand { release(voice, at) }
  }

  @voices.retain(voice => voice.hand != hand)
  if not reeds.is_empty() { @voices.push(strike(made, hand, reeds, at)) }
}

fn strike(made: Rig, hand: Hand, reeds: [Int], at: F64) -> Voice {
  level = if hand == :right { 0.17 } else { 0.2 / F64(reeds.size).pow(0.85) }
  tunings: List<F64> = if hand == :right { [-tremolo_cents, tremolo_cents] } else { [0.0] }
  envelope = GainNode(made.context, gain: 0)
  envelope.gain.set_target_at_time(level, at, 0.008)
  envelope.connect(made.reed_box)

  var oscillators = List<OscillatorNode>()
  for reed in reeds {
    for cents in tunings {
      oscillator = OscillatorNode(
        made.context,
        frequency: hertz(reed),
        detune: cents,
        periodic_wave: made.reed_wave,
      )
      oscillator.connect(envelope)
      oscillator.start(at)
      oscillators.push(oscillator)
    }
  }

  Voice { hand, envelope, reeds: oscillators }
}

fn release(voice: Voice, at: F64) {
  voice.envelope.gain.set_target_at_time(0, at, 0.012)
  for reed in voice.reeds { reed.stop(at + 0.1) }
}

fn set_volume(level: F64) {
  @volume = level
  made = @rig else return
  made.volume.gain.set_target_at_time(level, made.context.current_time, 0.01)
}

fn set_water(gush: F64) {
  made = @rig else return
  made.water.gain.set_target_at_time(0.3 * gush.sqrt(), made.context.current_time, 0.06)
}

fn make_noise(effect: Effect, time: F64) {
  made = @rig else return
  at = audio_time(made.context, time)
  match effect {
    :count => burst(made, at, around: 1800.0, level: 1.2, seconds: 0.07)
    :stomp => burst(made, at, around: 110.0, level: 2.2, seconds: 0.14)
    :wave => burst(made, at, around: 420.0, level: 1.4, seconds: 1.9)
    :applause => applaud(made, at)
  }
}

fn applaud(made: Rig, at: F64) {
  var rng = random.new(2)
  for _ in 0..70 {
    delay = 2.2 * rng.float().pow(1.5)
    around = 1100.0 + 1500.0 * rng.float()
    burst(made, at + 0.15 + delay, around: around, level: 0.8 - 0.3 * delay, seconds: 0.06)
  }
}

fn burst(made: Rig, at: F64, around: F64, level: F64, seconds: F64) {
  source = AudioBufferSourceNode(made.context, buffer: made.noise)
  filter = BiquadFilterNode(made.context, type: :bandpass, frequency: around, q: 0.9)
  envelope = GainNode(made.context, gain: 0)
  envelope.gain.set_value_at_time(level, at)
  envelope.gain.exponential_ramp_to_value_at_time(0.001, at + seconds)
  source.connect(filter)
  filter.connect(envelope)
  envelope.connect(made.room)
  source.start(at)
  source.stop(at + seconds)
}
