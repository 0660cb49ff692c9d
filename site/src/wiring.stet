// The parts of the audio graph that last as long as the page.
import browser
import random

pub data Rig {
  context: AudioContext,
  volume: GainNode,
  room: AudioNode,
  reed_box: AudioNode,
  reed_wave: PeriodicWave,
  noise: AudioBuffer,
  water: GainNode,
}

pub fn Rig.new(context: AudioContext, level: F64) -> Rig {
  volume = GainNode(context, gain: level)
  limiter = DynamicsCompressorNode(context, threshold: -10, ratio: 8)
  limiter.connect(volume)
  volume.connect(context.destination)

  room = stone_room(context, limiter)
  reed_box = BiquadFilterNode(context, type: :lowpass, frequency: 4200, q: 0.3)
  reed_box.connect(room)
  noise = noise_buffer(context, 2.0, decay: 0.0)
  water = running_water(context, noise, room)
  Rig { context, volume, room, reed_box, reed_wave: reed_wave(context), noise, water }
}

// A free reed chops the air into pulses, which are rich in harmonics and richest in the odd ones.
fn reed_wave(context: AudioContext) -> PeriodicWave {
  harmonics = List.filled_by(28, n => {
    if n == 0 {
      0.0
    } else {
      (if n % 2 == 1 { 1.0 } else { 0.62 }) / F64(n).pow(0.85)
    }
  })

  context.create_periodic_wave(List.filled(harmonics.size, 0.0), harmonics)
}

fn noise_buffer(context: AudioContext, seconds: F64, decay: F64) -> AudioBuffer {
  length = (context.sample_rate * seconds).to_int_clamped(1, 1_000_000)
  buffer = context.create_buffer(2, length, context.sample_rate)
  var rng = random.new(1)
  for channel in 0..2 {
    samples = List.filled_by(length, i => {
      F32((rng.float() * 2.0 - 1.0) * (-decay * F64(i) / F64(length)).exp())
    })

    buffer.copy_to_channel(Float32Array(samples), channel)
  }

  buffer
}

// Returns a node whose input is heard both directly and as a short echo.
fn stone_room(context: AudioContext, output: AudioNode) -> AudioNode {
  input = GainNode(context)
  echo = ConvolverNode(context, buffer: noise_buffer(context, 1.1, decay: 7.0))
  echo_level = GainNode(context, gain: 0.3)
  input.connect(output)
  input.connect(echo)
  echo.connect(echo_level)
  echo_level.connect(output)
  input
}

// Returns the tap. A filter that wobbles at two unrelated rates turns a hiss into a gurgle.
fn running_water(context: AudioContext, noise: AudioBuffer, output: AudioNode) -> GainNode {
  source = AudioBufferSourceNode(context, buffer: noise, loop_value: true)
  filter = BiquadFilterNode(context, type: :bandpass, frequency: 900, q: 1.6)
  for rate in [5.3, 12.7] {
    wobble = OscillatorNode(context, frequency: rate)
    depth = GainNode(context, gain: 260)
    wobble.connect(depth)
    depth.connect(filter.frequency)
    wobble.start()
  }

  tap = GainNode(context, gain: 0)
  source.connect(filter)
  filter.connect(tap)
  tap.connect(output)
  source.start()
  tap
}
