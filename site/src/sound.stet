// The office's noises, which are all synthesized.
import browser
import random
import storage

pub type Noise = whoosh | click | clatter | pop | bell | grumble

const noise_rate = 22_050

live saved_mute = storage.slot("meddling-tubes-muted", false)
pub live is_muted = @saved_mute.value

// A browser allows sound only after a click or a key press, so this is made for the first noise.
var audio: AudioContext? = none
var noise_buffer: AudioBuffer? = none

pub fn toggle_mute() { @saved_mute.set(not @is_muted) }

pub fn play(noise: Noise) {
  if @is_muted or not window.supports("AudioContext") { return }
  if @audio is none { @audio = AudioContext() }
  context = @audio else return
  match noise {
    :whoosh =>
      hiss(context, Sweep { from: 350.0, to: 1500.0, attack: 0.2, seconds: 0.6, volume: 0.25 })
    :click => tone(context, Sweep { from: 900.0, to: 500.0, seconds: 0.06 })
    :clatter => for tap in 0..3 {
      hiss(context, Sweep {
        from: 2600.0,
        to: 1800.0,
        delay: 0.15 + 0.14 * F64(tap),
        seconds: 0.06,
        volume: 0.5,
      })
    }
    :pop => {
      tone(context, Sweep { from: 420.0, to: 50.0, seconds: 0.2, volume: 0.3 })
      hiss(context, Sweep { from: 1800.0, to: 300.0, seconds: 0.4, volume: 0.6 })
    }
    :bell => for i, pitch in [1047.0, 1319.0, 1568.0] {
      tone(context, Sweep { from: pitch, to: pitch, delay: 0.09 * F64(i), seconds: 1.0 })
    }
    :grumble => tone(context, Sweep { from: 220.0, to: 150.0, seconds: 0.45, volume: 0.2 })
  }
}

// A sound that slides from one pitch to another as it dies away. The pitches are in hertz.
data Sweep {
  from: F64,
  to: F64,
  delay: F64 = 0.0,
  attack: F64 = 0.005,
  seconds: F64,
  volume: F64 = 0.1,
}

fn tone(context: AudioContext, sweep: Sweep) {
  start = context.current_time + sweep.delay
  source = OscillatorNode(context, type: :triangle)
  slide(source.frequency, sweep, start)
  source.connect(envelope(context, sweep, start))
  source.start(start)
  source.stop(start + sweep.seconds)
}

// Rushing air is white noise through a narrow filter.
fn hiss(context: AudioContext, sweep: Sweep) {
  start = context.current_time + sweep.delay
  if @noise_buffer is none { @noise_buffer = white_noise(context) }
  source = AudioBufferSourceNode(context, buffer: @noise_buffer)
  filter = BiquadFilterNode(context, type: :bandpass)
  slide(filter.frequency, sweep, start)
  source.connect(filter)
  filter.connect(envelope(context, sweep, start))
  source.start(start)
  source.stop(start + sweep.seconds)
}

// This lasts for one second.
fn white_noise(context: AudioContext) -> AudioBuffer {
  var rng = random.new(1)
  samples = List.filled_by(noise_rate, _ => F32(rng.float() * 2.0 - 1.0))
  buffer = context.create_buffer(1, samples.size, noise_rate)
  buffer.copy_to_channel(samples, 0)
  buffer
}

fn slide(pitch: AudioParam, sweep: Sweep, start: F64) {
  pitch.set_value_at_time(sweep.from, start)
  pitch.exponential_ramp_to_value_at_time(sweep.to, start + sweep.seconds)
}

fn envelope(context: AudioContext, sweep: Sweep, start: F64) -> GainNode {
  node = GainNode(context, gain: 0.0)
  node.gain.set_value_at_time(0.0, start)
  node.gain.linear_ramp_to_value_at_time(sweep.volume, start + sweep.attack)
  node.gain.exponential_ramp_to_value_at_time(0.001, start + sweep.seconds)
  node.connect(context.destination)
  node
}
