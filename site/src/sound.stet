// The game's sounds, which are all made on the spot.
import browser
import random
import ./progress

// A browser allows sound only after a click or a key press, so this is made for the first one.
var audio: AudioContext? = none

// A pentatonic scale, so that any run of notes sounds well.
const scale = [523.25, 587.33, 659.25, 783.99, 880.0, 1046.5]

pub fn plant() { tone(420.0, 300.0, 0.07, 0.12) }
pub fn refuse() { tone(170.0, 120.0, 0.18, 0.16) }
pub fn lift() { hiss(1800.0, 0.4, 0.04) }

pub fn land() {
  tone(130.0, 50.0, 0.2, 0.35)
  hiss(700.0, 0.35, 0.16)
}

// Each beetle that goes home sounds one note higher than the one before.
pub fn arrive(already_home: Int, now_home: Int) {
  for beetle in already_home..now_home {
    pitch = scale[beetle % scale.size]
    tone(pitch / 2.0, pitch, 0.25, 0.14, delay: F64(beetle - already_home) * 0.08)
  }
}

pub fn win() {
  for i, note in [0, 2, 3, 5] {
    tone(scale[note], scale[note], 0.9, 0.1, delay: 0.3 + F64(i) * 0.12)
  }
}

fn speaker() -> AudioContext? {
  if progress.is_muted or not window.supports("AudioContext") { return none }
  if @audio is none { @audio = AudioContext() }
  @audio
}

fn tone(from: F64, to: F64, seconds: F64, loudness: F64, delay: F64 = 0.0) {
  context = speaker() else return
  start = context.current_time + delay
  source = OscillatorNode(context, type: :triangle)
  source.frequency.set_value_at_time(from, start)
  source.frequency.exponential_ramp_to_value_at_time(to, start + seconds / 2.0)
  source.connect(fade(context, start, seconds, loudness))
  source.start(start)
  source.stop(start + seconds)
}

// Sliding sand is noise, with only the pitches near this one left in.
fn hiss(pitch: F64, seconds: F64, loudness: F64) {
  context = speaker() else return
  length = (context.sample_rate * seconds).to_int_clamped(1, 100_000)
  buffer = context.create_buffer(1, length, context.sample_rate)
  var grains = random.new(1)
  buffer.copy_to_channel(
    Float32Array(List.filled_by(length, _ => F32(grains.float() * 2.0 - 1.0))),
    0,
  )
  source = AudioBufferSourceNode(context, buffer: buffer)
  filter = BiquadFilterNode(context, type: :bandpass, frequency: pitch)
  source.connect(filter)
  filter.connect(fade(context, context.current_time, seconds, loudness))
  source.start()
}

fn fade(context: AudioContext, start: F64, seconds: F64, loudness: F64) -> GainNode {
  volume = GainNode(context)
  volume.gain.set_value_at_time(loudness, start)
  volume.gain.exponential_ramp_to_value_at_time(0.001, start + seconds)
  volume.connect(context.destination)
  volume
}
