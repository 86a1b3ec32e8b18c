// The sounds of the ground, all of which are made on the spot.
import browser
import random
import storage

live is_muted = storage.slot("muted", false, shows_notice: false)
pub live is_on = not @is_muted.value

// A browser allows sound only after a press, so this is made for the first one.
var audio: AudioContext? = none
var crowd_noise: AudioBuffer? = none

// A rhythm climbs this scale and comes down again, like a xylophone.
const scale = [262.0, 294.0, 330.0, 392.0, 440.0, 523.0, 440.0, 392.0, 330.0, 294.0]

pub fn toggle() { @is_muted.set(@is_on) }

pub fn dab() { tone(320.0, 620.0, 0.07, 0.09) }

pub fn thump(beat: Size) {
  tone(150.0, 42.0, 0.6, 0.3)

  // A phone's speaker can't play the low note, but can play this knock.
  tone(340.0, 110.0, 0.2, 0.08)
  if beat == 0 { return }
  note = scale[(beat - 1) % scale.size]
  tone(note, note, 0.15, 0.6)
  tone(4.0 * note, 4.0 * note, 0.03, 0.12)
}

pub fn rewind() { tone(900.0, 120.0, 0.08, 0.7) }

pub fn cheer() {
  context = wake() else return
  if @crowd_noise is none { @crowd_noise = noise() }
  now = context.current_time
  crowd = AudioBufferSourceNode(context, buffer: @crowd_noise)
  voices = BiquadFilterNode(context, frequency: 800, q: 0.9, type: :bandpass)
  volume = GainNode(context)
  volume.gain.set_value_at_time(0.0, now)
  volume.gain.linear_ramp_to_value_at_time(0.2, now + 0.4)
  volume.gain.linear_ramp_to_value_at_time(0.0, now + 2.0)
  crowd.connect(voices)
  voices.connect(volume)
  volume.connect(context.destination)
  crowd.start(now)
}

fn noise() -> AudioBuffer {
  var rng = random.new(1)
  samples = List.filled_by(32_000, _ => F32(2.0 * rng.float() - 1.0))
  buffer = AudioBuffer(length: samples.size, sample_rate: 16_000)
  buffer.copy_to_channel(Float32Array(samples), 0)
  buffer
}

fn tone(from_hertz: F64, to_hertz: F64, loudness: F64, seconds: F64) {
  context = wake() else return
  now = context.current_time
  wave = OscillatorNode(context, type: :sine)
  wave.frequency.set_value_at_time(from_hertz, now)
  wave.frequency.exponential_ramp_to_value_at_time(to_hertz, now + seconds)
  volume = GainNode(context)
  volume.gain.set_value_at_time(loudness, now)
  volume.gain.exponential_ramp_to_value_at_time(0.001, now + seconds)
  wave.connect(volume)
  volume.connect(context.destination)
  wave.start(now)
  wave.stop(now + seconds)
}

fn wake() -> AudioContext? {
  if not @is_on { return none }
  if @audio is none and window.supports("AudioContext") { @audio = AudioContext() }
  context = try @audio

  // A finger only unlocks sound when it lifts, so the context may have started out suspended.
  if context.state != :running { resume(context) }
  context
}

action resume(context: AudioContext) {
  overlap if running

  // If the browser refuses, the match goes on in silence.
  await context.resume() catch _ {}
}
