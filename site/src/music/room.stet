// The dome's acoustics, and the short sounds that are made in it. Times are in seconds on the
// context's clock, so the same code can play aloud or make a recording.
import browser
import random
import ../rules/choir { Singer }
import ../rules/night { Hour }

const reverb_seconds = 5.0
const output_level = 0.85

pub type Room {
  pub readonly context: BaseAudioContext,
  input: GainNode,
  wet: GainNode,
  output: GainNode,
  noise: AudioBuffer,
}

pub fn Room.new(context: BaseAudioContext) -> Room {
  input = GainNode(context)
  dry = GainNode(context, gain: 0.6)
  wet = GainNode(context, gain: 0.0)
  reverb = ConvolverNode(context, buffer: reverberation(context))
  limiter = DynamicsCompressorNode(context, threshold: -12, knee: 10, ratio: 8, release: 0.4)
  output = GainNode(context, gain: output_level)
  input.connect(dry).connect(limiter)
  input.connect(reverb).connect(wet).connect(limiter)
  limiter.connect(output).connect(context.destination)
  Room { context, input, wet, output, noise: white_noise(context) }
}

// This comes after the dome, so it also silences the ringing and the echoes that are still to come.
pub fn Room.set_muted(self, is_muted: Bool, time: F64) {
  @output.gain.set_target_at_time(if is_muted { 0.0 } else { output_level }, time, 0.02)
}

// The dome rings more as its echoes grow longer.
pub fn Room.set_hour(self, hour: Hour, time: F64) {
  @wet.gain.set_target_at_time(0.55 + 0.09 * F64(hour.echo_length), time, 0.5)
}

// A node whose sound comes from where this singer stands.
pub fn Room.place_of(self, singer: Singer) -> StereoPannerNode {
  panner = StereoPannerNode(@context, pan: (F64(Int(singer)) - 1.5) * 0.36)
  panner.connect(@input)
  panner
}

// A swell of filtered noise, for a breath or a consonant.
pub fn Room.whisper(self, singer: Singer, hertz: F64, level: F64, time: F64, seconds: F64) {
  source = AudioBufferSourceNode(@context, buffer: @noise)
  band = BiquadFilterNode(@context, type: :bandpass, frequency: hertz, q: 1.4)
  volume = GainNode(@context, gain: 0.0)
  volume.gain.set_value_at_time(0.0, time)
  volume.gain.linear_ramp_to_value_at_time(level, time + seconds * 0.6)
  volume.gain.linear_ramp_to_value_at_time(0.0, time + seconds)
  source.connect(band).connect(volume).connect(@place_of(singer))
  source.start(time)
  source.stop(time + seconds)
}

// A glassy tone that swells and dies away as it crosses the dome. It starts at `side`, which is
// anywhere from -1 at the far left to 1 at the far right, and ends opposite that.
pub fn Room.shimmer(self, hertz: F64, level: F64, side: F64, time: F64) {
  tone = OscillatorNode(@context, frequency: hertz)
  volume = GainNode(@context, gain: 0.0)
  volume.gain.set_target_at_time(level, time, 0.08)
  volume.gain.set_target_at_time(0.0, time + 0.3, 0.4)
  panner = StereoPannerNode(@context)
  panner.pan.set_value_at_time(side, time)
  panner.pan.linear_ramp_to_value_at_time(-side, time + 2.0)
  tone.connect(volume).connect(panner).connect(@input)
  tone.start(time)
  tone.stop(time + 3.5)
}

fn white_noise(context: BaseAudioContext) -> AudioBuffer {
  length = context.sample_rate.to_int_clamped(1, 200_000)
  buffer = context.create_buffer(1, length, context.sample_rate)
  var rng = random.new(1)
  buffer.copy_to_channel(List.filled_by(length, _ => F32(rng.float() * 2.0 - 1.0)), 0)
  buffer
}

fn reverberation(context: BaseAudioContext) -> AudioBuffer {
  length = (reverb_seconds * context.sample_rate).to_int_clamped(1, 1_000_000)
  buffer = context.create_buffer(2, length, context.sample_rate)
  for channel in 0..2 {
    buffer.copy_to_channel(dying_noise(length, channel), channel)
  }

  buffer
}

// What a clap would sound like: noise that dies away, and loses its treble as it does.
fn dying_noise(length: Size, seed: Int) -> List<F32> {
  var samples = List<F32>(), rng = random.new(seed), smoothed = 0.0
  for at in 0..length {
    age = F64(at) / F64(length)
    smoothed += (rng.float() * 2.0 - 1.0 - smoothed) * (0.5 - 0.42 * age)
    samples.push(F32(smoothed * min(age * 120.0, 1.0) * (-6.5 * age).exp()))
  }

  samples
}
