// Turns sounds into Web Audio nodes.
import browser
import random
import ./sound { Sound }
import ./timbre { Layer, layers }

const silence = 0.0005

pub type Synth { context: BaseAudioContext, output: GainNode, noise: AudioBuffer }

pub fn Synth.new(context: BaseAudioContext) -> Synth {
  output = GainNode(context, gain: 0.6)
  limiter = DynamicsCompressorNode(context, threshold: -8, knee: 6, ratio: 12, attack: 0.002)
  output.connect(limiter)
  limiter.connect(context.destination)

  var rng = random.new(0)
  noise = AudioBuffer(length: 32768, sample_rate: context.sample_rate)
  noise.copy_to_channel(List.filled_by(32768, _ => F32(rng.float() * 2.0 - 1.0)), 0)
  Synth { context, output, noise }
}

// `start` is a time on the context's own clock.
pub fn Synth.play(self, sound: Sound, start: F64) {
  panner = StereoPannerNode(@context, pan: sound.pan)
  panner.connect(@output)
  frequency = 440.0 * (F64(sound.pitch - 69) / 12.0).exp2()

  for layer in layers(sound.voice) {
    (attack, held) = if layer.is_blown { (0.02, sound.seconds * 0.7) } else { (0.003, 0.0) }
    end = start + attack + held + layer.decay
    peak = max(layer.volume * sound.volume, silence)

    envelope = GainNode(@context, gain: 0)
    envelope.gain.set_value_at_time(0, start)
    envelope.gain.linear_ramp_to_value_at_time(peak, start + attack)
    envelope.gain.set_value_at_time(peak, start + attack + held)
    envelope.gain.exponential_ramp_to_value_at_time(silence, end)
    envelope.connect(panner)
    @source(layer, frequency * layer.ratio, start, end).connect(envelope)
  }
}

fn Synth.source(self, layer: Layer, frequency: F64, start: F64, end: F64) -> AudioNode {
  if layer.wave == :noise {
    hiss = AudioBufferSourceNode(@context, buffer: @noise, loop_value: true)
    filter = BiquadFilterNode(@context, type: :bandpass, q: 1.5)
    slide(filter.frequency, layer, frequency, start)
    hiss.connect(filter)
    run(hiss, start, end)
    return filter
  }

  tone = OscillatorNode(@context)
  if layer.wave == :triangle { tone.type = :triangle }
  if layer.wave == :square { tone.type = :square }
  slide(tone.frequency, layer, frequency, start)
  if layer.trill > 0.0 { @waver(tone.detune, layer.trill, start, end) }
  run(tone, start, end)
  tone
}

// A faster trill is a wider one too, which turns a vibrato into the rattle of a pea.
fn Synth.waver(self, cents: AudioParam, rate: F64, start: F64, end: F64) {
  wobble = OscillatorNode(@context, frequency: rate)
  width = GainNode(@context, gain: rate * 3.0)
  wobble.connect(width)
  width.connect(cents)
  run(wobble, start, end)
}

fn slide(param: AudioParam, layer: Layer, frequency: F64, start: F64) {
  param.set_value_at_time(frequency * layer.bend, start)
  param.exponential_ramp_to_value_at_time(frequency, start + layer.decay * 0.25)
}

fn run(source: AudioScheduledSourceNode, start: F64, end: F64) {
  source.start(start)
  source.stop(end)
}
