// What every sound goes through on its way out: a small room, and then a limiter.
import browser
import random

// Sounds are connected to `input`. `hiss` is the noise that knocks and scrapes are filtered from.
pub data Mixer { context: AudioContext, input: GainNode, hiss: AudioBuffer }

pub fn Mixer.new() -> Mixer {
  context = AudioContext()
  input = GainNode(context, gain: 0.3)

  // The limiter keeps a chord of all eight bars from distorting.
  limiter = DynamicsCompressorNode(
    context,
    threshold: -9.0,
    knee: 6.0,
    ratio: 20.0,
    attack: 0.001,
    release: 0.06,
  )
  input.connect(limiter)
  limiter.connect(context.destination)

  room = ConvolverNode(context, buffer: noise(context, seconds: 1.0, fade: 7.0))
  echo = GainNode(context, gain: 0.2)
  input.connect(room)
  room.connect(echo)
  echo.connect(limiter)
  Mixer { context, input, hiss: noise(context, seconds: 0.3, fade: 0.0) }
}

fn noise(context: AudioContext, seconds: F64, fade: F64) -> AudioBuffer {
  size = (F64(context.sample_rate) * seconds).to_int_clamped(1, 1_000_000)
  var dice = random.new(1)
  samples =
    List.filled_by(size, i => F32((dice.float() * 2.0 - 1.0) * (-fade * F64(i) / F64(size)).exp()))
  buffer = context.create_buffer(1, size, context.sample_rate)
  buffer.copy_to_channel(samples, 0)
  buffer
}
