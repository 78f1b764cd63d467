// Makes the page's sounds with Web Audio. It's behind a port so that tests can listen.
import browser
import random
import ./timbre { Partial }

pub port Speaker {
  ring(partials: [Partial])
  scrape()
}

pub data WebSpeaker {}

pub WebSpeaker is Speaker {
  fn ring(self, partials: [Partial]) {
    out = open_output(:note) else return
    for partial in partials { play_partial(out, partial) }
    play_noise(out, hertz: 900.0, loudness: 0.5, seconds: 0.035)
  }

  fn scrape(self) {
    out = open_output(:scrape) else return
    play_noise(out, hertz: 2400.0 + F64(Random.below(1200)), loudness: 0.3, seconds: 0.22)
  }
}

type Output { context: AudioContext, mix: GainNode, hiss: AudioBuffer }

// A new limiter takes this many seconds to open, from when it's first given a sound. It muffles any
// that starts sooner.
const warm_up = 0.06

var limiter_opens_at: F64? = none

fn start_time(out: Output) -> F64 {
  opening = @limiter_opens_at else (out.context.current_time + warm_up)
  @limiter_opens_at = opening
  max(out.context.current_time, opening)
}

// A browser allows sound only after a click or a key press, so this is made for the first sound.
var output: Output? = none

type Kind = note | scrape

fn open_output(kind: Kind) -> Output? {
  if @output is none and window.supports("AudioContext") { @output = new_output() }
  out = try @output
  if out.context.state == :running { return out }
  wake(out.context)
  Output { ..out, mix: gate_for(out, kind) }
}

// Until the browser lets the output run, its clock stands still, and all that it has been given
// would start at once. So each such sound goes through a gate, which the next one shuts, unless
// they're notes of one chord.
data Waiting { kind: Kind, since: MonotonicTime, gate: GainNode }

var waiting: List<Waiting> = []

const longest_chord = 50ms

fn gate_for(out: Output, kind: Kind) -> GainNode {
  now = Clock.monotonic()
  for earlier in replace(edit @waiting, []) {
    is_in_chord = earlier.kind == :note and now - earlier.since < longest_chord
    if is_in_chord { @waiting.push(earlier) } else { earlier.gate.disconnect() }
  }

  gate = GainNode(out.context)
  gate.connect(out.mix)
  @waiting.push(Waiting { kind, since: now, gate })
  gate
}

// A finger strikes as it comes down, but a browser allows sound only once it has lifted.
task wake_on_lifting {
  loop {
    await Window.wait_for(["pointerup"])
    if @output is some(out) and out.context.state != :running { wake(out.context) }
  }
}

// If the browser refuses, the next sound asks again.
action wake(context: AudioContext) {
  overlap if running

  await context.resume() catch _ {}
}

fn new_output() -> Output {
  context = AudioContext()
  mix = GainNode(context, gain: 0.3)

  // The limiter keeps a chord of all eight bars from distorting.
  limiter = DynamicsCompressorNode(
    context,
    threshold: -9.0,
    knee: 6.0,
    ratio: 20.0,
    attack: 0.001,
    release: 0.06,
  )
  mix.connect(limiter)
  limiter.connect(context.destination)

  room = ConvolverNode(context, buffer: noise(context, seconds: 1.0, fade: 7.0))
  echo = GainNode(context, gain: 0.2)
  mix.connect(room)
  room.connect(echo)
  echo.connect(limiter)
  Output { context, mix, hiss: noise(context, seconds: 0.3, fade: 0.0) }
}

fn noise(context: AudioContext, seconds: F64, fade: F64) -> AudioBuffer {
  size = (F64(context.sample_rate) * seconds).to_int_clamped(1, 1_000_000)
  var dice = random.new(1)
  samples =
    List.filled_by(size, i => F32((dice.float() * 2.0 - 1.0) * (-fade * F64(i) / F64(size)).exp()))
  buffer = context.create_buffer(1, size, context.sample_rate)
  buffer.copy_to_channel(samples, 0)
  buffer
}

fn play_partial(out: Output, partial: Partial) {
  tone = OscillatorNode(out.context, frequency: partial.hertz)
  tone.connect(envelope(out, partial.loudness, partial.seconds))
  tone.start(start_time(out))
  tone.stop(start_time(out) + partial.seconds)
}

fn play_noise(out: Output, hertz: F64, loudness: F64, seconds: F64) {
  source = AudioBufferSourceNode(out.context, buffer: out.hiss)
  band = BiquadFilterNode(out.context, type: :bandpass, frequency: hertz)
  source.connect(band)
  band.connect(envelope(out, loudness, seconds))
  source.start(start_time(out))
}

// A quick rise, and then a fall to about a thousandth over `seconds`.
fn envelope(out: Output, loudness: F64, seconds: F64) -> GainNode {
  start = start_time(out)
  volume = GainNode(out.context, gain: 0.0)
  volume.gain.set_value_at_time(0.0, start)
  volume.gain.linear_ramp_to_value_at_time(loudness, start + 0.003)
  volume.gain.set_target_at_time(0.0, start + 0.003, seconds / 7.0)
  volume.connect(out.mix)
  volume
}
