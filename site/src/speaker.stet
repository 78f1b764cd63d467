// Makes the page's sounds with Web Audio. It's behind a port so that tests can listen.
import browser
import ./first_sound { SoundKind }
import ./mixer { Mixer }
import ./timbre { Partial }

pub port Speaker {
  ring(partials: [Partial])
  scrape()
}

pub data WebSpeaker {}

pub WebSpeaker is Speaker {
  fn ring(self, partials: [Partial]) {
    output = first_sound.open_mixer() else return
    tones = partials.map(partial => tone(output, partial))
    knock = noise(output, hertz: 900.0, loudness: 0.5, seconds: 0.035)
    play(output, :note, tones + [knock])
  }

  fn scrape(self) {
    output = first_sound.open_mixer() else return
    hertz = 2400.0 + F64(Random.below(1200))
    play(output, :scrape, [noise(output, hertz: hertz, loudness: 0.3, seconds: 0.22)])
  }
}

// One part of a sound, wired up but not yet started. Only a tone goes on until it's stopped.
data Voice {
  source: AudioScheduledSourceNode,
  volume: GainNode,
  loudness: F64,
  seconds: F64,
  needs_stopping: Bool,
}

fn tone(output: Mixer, partial: Partial) -> Voice {
  Partial { hertz, loudness, seconds } = partial
  source = OscillatorNode(output.context, frequency: hertz)
  volume = GainNode(output.context, gain: 0.0)
  source.connect(volume)
  Voice { source, volume, loudness, seconds, needs_stopping: true }
}

fn noise(output: Mixer, hertz: F64, loudness: F64, seconds: F64) -> Voice {
  source = AudioBufferSourceNode(output.context, buffer: output.hiss)
  band = BiquadFilterNode(output.context, type: :bandpass, frequency: hertz)
  volume = GainNode(output.context, gain: 0.0)
  source.connect(band)
  band.connect(volume)
  Voice { source, volume, loudness, seconds, needs_stopping: false }
}

const rise_seconds = 0.003

// Each voice rises quickly, and then falls to about a thousandth over its seconds. The start is
// booked only once they're all made, or the time that takes would come out of their rise.
fn play(output: Mixer, kind: SoundKind, voices: [Voice]) {
  entrance = first_sound.admit(output, kind)
  start = first_sound.book_start(output)
  for voice in voices {
    gain = voice.volume.gain
    gain.set_value_at_time(0.0, start)
    gain.linear_ramp_to_value_at_time(voice.loudness, start + rise_seconds)
    gain.set_target_at_time(0.0, start + rise_seconds, voice.seconds / 7.0)
    voice.volume.connect(entrance)
    voice.source.start(start)
    if voice.needs_stopping { voice.source.stop(start + voice.seconds) }
  }
}
