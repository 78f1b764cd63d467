// Gets a visit's first sounds heard as later ones are. A browser holds them back until it has had a
// click or a key press, and a new limiter muffles them.
import browser
import ./mixer { Mixer }

// It's made for the first sound, by when the browser has usually had its click or key.
var opened: Mixer? = none

// It's none in a browser that has no Web Audio.
pub fn open_mixer() -> Mixer? {
  if @opened is none and window.supports("AudioContext") { @opened = Mixer() }
  @opened
}

// Notes that come together are a chord. Scrapes never are.
pub type SoundKind = note | scrape

// Where one sound is to be connected. If the browser is still holding sounds back, this also asks
// it to let them go.
pub fn admit(output: Mixer, kind: SoundKind) -> GainNode {
  if output.context.state == :running { return output.input }
  wake(output.context)
  hold_back(output, kind)
}

// A finger strikes as it comes down, but a browser allows sound only once it has lifted.
task wake_on_lifting {
  loop {
    await Window.wait_for(["pointerup"])
    if @opened is some(output) and output.context.state != :running { wake(output.context) }
  }
}

// If the browser refuses, the next sound asks again.
action wake(context: AudioContext) {
  overlap if running

  await context.resume() catch _ {}
}

// While sounds are held back, the context's clock stands still, and they would all start at once.
// So each goes through a gate, which the next one shuts, unless they're notes of one chord.
data HeldSound { kind: SoundKind, since: MonotonicTime, gate: GainNode }

var held_sounds: List<HeldSound> = []

const longest_chord = 50ms

// Returns the new sound's gate.
fn hold_back(output: Mixer, kind: SoundKind) -> GainNode {
  now = Clock.monotonic()
  for earlier in replace(edit @held_sounds, []) {
    is_in_chord = earlier.kind == :note and now - earlier.since < longest_chord
    if is_in_chord { @held_sounds.push(earlier) } else { earlier.gate.disconnect() }
  }

  gate = GainNode(output.context)
  gate.connect(output.input)
  @held_sounds.push(HeldSound { kind, since: now, gate })
  gate
}

// A new limiter takes this many seconds to open, from when it's first given a sound.
const warm_up = 0.06

var limiter_opens_at: F64? = none

// Settles when a sound that's ready will start, on the context's clock. That's at once, except that
// a visit's first sound begins the limiter's warm-up, and none starts until that's over.
pub fn book_start(output: Mixer) -> F64 {
  now = output.context.current_time
  opening = @limiter_opens_at else (now + warm_up)
  @limiter_opens_at = opening
  max(now, opening)
}
