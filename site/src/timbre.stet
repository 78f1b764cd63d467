// What a bar sounds like when it's struck.
import ./notes { Goal }
import ./tuning { Tone }
import ./vibration { Mode }

// One pure tone, which dies away over `seconds`.
pub data Partial { hertz: F64, loudness: F64, seconds: F64 }

// This is just off center, because the first overtone is still at the very middle.
pub const usual_spot = 0.46

// Each tone's loudness and length lie between those of a clunk and those of a ringing bar.
table loudness_range(tone: Tone) -> (F64, F64) {
  :main   => (0.5, 1.0)
  :first  => (1.1, 0.4)
  :second => (0.5, 0.16)
}

table seconds_range(tone: Tone) -> (F64, F64) {
  :main   => (0.2, 2.0)
  :first  => (0.16, 0.55)
  :second => (0.1, 0.2)
}

// A tone is as loud as its mode's sway under the mallet, so a blow on a still point leaves it out.
pub fn struck(goal: Goal, modes: [Mode], along: F64) -> List<Partial> {
  bloom = resonance(tuning.exact_cents(goal, modes, :main))
  Tone.all.map(tone => {
    mode = modes[Int(tone)]
    partial(tone, mode.hertz, mode.sway_at(along).abs(), bloom)
  })
}

// What the bar would sound like if it were perfect.
pub fn perfect(goal: Goal) -> List<Partial> {
  Tone.all.map(tone => partial(tone, goal.hertz() * F64(tone.ratio), 0.7, 1.0))
}

// One tone by itself, held long enough to hear its pitch.
pub fn alone(mode: Mode) -> Partial { Partial { hertz: mode.hertz, loudness: 0.4, seconds: 1.6 } }

// Under each bar hangs a tube that's cut to its goal, and that answers as the bar nears that goal.
fn resonance(cents: F64) -> F64 { 1.0 / (1.0 + (cents / 400.0).pow(2.0)) }

fn partial(tone: Tone, hertz: F64, sway: F64, bloom: F64) -> Partial {
  Partial {
    hertz,
    loudness: sway * between(loudness_range(tone), bloom),
    seconds: between(seconds_range(tone), bloom),
  }
}

fn between(range: (F64, F64), share: F64) -> F64 { range.0 + (range.1 - range.0) * share }
