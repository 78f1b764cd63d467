// How far a bar is from being in tune.
import ./notes { Goal }
import ./vibration { Mode }
import ./wood { Profile }

// Makers tune a bar's overtones to 4 and 10 times its main note. A tone may miss by its allowance,
// which is in cents, or hundredths of a semitone.
pub table Tone | label: Str        | ratio: Int | allowance: Int {
  main         | "Main note"       | 1          | 10
  first        | "First overtone"  | 4          | 25
  second       | "Second overtone" | 10         | 40
}

// No bar comes near this, which is ten octaves.
const farthest = 12_000

// Sharp is above zero, and flat is below.
pub type Cents = Int where -farthest <= it <= farthest

// How far each tone is from its goal.
pub data Offsets { main: Cents, first: Cents, second: Cents }

pub fn Offsets.of_tone(self, tone: Tone) -> Cents {
  match tone {
    :main => @main
    :first => @first
    :second => @second
  }
}

pub fn Offsets.is_true(self, tone: Tone) -> Bool { @of_tone(tone).abs() <= tone.allowance }

// The claims here write out README.md's limits, so that a slip in the table can't change them too.
pub fn Offsets.is_in_tune(self) -> Bool {
  claim result == (-10 <= @main <= 10 and -25 <= @first <= 25 and -40 <= @second <= 40)

  @is_true(:main) and @is_true(:first) and @is_true(:second)
}

spec fn squared_overstep(cents: Int, limit: Int) -> Int {
  past = if cents > limit { cents - limit } else if cents < -limit { -limit - cents } else { 0 }
  past * past
}

// The tuning error is the sum of the squares of the cents by which the tones overstep their
// allowances. It's a whole number, so that two cuts always compare exactly.
pub fn Offsets.error(self) -> Int {
  claim result
    == squared_overstep(@main, 10) + squared_overstep(@first, 25) + squared_overstep(@second, 40)
  claim result >= 0
  claim (result == 0) == @is_in_tune()

  @squared_excess(:main) + @squared_excess(:first) + @squared_excess(:second)
}

fn Offsets.squared_excess(self, tone: Tone) -> Int {
  excess = max(@of_tone(tone).abs() - tone.allowance, 0)
  excess * excess
}

// The tuning error as the page shows it. It's rounded up, so only a bar that's in tune reads 0.
pub fn Offsets.error_cents(self) -> Int {
  claim result * result >= @error()
  claim result == 0 or (result - 1) * (result - 1) < @error()
  claim (result == 0) == @is_in_tune()

  error = @error()
  root = error.isqrt()
  if root * root == error { root } else { root + 1 }
}

// An overtone's goal follows the bar's own main note, since it's the gap between them that gives
// the sound its color.
pub fn exact_cents(goal: Goal, modes: [Mode], tone: Tone) -> F64 {
  require modes.size == Tone.all.size

  wanted = if tone == :main { goal.hertz() } else { modes[0].hertz * F64(tone.ratio) }
  1200.0 * (modes[Int(tone)].hertz / wanted).log2()
}

pub fn offsets(goal: Goal, profile: Profile) -> Offsets {
  modes = vibration.modes(profile, goal.note.length_mm)
  Offsets {
    main: whole_cents(exact_cents(goal, modes, :main)),
    first: whole_cents(exact_cents(goal, modes, :first)),
    second: whole_cents(exact_cents(goal, modes, :second)),
  }
}

fn whole_cents(cents: F64) -> Cents { cents.round().to_int_clamped(-farthest, farthest) }

// How many cents one shaving would move each tone against its goal, by section and then by tone.
pub fn shifts(goal: Goal, profile: Profile) -> List<List<F64>> {
  now = vibration.modes(profile, goal.note.length_mm)
  List.filled_by(wood.section_count, center => {
    after = vibration.modes(wood.shaved(profile, center), goal.note.length_mm)
    Tone.all.map(tone => exact_cents(goal, after, tone) - exact_cents(goal, now, tone))
  })
}

pub type Effect = helps | harms | harmless

pub fn Offsets.effect(self, tone: Tone, shift: F64) -> Effect {
  before = F64(@of_tone(tone))
  after = (before + shift).abs()
  if shift == 0.0 or (@is_true(tone) and after <= F64(tone.allowance)) { return :harmless }
  if after < before.abs() { :helps } else { :harms }
}
