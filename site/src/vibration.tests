import ./helpers { even_bar, shaved_at }
import ./wood { Section }

fn cents_between(a: F64, b: F64) -> F64 { 1200.0 * (a / b).log2() }

// How many cents each tone falls when the cuts are made in an even bar.
fn falls(cuts: [Section]) -> List<F64> {
  before = modes(even_bar(100), 400)
  after = modes(shaved_at(even_bar(100), cuts), 400)
  List.filled_by(3, i => cents_between(before[i].hertz, after[i].hertz))
}

test "an even bar has the textbook's tones" {
  // The main note is 1.028 × thickness × speed / length², which is 642.4 Hz for 25 mm by 400 mm.
  found = modes(even_bar(100), 400)
  for i, ratio in [1.0, 2.7565, 5.4039] {
    expect cents_between(found[i].hertz, 642.4 * ratio).abs() < 1.5
  }
}

test "an even bar is still at the textbook's points" {
  found = modes(even_bar(100), 400)
  for (mode, along) in [(0, 0.224), (0, 0.776), (1, 0.132), (1, 0.5), (2, 0.094), (2, 0.356)] {
    expect found[mode].sway_at(along).abs() < 0.01
  }

  expect (found[0].sway_at(0.5) / found[0].sway_at(0.0) + 0.608).abs() < 0.002
}

test "scraping the middle mostly lowers the main note" {
  fall = falls([14, 14, 14])
  expect fall[0] > 4.0 * fall[1] and fall[0] > 1.5 * fall[2] and fall[1] > 0.0
}

test "scraping nearer an end lowers the overtones more" {
  fall = falls([6, 6, 6])
  expect fall[1] > fall[0] and fall[2] > fall[0]
}

// This is a second way to the same answer, which shares nothing with `modes`. It carries the exact
// solution for an even beam across each section, and changes sign at every tone of the bar.
fn end_mismatch(profile: Profile, meters: F64, hertz: F64) -> F64 {
  var raised = [1.0, 0.0, 0.0, 0.0], tilted = [0.0, 1.0, 0.0, 0.0]
  for shavings in profile {
    raised = carried(raised, F64(shavings) * 0.00025, meters / 29.0, hertz)
    tilted = carried(tilted, F64(shavings) * 0.00025, meters / 29.0, hertz)
  }

  raised[2] * tilted[3] - raised[3] * tilted[2]
}

// The state is the sway, the slope, the bending moment and the shear.
fn carried(state: [F64; 4], depth: F64, length: F64, hertz: F64) -> [F64; 4] {
  k = (tau * hertz * 12.0.sqrt() / (4000.0 * depth)).sqrt()
  z = k * length
  krylov = [z.cosh() + z.cos(), z.sinh() + z.sin(), z.cosh() - z.cos(), z.sinh() - z.sin()]
  stiffness = depth * depth * depth
  units = [1.0, k, stiffness * k * k, stiffness * k * k * k]
  var next = [0.0; 4]
  for to in 0..4 {
    for from in 0..4 {
      next[to] += state[from] / units[from] * krylov[(from + 4 - to) % 4] / 2.0 * units[to]
    }
  }

  next
}

test "a carved bar's tones are its lowest three, within 3 cents" (digs: List<(Section, u8)>) {
  var profile = even_bar(100)
  for (center, depth) in digs {
    profile = shaved_at(profile, List.filled(depth % 80, center))
  }

  expect_exact_tones(profile)
}

test "so are those of any bar that could be saved, however jagged" (profile: Profile) {
  expect_exact_tones(profile)
}

fn expect_exact_tones(profile: Profile) {
  three_cents = 2.0.pow(3.0 / 1200.0)
  var hertz = 50.0
  var is_positive = end_mismatch(profile, 0.4, hertz) > 0.0
  for mode in modes(profile, 400) {
    while hertz < mode.hertz / three_cents {
      expect (end_mismatch(profile, 0.4, hertz) > 0.0) == is_positive
      hertz *= 1.1
    }

    expect (end_mismatch(profile, 0.4, mode.hertz / three_cents) > 0.0) == is_positive
    hertz = mode.hertz * three_cents
    is_positive = not is_positive
    expect (end_mismatch(profile, 0.4, hertz) > 0.0) == is_positive
  }
}
