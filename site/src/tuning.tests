import ./helpers { even_bar }
import ./notes { Note, Pitch }

test "an even bar is sharp, and its overtones are flat" {
  // At 25 mm by 384 mm it sounds 697.0 Hz, with overtones at 2.7565 and 5.4039 times that.
  found = offsets(Note.c4.at(:a440), even_bar(100))
  for (tone, cents) in [(Tone.main, 1696), (Tone.first, -645), (Tone.second, -1066)] {
    expect (found.of_tone(tone) - cents).abs() <= 1
  }
}

test "the error counts only what's past each allowance" {
  expect Offsets { main: -10, first: 25, second: -40 }.error() == 0
  missed = Offsets { main: 13, first: -29, second: 52 }
  expect missed.error() == 9 + 16 + 144
  expect missed.error_cents() == 13
  expect Offsets { main: 11, first: 26, second: 0 }.error_cents() == 2
}

test "every rough bar starts with all three tones out" {
  for note in Note.all {
    expect Tone.all.all(tone => not offsets(note.at(:a440), note.blank()).is_true(tone))
  }
}

test "a shift helps only if it ends nearer the goal" {
  found = Offsets { main: 15, first: 20, second: -100 }
  expect [-20.0, -35.0, 1.0].map(shift => found.effect(:main, shift)) == [:helps, :harms, :harms]
  expect [-30.0, 4.0, 6.0].map(shift => found.effect(:first, shift))
    == [:harmless, :harmless, :harms]
  expect [5.0, 0.0, -5.0].map(shift => found.effect(:second, shift)) == [:helps, :harmless, :harms]
}

test "shaving an end raises the main note" {
  expect shifts(Note.c4.at(:a440), even_bar(100))[each(0, 28)][0] > 0.0
}

test "the goals are a major scale in equal temperament" {
  for i, semitones in [-9, -7, -5, -4, -2, 0, 2, 3] {
    expect (Note.all[i].hertz - 440.0 * 2.0.pow(F64(semitones) / 12.0)).abs() < 0.01
  }
}

test "each goal is its note times the pitch over 440" {
  (note, (pitch, hertz)) =
    (each(Note.all), each((Pitch.a440, 440.0), (Pitch.a442, 442.0), (Pitch.a443, 443.0)))
  expect (note.at(pitch).hertz() - note.hertz * hertz / 440.0).abs() < 0.000_000_001
}

test "a higher pitch makes the main note read flatter, and leaves the overtones as they were" (
  note: Note,
  profile: Profile,
) {
  modes = vibration.modes(profile, note.length_mm)
  for (pitch, cents) in [(Pitch.a442, 7.851), (Pitch.a443, 11.764)] {
    drops = Tone.all.map(
      tone => exact_cents(note.at(:a440), modes, tone) - exact_cents(note.at(pitch), modes, tone)
    )
    expect (drops[0] - cents).abs() < 0.001 and drops[1..] == [0.0, 0.0]
  }
}
