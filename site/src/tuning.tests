import ./helpers { even_bar }

test "an even bar is sharp, and its overtones are flat" {
  // At 25 mm by 384 mm it sounds 697.0 Hz, with overtones at 2.7565 and 5.4039 times that.
  found = offsets(:c4, even_bar(100))
  for (tone, cents) in [(Tone.main, 1696), (Tone.first, -645), (Tone.second, -1066)] {
    expect (found.of_tone(tone) - cents).abs() <= 1
  }
}

test "the error counts only what's past each allowance" {
  expect Offsets { main: -10, first: 25, second: -40 }.error() == 0
  missed = Offsets { main: 13, first: -29, second: 52 }
  expect missed.error() == 9 + 16 + 144
  expect missed.error_cents() == 13
  expect Offsets { main: 11, first: 26, second: 0 }.error_cents() == 2
}

test "every rough bar starts with all three tones out" {
  for note in Note.all {
    expect Tone.all.all(tone => not offsets(note, note.blank()).is_true(tone))
  }
}
