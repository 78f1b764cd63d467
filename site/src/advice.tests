import ./helpers { even_bar, shaved_at, tuned_by_advice }

test "taking every suggested cut brings each rough bar into tune" {
  note = each(Note.all)
  expect tuning.offsets(note, tuned_by_advice(note)).is_in_tune()
}

test "there's no suggestion for a bar that has no wood to spare" {
  expect suggested_cut(:c4, even_bar(wood.safe_minimum)) is none
}

test "the first suggestion for a rough bar is near its middle" {
  note = each(Note.all)
  expect suggested_cut(note, note.blank()) is some(12..=16)
}

test "of two cuts that mirror each other, the left one is suggested" {
  hollowed = shaved_at(even_bar(100), List.filled(60, wood.middle))
  cut = suggested_cut(:c4, hollowed) else panic("no cut was suggested")
  expect cut < wood.middle
  expect tuning.offsets(:c4, wood.shaved(hollowed, cut))
    == tuning.offsets(:c4, wood.shaved(hollowed, 28 - cut))
}
