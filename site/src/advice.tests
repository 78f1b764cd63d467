import ./helpers { even_bar, tuned_by_advice }

test "taking every suggested cut brings each rough bar into tune" {
  note = each(Note.all)
  expect tuning.offsets(note, tuned_by_advice(note)).is_in_tune()
}

test "there's no suggestion for a bar that has no wood to spare" {
  expect suggested_cut(:c4, even_bar(wood.safe_minimum)) is none
}

test "the first suggestion for a rough bar is near its middle" {
  note = each(Note.all)
  expect suggested_cut(note, note.blank()) is some(12..=16)
}
