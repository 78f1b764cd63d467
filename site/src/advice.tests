import ./helpers { even_bar, shaved_at, tuned_by_advice }
import ./notes { Note, Pitch }

test "taking every suggested cut brings each rough bar into tune, at every pitch" {
  (note, pitch) = (each(Note.all), each(Pitch.all))
  expect tuning.offsets(note.at(pitch), tuned_by_advice(note, pitch: pitch)).is_in_tune()
}

test "there's no suggestion for a bar that has no wood to spare" {
  expect suggested_cut(Note.c4.at(:a440), even_bar(wood.safe_minimum)) is none
}

test "the first suggestion for a rough bar is near its middle" {
  note = each(Note.all)
  expect suggested_cut(note.at(:a440), note.blank()) is some(12..=16)
}

test "of two cuts that mirror each other, the left one is suggested" {
  hollowed = shaved_at(even_bar(100), List.filled(60, wood.middle))
  cut = suggested_cut(Note.c4.at(:a440), hollowed) else panic("no cut was suggested")
  expect cut < wood.middle
  expect tuning.offsets(Note.c4.at(:a440), wood.shaved(hollowed, cut))
    == tuning.offsets(Note.c4.at(:a440), wood.shaved(hollowed, 28 - cut))
}
