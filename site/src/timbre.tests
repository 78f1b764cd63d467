import ./helpers { even_bar, tuned_by_advice }
import ./notes { Note }

test "a blow on a tone's still point leaves that tone out" {
  modes = vibration.modes(even_bar(100), 384)
  expect struck(Note.c4.at(:a440), modes, 0.5).map(it => it.loudness > 0.01) == [true, false, true]
  expect struck(Note.c4.at(:a440), modes, 0.224).map(it => it.loudness > 0.01)
    == [false, true, true]
}

test "a rough bar clunks, and a tuned one rings with all three tones" {
  note = each(Note.all)
  rough = struck(note.at(:a440), vibration.modes(note.blank(), note.length_mm), usual_spot)
  tuned = struck(note.at(:a440), vibration.modes(tuned_by_advice(note), note.length_mm), usual_spot)
  expect rough[0].seconds < 0.35 and tuned[0].seconds > 1.9
  expect tuned[1..].all(it => 0.03 < it.loudness < tuned[0].loudness / 2.0)
}
