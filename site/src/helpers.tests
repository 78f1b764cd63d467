import ./advice
import ./notes { Note, Pitch }
import ./wood { Profile, Section, Thickness }

pub fn even_bar(thickness: Thickness) -> Profile { List.filled(wood.section_count, thickness) }

pub fn shaved_at(profile: Profile, cuts: [Section]) -> Profile {
  var left: Profile = profile
  for cut in cuts { left = wood.shaved(left, cut) }
  left
}

// C4 after this many shavings at its middle.
pub fn dug(shavings: Int) -> Profile {
  shaved_at(Note.c4.blank(), List.filled(shavings, wood.middle))
}

pub fn tuned_by_advice(note: Note, pitch: Pitch = :a440) -> Profile {
  var profile: Profile = note.blank()
  while advice.suggested_cut(note.at(pitch), profile) is some(cut) {
    profile = wood.shaved(profile, cut)
  }

  profile
}
