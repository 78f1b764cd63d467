// The eight bars of the set, what they're tuned to, and the rough wood that each one starts as.
import random
import ./wood { Profile }

// The lengths stray a little from a true scale, so that the rough bars are sour with each other.
// The frequencies are those at A = 440.
pub table Note | label: Str | letter: Str | hertz: F64 | length_mm: Int {
  c4           | "C4"       | "A"         | 261.63     | 384
  d4           | "D4"       | "S"         | 293.66     | 368
  e4           | "E4"       | "D"         | 329.63     | 340
  f4           | "F4"       | "F"         | 349.23     | 336
  g4           | "G4"       | "G"         | 392.00     | 311
  a4           | "A4"       | "H"         | 440.00     | 301
  b4           | "B4"       | "J"         | 493.88     | 278
  c5           | "C5"       | "K"         | 523.25     | 273
}

// The saw leaves an uneven underside, which is the same on every visit.
pub fn Note.blank(self) -> Profile {
  var saw = random.new(@length_mm)
  List.filled_by(wood.section_count, _ => wood.full_thickness - saw.below(4))
}

// The concert pitch, which is the frequency of A4.
pub table Pitch | hertz: Int {
  a440          | 440
  a442          | 442
  a443          | 443
}

// What a bar is being tuned to.
pub data Goal { note: Note, pitch: Pitch }

pub fn Note.at(self, pitch: Pitch) -> Goal { Goal { note: self, pitch } }

// The division comes first, so that at 440 no rounding can move the note.
pub fn Goal.hertz(self) -> F64 {
  claim if @pitch == :a440 { result == @note.hertz }

  @note.hertz * (F64(@pitch.hertz) / 440.0)
}
