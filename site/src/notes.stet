// The eight bars of the set, and the rough wood that each one starts as.
import random
import ./wood { Profile }

// The lengths stray a little from a true scale, so that the rough bars are sour with each other.
pub table Note | label: Str | letter: Str | hertz: F64 | length_mm: Int {
  c4           | "C4"       | "A"         | 261.63     | 384
  d4           | "D4"       | "S"         | 293.66     | 368
  e4           | "E4"       | "D"         | 329.63     | 340
  f4           | "F4"       | "F"         | 349.23     | 336
  g4           | "G4"       | "G"         | 392.00     | 311
  a4           | "A4"       | "H"         | 440.00     | 301
  b4           | "B4"       | "J"         | 493.88     | 278
  c5           | "C5"       | "K"         | 523.25     | 273
}

// The saw leaves an uneven underside, which is the same on every visit.
pub fn Note.blank(self) -> Profile {
  var saw = random.new(@length_mm)
  List.filled_by(wood.section_count, _ => wood.full_thickness - saw.below(4))
}
