// What the page tests share.
import ./notes { Note }
import ./speaker { Speaker }
import ./timbre { Partial }

pub data SilentSpeaker {}

pub SilentSpeaker is Speaker {
  fn ring(self, _partials: [Partial]) {}
  fn scrape(self) {}
}

// Names each sound so far by its pitch, as "C4" if it's in tune or "rough C4" if it's uncarved.
pub fn heard() -> List<Text> {
  Speaker.ring.calls.map(call => name_of_pitch(call.args.partials[0].hertz))
}

fn name_of_pitch(hertz: F64) -> Text {
  for note in Note.all {
    // This is the textbook's formula for an even bar that's 24.6 mm thick.
    rough = 1.028 * 24.6 * 4_000_000.0 / F64(note.length_mm * note.length_mm)
    if (hertz / rough - 1.0).abs() < 0.015 { return "rough {note.label}" }
    if (hertz / note.hertz - 1.0).abs() < 0.0061 { return note.label }
  }

  "other"
}
