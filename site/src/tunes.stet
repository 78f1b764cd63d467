// Tunes that fit on the eight bars.
import ./notes { Note }

pub table Tune | title: Str                | step: Duration {
  sawdust      | "Sawdust Dance"           | 170ms
  ode          | "Ode to Joy"              | 210ms
  boat         | "Row, Row, Row Your Boat" | 190ms
}

// Each word is one step, and has the keys that are struck together. A dot is a rest.
fn Tune.score(self) -> Str {
  match self {
    :sawdust => """
      AG . D AG . K G D   AH . F AH . K H F   AG . D AG . K G D   SG . J SG . F D S
      DK G A DK G A DJ K  FK H A FK H A FH K  DG K G SG J G SF S  AD . G AK . . . .
      """
    :ode => """
      AD . D . F . DG .   SG . F . D . S .   A . A . S . AD .   DG . . S SG . . .
      AD . D . F . DG .   SG . F . D . S .   A . A . S . AD .   SG . . A AK . . .
      """
    :boat => """
      A . . A . .   A . S D . .   D . S D . F   G . . . . .
      K K K G G G   D D D A A A   G . F D . S   A . . . . .
      """
  }
}

// The bars that are struck at each step.
pub fn Tune.chords(self) -> List<List<Note>> {
  @score().words().list().map(word => Note.all.filter(note => word.contains(note.letter)))
}

test "every score is made of keys and rests" {
  tune = each(Tune.all)
  respelled = tune.chords()
    .map(chord => if chord.is_empty() { "." } else { chord.map(note => note.letter).join("") })
  expect respelled.join(" ") == tune.score().words().list().join(" ")
}
