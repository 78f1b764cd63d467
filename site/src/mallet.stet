// Striking the bars.
import ./flex
import ./notes { Note }
import ./speaker { Speaker }
import ./timbre
import ./tuning { Tone }
import ./vibration
import ./wood { Profile }
import ./workshop

// How often each bar has been struck. A bar's flash starts over when its count changes.
pub var blows = List.filled(Note.all.size, 0)

// How far along the bar on the bench the mallet is.
pub var spot = timbre.usual_spot

pub fn aim(along: F64) { @spot = along }

pub fn strike(note: Note, along: F64 = timbre.usual_spot) {
  sound(note, workshop.profile_of(note), along)
  if note == workshop.note {
    @spot = along
    flex.show_blow(along)
  }
}

pub fn strike_uncarved(note: Note) { sound(note, note.blank(), timbre.usual_spot) }

fn sound(note: Note, profile: Profile, along: F64) {
  modes = vibration.modes(profile, note.length_mm)
  Speaker.ring(timbre.struck(workshop.goal_of(note), modes, along))
  @blows[Int(note)] += 1
}

pub fn play_alone(tone: Tone) {
  Speaker.ring([timbre.alone(workshop.modes[Int(tone)])])
  flex.show_alone(tone)
}

pub fn play_goal() { Speaker.ring(timbre.perfect(workshop.goal)) }

pub fn play_key(event: KeyEvent) {
  if bar_for_key(event) is some(note) { strike(note) }
}

// The digits play too, for keyboards on which the letters aren't in a row.
fn bar_for_key(event: KeyEvent) -> Note? {
  if event.ctrl or event.meta or event.alt or event.repeat { return none }
  Note.all.first_where(note => {
    digit = "{Int(note) + 1}"
    event.key.upper_ascii() == note.letter or event.key == digit or event.code == "Digit{digit}"
  })
}
