// The keys that carve. They lie below the row that plays the bars.
import widgets/shortcuts { Command }
import ./drawing
import ./lookout
import ./mallet
import ./notes { Note }
import ./scraper
import ./workshop

pub type Job =
  | move_left
  | move_right
  | shave
  | take_suggestion
  | strike
  | undo
  | redo
  | put_back
  | back_on_course
  | previous_bar
  | next_bar

pub const commands: List<Command<Job>> = [
  Command { id: :move_left, label: "Move the scraper left", keys: "left" },
  Command { id: :move_right, label: "Move the scraper right", keys: "right" },
  Command { id: :shave, label: "Shave at the scraper", keys: "x" },
  Command { id: :take_suggestion, label: "Shave at the green mark", keys: "c" },
  Command { id: :strike, label: "Strike above the scraper", keys: "v" },
  Command { id: :previous_bar, label: "Previous bar", keys: "b" },
  Command { id: :next_bar, label: "Next bar", keys: "n" },
  Command { id: :undo, label: "Undo a stroke", keys: "mod+z" },
  Command { id: :redo, label: "Redo a stroke", keys: "mod+shift+z" },
  Command { id: :put_back, label: "Put back a shaving", keys: "z" },
  Command { id: :back_on_course, label: "Back on course", keys: "m" },
]

var listener = shortcuts.Listener()

pub fn press_key(event: KeyEvent) {
  press = KeyEvent { ..event, key: us_key(event) }
  if @listener.press(press, commands) is some(job) {
    run(job, event.repeat)
  } else {
    mallet.play_key(press)
  }
}

// A key that types what a US keyboard can't stands for the US letter or digit in its place. Keys
// that type nothing have names such as "Dead" and "ArrowLeft", and so stay as they are.
fn us_key(event: KeyEvent) -> Text {
  if event.key.is_ascii() { return event.key }
  for kind in ["Key", "Digit", "Numpad"] {
    if event.code.strip_prefix(kind) is some(label) and label.size == 1 {
      return label.lower_ascii()
    }
  }

  event.key
}

fn run(job: Job, is_repeat: Bool) {
  match job {
    :move_left => scraper.move_to(scraper.place - 1)
    :move_right => scraper.move_to(scraper.place + 1)
    :shave => scraper.cut_once(scraper.place)
    :take_suggestion => scraper.take_suggested_cut()
    :strike => mallet.strike(workshop.note, along: drawing.along_at(drawing.x_of(scraper.place)))
    :undo => workshop.undo()
    :redo => workshop.redo()
    :put_back => workshop.put_back_shaving()

    // A key that's held would start and stop it over and over.
    :back_on_course => if not is_repeat { lookout.toggle_search() }
    :previous_bar => change_bar(-1)
    :next_bar => change_bar(1)
  }
}

fn change_bar(step: Int) {
  workshop.put_on_bench(Note.all[(Int(workshop.note) + step).floor_mod(Note.all.size)])
}
