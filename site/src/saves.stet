// What a save holds of one bar, and how it's read back.
must not panic

import json { Json }
import ./carving { Carving }
import ./wood { Profile }

const most_steps = 300

// As in a Carving, each list has its nearest step last.
pub data History { past: List<Profile>, undone: List<Profile> }

const no_history = History { past: [], undone: [] }

// The wood and its history are written as one text, so neither can be paired with another save's.
// The wood has to come first, where `decode` looks for it.
pub data SavedBar { profile: Profile, history: History = no_history }
pub SavedBar is Json { is_saved = true }

pub fn SavedBar.wood_alone(self) -> SavedBar { SavedBar { ..self, history: no_history } }

pub spec fn SavedBar.has_history(self) -> Bool {
  not (@history.past.is_empty() and @history.undone.is_empty())
}

pub fn of(bar: Carving) -> SavedBar {
  claim result.profile == bar.profile
  claim result.history.past == bar.past[max(bar.past.size - 300, 0)..]
  claim result.history.undone == bar.undone[max(bar.undone.size - 300, 0)..]

  history = History { past: nearest(bar.past), undone: nearest(bar.undone) }
  SavedBar { profile: bar.profile, history }
}

fn nearest(steps: [Profile]) -> List<Profile> { steps[max(steps.size - most_steps, 0)..] }

pub fn SavedBar.opened(self) -> Carving {
  claim is_opened_from(result, self)

  Carving(@profile, past: @history.past, undone: @history.undone)
}

pub spec fn is_opened_from(bar: Carving, saved: SavedBar) -> Bool {
  bar.profile == saved.profile
    and bar.past == saved.history.past
    and bar.undone == saved.history.undone
    and not bar.is_mid_stroke
}

// A damaged history can spoil the JSON of the whole text, so the wood is then read by itself. It
// ends at the first closing bracket.
pub fn decode(text: Str) -> SavedBar? {
  json.try_decode<SavedBar>(text) else json.try_decode<SavedBar>("{text.cut(']').0}]}")
}

pub proof fn reads_back(saved: SavedBar) { claim decode(json.encode(saved)) == saved }

pub type Press = undo | redo

// Any 300 presses of Undo and Redo do the same to a bar that's been saved and opened as to the bar
// itself. The page never calls this. It shows that the functions that it does call add up to that.
pub fn press_with_and_without_reload(bar: Carving, presses: [Press]) -> (Carving, Carving) {
  require presses.size <= 300
  claim agree_within(300 - presses.size, result.0, result.1)

  var reloaded = of(bar).opened(), kept = bar
  for count, press in presses {
    invariant agree_within(300 - count, reloaded, kept)

    match press {
      :undo => {
        reloaded.undo()
        kept.undo()
      }
      :redo => {
        reloaded.redo()
        kept.redo()
      }
    }
  }

  (reloaded, kept)
}

// They have the same wood, and the same history for this many steps each way.
spec fn agree_within(steps: Int, a: Carving, b: Carving) -> Bool {
  a.profile == b.profile
    and end_alike(steps, a.past, b.past)
    and end_alike(steps, a.undone, b.undone)
}

spec fn end_alike(steps: Int, a: [Profile], b: [Profile]) -> Bool {
  a[max(a.size - steps, 0)..] == b[max(b.size - steps, 0)..]
}
