// What a save holds of one bar or of the pitch, and how it's read back.
must not panic

import json { Json }
import ./carving { Carving }
import ./notes { Pitch }
import ./strokes { Step, adds_up }
import ./wood { Profile, Section }

const most_steps = 300

// As in a Carving, each list has its nearest step last.
pub data History { past: List<Step>, undone: List<Step> }

const no_history = History { past: [], undone: [] }

pub type SavedBar { pub readonly profile: Profile, pub readonly history: History = no_history }
  claim adds_up(@history.past, @profile, @history.undone)

// The wood and its history are written as one text, so neither can be paired with another save's.
// The wood has to come first, where `decode` looks for it.
data WrittenBar {
  profile: Profile,
  history: WrittenHistory = WrittenHistory { past: [], undone: [] },
}

WrittenBar is Json { is_saved = true }

// The shavings are in lists of their own, which earlier versions neither write nor read. A step
// that has none is a null there, so that a stroke which has lost them doesn't pass for one.
data WrittenHistory {
  past: List<Profile>,
  undone: List<Profile>,
  past_cuts: List<Cuts?>? = none,
  undone_cuts: List<Cuts?>? = none,
}

type Cuts = List<Section> where it.size > 0

// Wood with no history.
pub fn SavedBar.new(take profile: Profile) -> SavedBar { SavedBar { profile } }

pub fn SavedBar.wood_alone(self) -> SavedBar { SavedBar { ..self, history: no_history } }

pub spec fn SavedBar.has_history(self) -> Bool {
  not (@history.past.is_empty() and @history.undone.is_empty())
}

pub fn of(bar: Carving) -> SavedBar {
  claim result.profile == bar.profile
  claim result.history.past == bar.past[max(bar.past.size - 300, 0)..]
  claim result.history.undone == bar.undone[max(bar.undone.size - 300, 0)..]

  history = History { past: nearest(bar.past), undone: nearest(bar.undone) }
  SavedBar { profile: bar.profile, history }
}

fn nearest(steps: [Step]) -> List<Step> { steps[max(steps.size - most_steps, 0)..] }

pub fn SavedBar.opened(self) -> Carving {
  claim is_opened_from(result, self)

  Carving(@profile, past: @history.past, undone: @history.undone)
}

pub spec fn is_opened_from(bar: Carving, saved: SavedBar) -> Bool {
  bar.profile == saved.profile
    and bar.past == saved.history.past
    and bar.undone == saved.history.undone
    and not bar.is_mid_stroke
}

pub fn encode(saved: SavedBar) -> Text { json.encode(saved.written()) }

fn SavedBar.written(self) -> WrittenBar {
  if @history == no_history { return WrittenBar { profile: @profile } }
  WrittenBar {
    profile: @profile,
    history: WrittenHistory {
      past: @history.past.map(step => step.wood),
      undone: @history.undone.map(step => step.wood),
      past_cuts: @history.past.map(step => Cuts.of(step.cuts)),
      undone_cuts: @history.undone.map(step => Cuts.of(step.cuts)),
    },
  }
}

// A damaged history can spoil the JSON of the whole text, so the wood is then read by itself. It
// ends at the first closing bracket.
pub fn decode(text: Str) -> SavedBar? {
  written =
    json.try_decode<WrittenBar>(text) else try json.try_decode<WrittenBar>("{text.cut(']').0}]}")
  if written.history.read() is some(found)
      and strokes.check_adds_up(found.past, written.profile, found.undone) {
    return SavedBar { profile: written.profile, history: found }
  }

  SavedBar { profile: written.profile }
}

fn WrittenHistory.read(self) -> History? {
  if (@past_cuts is none) != (@undone_cuts is none) { return none }
  History { past: try steps_of(@past, @past_cuts), undone: try steps_of(@undone, @undone_cuts) }
}

fn steps_of(woods: [Profile], written_cuts: List<Cuts?>?) -> List<Step>? {
  cuts = written_cuts else return woods.map(profile => Step { wood: profile })
  if cuts.size != woods.size { return none }
  List.filled_by(woods.size, i => Step { wood: woods[i], cuts: cuts[i] else [] })
}

pub proof fn reads_back(saved: SavedBar) { claim decode(encode(saved)) == saved }

pub fn encode_pitch(pitch: Pitch) -> Text { "{pitch.hertz}" }

pub fn decode_pitch(text: Str) -> Pitch? {
  claim (result is not none) == (text == "440" or text == "442" or text == "443")
  claim every pitch: Pitch { (result == pitch) == (text == encode_pitch(pitch)) }

  Pitch.all.first_where(pitch => encode_pitch(pitch) == text)
}

pub type Press = undo | redo | put_back

// Any 300 presses of Undo, Redo and Put back a shaving do the same to a bar that's been saved and
// opened as to the bar itself. The page never calls this. It shows that the functions that it does
// call add up to that.
pub fn press_with_and_without_reload(bar: Carving, presses: [Press]) -> (Carving, Carving) {
  require presses.size <= 300
  claim agree_within(300 - presses.size, result.0, result.1)

  var reloaded = of(bar).opened(), kept = bar
  for count, press in presses {
    invariant agree_within(300 - count, reloaded, kept)

    match press {
      :undo => {
        reloaded.undo()
        kept.undo()
      }
      :redo => {
        reloaded.redo()
        kept.redo()
      }
      :put_back => {
        reloaded.put_back(1)
        kept.put_back(1)
      }
    }
  }

  (reloaded, kept)
}

// They have the same wood, and the same history for this many steps each way.
spec fn agree_within(steps: Int, a: Carving, b: Carving) -> Bool {
  a.profile == b.profile
    and end_alike(steps, a.past, b.past)
    and end_alike(steps, a.undone, b.undone)
}

spec fn end_alike(steps: Int, a: [Step], b: [Step]) -> Bool {
  a[max(a.size - steps, 0)..] == b[max(b.size - steps, 0)..]
}
