// The state of the eight bars, their pitch, and which of them is on the bench. Whatever has to be
// saved goes through saving.stet.
import storage
import ./advice
import ./bars { Bars, Carver }
import ./course { Course }
import ./notes { Goal, Note, Pitch }
import ./saving
import ./shelf
import ./tuning { Offsets }
import ./vibration
import ./wood { Profile, Section }

var set = saving.saved_set()

live new_saves = storage.watch(shelf.key_prefix, on.outside_change: _ = saving.catch_up(edit @set))

task recover {
  await saving.wait_for_recovery()
  saving.end_recovery(edit @set)
}

pub live pitch = @set.pitch

// The bar on the bench.
pub live note = @set.note
pub live goal = goal_of(@note)
pub live profile = profile_of(@note)
pub live modes = vibration.modes(@profile, @note.length_mm)
pub live offsets = offsets_of(@note)
pub live suggested_cut = advice.suggested_cut(@goal, @profile)
pub live is_uncarved = @profile == @note.blank()
pub live can_undo = @set.bench().can_undo()
pub live can_redo = @set.bench().can_redo()
pub live can_put_back = has_shaving_to_put_back(@set)

// Whose stroke is under way.
pub live carver = @set.carver

// Back on course, and how many shavings it has to look through.
pub live search = @set.search
pub live is_searching = @search is some(:looking(_))
pub live shavings_taken = @set.bench().shavings()

live all_offsets = Note.all.map(bar => tuning.offsets(goal_of(bar), profile_of(bar)))
pub live tuned_count = @all_offsets.count(found => found.is_in_tune())
pub live first_untuned = Note.all.first_where(bar => not offsets_of(bar).is_in_tune())

pub fn goal_of(bar: Note) -> Goal { bar.at(@pitch) }
pub fn profile_of(bar: Note) -> Profile { @set.of(bar).profile }
pub fn offsets_of(bar: Note) -> Offsets { @all_offsets[Int(bar)] }

pub fn put_on_bench(bar: Note) { @set.put_on_bench(bar) }
pub fn begin_stroke(who: Carver) { @set.begin_stroke(who) }
pub fn end_stroke() { @set.end_stroke() }
pub fn choose_pitch(chosen: Pitch) { saving.choose_pitch(edit @set, chosen) }

// Returns false if nothing was cut.
pub fn shave(center: Section) -> Bool { saving.change(edit @set, (edit it) => it.shave(center)) }

pub fn start_over() {
  saving.change(edit @set, (edit it) => it.start_over(it.note.blank()))
}

pub fn undo() {
  saving.change_unless_behind(edit @set, (edit it) => it.undo())
}

pub fn redo() {
  saving.change_unless_behind(edit @set, (edit it) => it.redo())
}

// Z comes here even while the button is disabled, and may then still show another tab's work.
pub fn put_back_shaving() {
  saving.change_unless_behind(edit @set, (edit it) => if has_shaving_to_put_back(it) {
    it.put_back_shaving()
  })
}

fn has_shaving_to_put_back(bars: Bars) -> Bool {
  bars.bench().can_undo() and bars.bench().profile != bars.note.blank()
}

pub fn begin_search(known: Course) {
  saving.change_unless_behind(edit @set, (edit it) => it.begin_search(known))
}

pub fn go_on_searching(found: Course) {
  saving.change_unless_behind(edit @set, (edit it) => it.go_on_searching(found))
}

pub fn wood_to_try() -> Profile? { @set.wood_to_try() }
pub fn end_stroke_and_search() { @set.end_stroke_and_search() }
