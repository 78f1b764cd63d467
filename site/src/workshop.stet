// The state of the eight bars, their pitch, and which of them is on the bench.
import storage
import ./advice
import ./bars { Bars, Carver }
import ./course { Course }
import ./notes { Goal, Note, Pitch }
import ./saves
import ./shelf
import ./tuning { Offsets }
import ./vibration
import ./wood { Profile, Section }

var set = Bars(Note.all.map(bar => shelf.saved_bar(bar)), saved_pitch())

live other_tabs = storage.watch(shelf.key_prefix, on.outside_change: _ = follow_other_tab())

// Early changes show at once, and are saved here unless what comes back takes their place.
task recover {
  await shelf.wait_for_recovery()
  _ = follow_other_tab()
  shelf.end_recovery()
  save_bars()
  if @pitch != saved_pitch() { shelf.save_pitch(@pitch) }
}

fn saved_pitch() -> Pitch { shelf.saved_pitch() else :a440 }

pub live pitch = @set.pitch

// The bar on the bench.
pub live note = @set.note
pub live goal = goal_of(@note)
pub live profile = profile_of(@note)
pub live modes = vibration.modes(@profile, @note.length_mm)
pub live offsets = offsets_of(@note)
pub live suggested_cut = advice.suggested_cut(@goal, @profile)
pub live is_uncarved = @profile == @note.blank()
pub live can_undo = @set.bench().can_undo()
pub live can_redo = @set.bench().can_redo()
pub live can_put_back = @can_undo and not @is_uncarved

// Whose stroke is under way.
pub live carver = @set.carver

// Back on course, and how many shavings it has to look through.
pub live search = @set.search
pub live is_searching = @search is some(:looking(_))
pub live shavings_taken = @set.bench().shavings()

live all_offsets = Note.all.map(bar => tuning.offsets(goal_of(bar), profile_of(bar)))
pub live tuned_count = @all_offsets.count(found => found.is_in_tune())
pub live first_untuned = Note.all.first_where(bar => not offsets_of(bar).is_in_tune())

pub fn goal_of(bar: Note) -> Goal { bar.at(@pitch) }
pub fn profile_of(bar: Note) -> Profile { @set.of(bar).profile }
pub fn offsets_of(bar: Note) -> Offsets { @all_offsets[Int(bar)] }

pub fn put_on_bench(bar: Note) { @set.put_on_bench(bar) }
pub fn begin_stroke(who: Carver) { @set.begin_stroke(who) }
pub fn end_stroke() { @set.end_stroke() }

// Another tab's choice is taken in first, or it would be heard afterward and replace this one.
pub fn choose_pitch(chosen: Pitch) {
  follow_other_pitch()
  if chosen == @pitch { return }
  @set.choose_pitch(chosen)
  shelf.save_pitch(chosen)
}

// Returns false if nothing was cut.
pub fn shave(center: Section) -> Bool { change_wood((edit it, _) => it.shave(center)) }

// None of these steps over another tab's work that this one has yet to show.
pub fn undo() {
  change_wood((edit it, was_behind) => if not was_behind { it.undo() })
}

pub fn redo() {
  change_wood((edit it, was_behind) => if not was_behind { it.redo() })
}

pub fn put_back_shaving() {
  is_allowed = @can_put_back
  change_wood((edit it, was_behind) => if is_allowed and not was_behind { it.put_back_shaving() })
}

pub fn begin_search(known: Course) {
  change_wood((edit it, was_behind) => if not was_behind { it.begin_search(known) })
}

// Taking in another tab's work on this bar calls the search off, so this can't step over it either.
pub fn go_on_searching(found: Course) { change_wood((edit it, _) => it.go_on_searching(found)) }

pub fn wood_to_try() -> Profile? { @set.wood_to_try() }
pub fn call_off_search() { @set.call_off_search() }

pub fn start_over() { change_wood((edit it, _) => it.start_over(it.note.blank())) }

// Changes the bar on the bench, and saves it. Another tab may have saved without this one hearing
// of it yet, so that's taken in first, and `change` is told if it touched this bar. Otherwise one
// tab's work would replace the other's.
fn change_wood<R: Owned>(change: fn(edit Bars, Bool) -> R) -> R {
  was_behind = follow_other_tab()
  outcome = change(edit @set, was_behind)
  save_bars()
  outcome
}

fn save_bars() { shelf.save(bar => saves.of(@set.of(bar))) }

// Returns whether it took in work on the bar that's on the bench.
fn follow_other_tab() -> Bool {
  follow_other_pitch()
  var is_bench_changed = false
  for bar in Note.all {
    theirs = shelf.take_news(bar, profile_of(bar)) else continue
    if @set.adopt(bar, theirs) and bar == @set.note { is_bench_changed = true }
  }

  is_bench_changed
}

fn follow_other_pitch() {
  if shelf.take_new_pitch() is some(theirs) { @set.choose_pitch(theirs) }
}
