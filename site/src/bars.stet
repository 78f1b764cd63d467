// The eight bars, their pitch, which of them is on the bench, and the stroke or search that's under
// way. These methods are all that the page can do to its wood.
must not panic

import ./carving {
  Carving, can_be_undone, has_same_wood_and_history, is_behind, is_one_step_before, records_shaving,
  redo_leads_back,
}
import ./course { Course, is_on_course }
import ./notes { Goal, Note, Pitch }
import ./saves { SavedBar, is_opened_from }
import ./strokes { Shavings }
import ./wood { Profile, Section }

// There's only one stroke at a time, so each is a step of its own to undo.
pub type Carver = hand | apprentice

// How far Back on course has got. While it's looking, the next wood to try is this many shavings
// back.
pub type Search = looking(Shavings) | went_back(Shavings) | found_nothing

type Carvings = List<Carving> where it.size == Note.all.size

pub type Bars {
  carvings: Carvings,
  // The bar on the bench.
  pub readonly note: Note = :c4,
  pub readonly pitch: Pitch,
  pub readonly carver: Carver? = none,
  pub readonly search: Search? = none,
}
  // No stroke is left open on a bar that nobody is carving, where it would join the next one.
  claim every bar: Note {
    if @of(bar).is_mid_stroke { bar == @note and @carver is not none }
  }
  // Work on one bar leaves the other seven and their histories alone.
  claim every pub method except [adopt] { differ_only_in(old @note, old self, self) }
  // Wood changes only in steps that can be undone.
  claim every pub method except [undo, put_back_shaving, go_on_searching, adopt] {
    every bar: Note { can_be_undone((old self).of(bar), @of(bar)) }
  }
  claim every pub method except [put_on_bench] { @note == old @note }
  claim every pub method except [choose_pitch] { @pitch == old @pitch }
  // A search has passed only wood that's off course, and gives up only at the history's beginning.
  claim if @search is some(:looking(count)) {
    0 < count <= @bench().total_shavings()
      and is_off_course_for(count, @goal(), @bench())
      and @bench().wood_back(count) is not none
  }
  claim if @search is some(:found_nothing) {
    is_off_course_for(@bench().total_shavings() + 1, @goal(), @bench())
  }
  // Changing bars or the pitch, or the wood or history on the bench, calls a search off.
  claim every pub method {
    if @search is some(:looking(_)) {
      @goal() == old @goal() and has_same_wood_and_history(@bench(), old @bench())
    }
  }

// Putting back fewer than this many shavings, or none, leaves the bar off course.
spec fn is_off_course_for(count: Int, goal: Goal, bar: Carving) -> Bool {
  every fewer in 0..count {
    bar.wood_back(fewer) is some(profile) and not is_on_course(goal, profile)
  }
}

// A search either leaves the wood and history alone, or stops at the latest wood that's on course.
spec fn is_sound_search(before: Carving, after: Bars) -> Bool {
  if after.search is some(:went_back(count)) {
    is_behind(after.bench(), count, before)
      and redo_leads_back(before, after.bench())
      and is_on_course(after.goal(), after.bench().profile)
      and is_off_course_for(count, after.goal(), before)
      and after.carver is none
  } else {
    has_same_wood_and_history(after.bench(), before)
  }
}

spec fn differ_only_in(changed: Note, a: Bars, b: Bars) -> Bool {
  every bar: Note { bar == changed or identical(a.of(bar), b.of(bar)) }
}

pub fn Bars.new(saved: [SavedBar], pitch: Pitch) -> Bars {
  require saved.size == Note.all.size
  claim every bar: Note { is_opened_from(result.of(bar), saved[Int(bar)]) }
  claim result.pitch == pitch

  Bars { carvings: saved.map(bar => bar.opened()), pitch }
}

pub fn Bars.of(self, bar: Note) -> read Carving { @carvings[Int(bar)] }
pub fn Bars.bench(self) -> read Carving { @of(@note) }
pub fn Bars.goal(self) -> Goal { @note.at(@pitch) }

pub fn Bars.put_on_bench(edit self, bar: Note) {
  claim @note == bar and @carver == if bar == old @note { old @carver } else { none }
  claim has_same_wood_and_history(@of(old @note), old @bench())

  if bar == @note { return }
  @end_stroke_and_search()
  @note = bar
}

pub fn Bars.choose_pitch(edit self, pitch: Pitch) {
  claim @pitch == pitch
  claim every bar: Note { has_same_wood_and_history(@of(bar), (old self).of(bar)) }
  claim if pitch == old @pitch {
    identical(self, old self)
  } else {
    @carver is none and @search is none
  }

  if pitch == @pitch { return }
  @end_stroke_and_search()
  @pitch = pitch
}

pub fn Bars.begin_stroke(edit self, who: Carver) {
  claim @carver == who and not @bench().is_mid_stroke
  claim has_same_wood_and_history(@bench(), old @bench())

  @end_stroke()
  @carver = who
}

pub fn Bars.end_stroke(edit self) {
  claim @carver is none and has_same_wood_and_history(@bench(), old @bench())

  @carvings[Int(@note)].end_stroke()
  @carver = none
}

// Returns false, and changes nothing, if the stroke has ended or the wood there is at the minimum.
pub fn Bars.shave(edit self, center: Section) -> Bool {
  spec was = old @bench()
  claim result == (old @carver is not none and was.profile[center] > wood.safe_minimum)
  claim if result {
    @bench().profile == wood.shaved(was.profile, center)
      and records_shaving(was, center, @bench())
      and @bench().is_mid_stroke
      and @carver == old @carver
  } else {
    identical(self, old self)
  }

  if @carver is none or not wood.can_shave(@bench().profile, center) { return false }
  @search = none
  @carvings[Int(@note)].shave(center)
}

pub fn Bars.start_over(edit self, blank: Profile) {
  claim @carver is none and @bench().profile == blank

  @end_stroke_and_search()
  @carvings[Int(@note)].start_over(blank)
}

pub fn Bars.undo(edit self) {
  spec was = old @bench()
  claim @carver is none
  claim if was.past.is_empty() {
    has_same_wood_and_history(@bench(), was)
  } else {
    is_one_step_before(@bench(), was)
  }

  @end_stroke()
  if @bench().can_undo() { @search = none }
  @carvings[Int(@note)].undo()
}

pub fn Bars.redo(edit self) {
  spec was = old @bench()
  claim @carver is none
  claim if was.undone.is_empty() {
    has_same_wood_and_history(@bench(), was)
  } else {
    is_one_step_before(was, @bench())
  }

  @end_stroke()
  if @bench().can_redo() { @search = none }
  @carvings[Int(@note)].redo()
}

pub fn Bars.put_back_shaving(edit self) {
  spec was = old @bench()
  claim @carver is none and redo_leads_back(was, @bench())
  claim if was.past.is_empty() {
    has_same_wood_and_history(@bench(), was)
  } else {
    is_behind(@bench(), 1, was)
  }

  @end_stroke()
  if @bench().can_undo() { @search = none }
  @carvings[Int(@note)].put_back(1)
}

// Begins to look back for wood that's on course, if `known` shows that the bench's wood isn't.
pub fn Bars.begin_search(edit self, known: Course) {
  claim if known.outlook(@goal(), old @bench().profile) is some(:off_course(_)) {
    @carver is none
      and @search is some(:looking(_) | :found_nothing)
      and has_same_wood_and_history(@bench(), old @bench())
  } else {
    identical(self, old self)
  }

  if known.outlook(@goal(), @bench().profile) is not some(:off_course(_)) { return }
  @end_stroke()
  @look_past(0)
}

// The wood whose course the search needs next.
pub fn Bars.wood_to_try(self) -> Profile? {
  claim result == if @search is some(:looking(count)) { @bench().wood_back(count) } else { none }

  some(:looking(count)) = @search else return none
  var earlier = copy @bench()
  earlier.put_back(count)
  earlier.profile
}

// Goes back to the wood to try if it's on course, or else looks past it. A course that isn't that
// wood's changes nothing, since it may come after the search has been called off.
pub fn Bars.go_on_searching(edit self, found: Course) {
  claim if old @wood_to_try() is some(profile) and found.outlook(@goal(), profile) is not none {
    @search != old @search and @search is not none and is_sound_search(old @bench(), self)
  } else {
    identical(self, old self)
  }

  some(:looking(count)) = @search else return
  profile = @wood_to_try() else return
  match found.outlook(@goal(), profile) {
    none => {}
    some(:off_course(_)) => @look_past(count)
    some(:on_course(_)) => {
      @end_stroke()
      @search = :went_back(count)
      @carvings[Int(@note)].put_back(count)
    }
  }
}

fn Bars.look_past(edit self, count: Shavings) {
  proved require count >= 0 and is_off_course_for(count + 1, @goal(), @bench())

  @search = if count < @bench().shavings() { :looking(count + 1) } else { :found_nothing }
}

// This also clears what a finished search found.
pub fn Bars.end_stroke_and_search(edit self) {
  claim @search is none and @carver is none and has_same_wood_and_history(@bench(), old @bench())

  @end_stroke()
  @search = none
}

// Takes in a bar as another tab has left it, with its history, and ends any stroke on it. Returns
// false, and changes nothing, for the same wood with no history, or with the one that this tab
// would save, which may be the shorter.
pub fn Bars.adopt(edit self, bar: Note, theirs: SavedBar) -> Bool {
  spec was = (old self).of(bar)
  claim differ_only_in(bar, old self, self)
  claim result
    == (theirs.profile != was.profile or (theirs.has_history() and theirs != saves.of(was)))
  claim if result {
    is_opened_from(@of(bar), theirs) and @carver == if bar == @note { none } else { old @carver }
  } else {
    identical(self, old self)
  }

  mine = saves.of(@of(bar))
  if theirs == mine or theirs == mine.wood_alone() { return false }
  if bar == @note { @end_stroke_and_search() }
  @carvings[Int(bar)] = theirs.opened()
  true
}
