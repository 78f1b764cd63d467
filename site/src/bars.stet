// The eight bars, which of them is on the bench, and whose stroke is under way. These methods are
// all that the page can do to its wood.
must not panic

import ./carving {
  Carving, can_be_undone, has_gone_back, redo_leads_back, has_same_wood_and_history,
  is_one_step_before, records_shaving,
}
import ./notes { Note }
import ./saves { SavedBar, is_opened_from }
import ./wood { Profile, Section }

// There's only one stroke at a time, so each is a step of its own to undo.
pub type Carver = hand | apprentice

type Carvings = List<Carving> where it.size == Note.all.size

pub type Bars {
  carvings: Carvings,
  // The bar on the bench.
  pub readonly note: Note = :c4,
  pub readonly carver: Carver? = none,
}
  // No stroke is left open on a bar that nobody is carving, where it would join the next one.
  claim every bar: Note {
    if @of(bar).is_mid_stroke { bar == @note and @carver is not none }
  }
  // Work on one bar leaves the other seven and their histories alone.
  claim every pub method except [adopt] { differ_only_in(old @note, old self, self) }
  // Wood changes only in steps that can be undone.
  claim every pub method except [undo, put_back_shaving, adopt] {
    every bar: Note { can_be_undone((old self).of(bar), @of(bar)) }
  }
  claim every pub method except [put_on_bench] { @note == old @note }

spec fn differ_only_in(changed: Note, a: Bars, b: Bars) -> Bool {
  every bar: Note { bar == changed or identical(a.of(bar), b.of(bar)) }
}

pub fn Bars.new(saved: [SavedBar]) -> Bars {
  require saved.size == Note.all.size
  claim every bar: Note { is_opened_from(result.of(bar), saved[Int(bar)]) }

  Bars { carvings: saved.map(bar => bar.opened()) }
}

pub fn Bars.of(self, bar: Note) -> read Carving { @carvings[Int(bar)] }
pub fn Bars.bench(self) -> read Carving { @of(@note) }

pub fn Bars.put_on_bench(edit self, bar: Note) {
  claim @note == bar and @carver == if bar == old @note { old @carver } else { none }
  claim has_same_wood_and_history(@of(old @note), old @bench())

  if bar == @note { return }
  @end_stroke()
  @note = bar
}

pub fn Bars.begin_stroke(edit self, who: Carver) {
  claim @carver == who and not @bench().is_mid_stroke
  claim has_same_wood_and_history(@bench(), old @bench())

  @end_stroke()
  @carver = who
}

pub fn Bars.end_stroke(edit self) {
  claim @carver is none and has_same_wood_and_history(@bench(), old @bench())

  @carvings[Int(@note)].end_stroke()
  @carver = none
}

// Returns false, and changes nothing, if the stroke has ended or the wood there is at the minimum.
pub fn Bars.shave(edit self, center: Section) -> Bool {
  spec was = old @bench()
  claim result == (old @carver is not none and was.profile[center] > wood.safe_minimum)
  claim if result {
    @bench().profile == wood.shaved(was.profile, center)
      and records_shaving(was, center, @bench())
      and @bench().is_mid_stroke
      and @carver == old @carver
  } else {
    identical(self, old self)
  }

  if @carver is none { return false }
  @carvings[Int(@note)].shave(center)
}

pub fn Bars.start_over(edit self, blank: Profile) {
  claim @carver is none and @bench().profile == blank

  @end_stroke()
  @carvings[Int(@note)].start_over(blank)
}

pub fn Bars.undo(edit self) {
  spec was = old @bench()
  claim @carver is none
  claim if was.past.is_empty() {
    has_same_wood_and_history(@bench(), was)
  } else {
    is_one_step_before(@bench(), was)
  }

  @end_stroke()
  @carvings[Int(@note)].undo()
}

pub fn Bars.redo(edit self) {
  spec was = old @bench()
  claim @carver is none
  claim if was.undone.is_empty() {
    has_same_wood_and_history(@bench(), was)
  } else {
    is_one_step_before(was, @bench())
  }

  @end_stroke()
  @carvings[Int(@note)].redo()
}

pub fn Bars.put_back_shaving(edit self) {
  spec was = old @bench()
  claim @carver is none and redo_leads_back(was, @bench())
  claim if was.past.is_empty() {
    has_same_wood_and_history(@bench(), was)
  } else {
    has_gone_back(was, 1, @bench())
  }

  @end_stroke()
  @carvings[Int(@note)].put_back(1)
}

// Takes in a bar as another tab has left it, with its history, and ends any stroke on it. Returns
// false, and changes nothing, for the same wood with no history, or with the one that this tab
// would save, which may be the shorter.
pub fn Bars.adopt(edit self, bar: Note, theirs: SavedBar) -> Bool {
  spec was = (old self).of(bar)
  claim differ_only_in(bar, old self, self)
  claim result
    == (theirs.profile != was.profile or (theirs.has_history() and theirs != saves.of(was)))
  claim if result {
    is_opened_from(@of(bar), theirs) and @carver == if bar == @note { none } else { old @carver }
  } else {
    identical(self, old self)
  }

  mine = saves.of(@of(bar))
  if theirs == mine or theirs == mine.wood_alone() { return false }
  if bar == @note { @end_stroke() }
  @carvings[Int(bar)] = theirs.opened()
  true
}
