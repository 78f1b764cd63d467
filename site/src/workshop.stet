// The state of the eight bars, and which of them is on the bench.
import json { Json }
import storage
import ./advice
import ./carving { Carving }
import ./notes { Note }
import ./tuning { Offsets }
import ./vibration
import ./wood { Profile, Section }

// The browser keeps each bar's wood under its note's label. The history isn't kept.
data Saved { bars: Map<Text, Profile> = Map() }
Saved is Json

live saved = storage.slot("marimba", Saved {}, on.outside_change: follow_other_tab())

var carvings: List<Carving> = Note.all.map(bar => Carving(saved_profile(bar)))

// The bar on the bench.
pub var note = Note.c4
pub live profile = profile_of(@note)
pub live modes = vibration.modes(@profile, @note.length_mm)
pub live offsets = offsets_of(@note)
pub live suggested_cut = advice.suggested_cut(@note, @profile)
pub live is_uncarved = @profile == @note.blank()
pub live can_undo = @carvings[Int(@note)].can_undo()
pub live can_redo = @carvings[Int(@note)].can_redo()

// Whose stroke is under way. There's only one at a time, so each is a step of its own to undo.
pub type Carver = hand | apprentice

pub var carver: Carver? = none

live all_offsets = Note.all.map(bar => tuning.offsets(bar, profile_of(bar)))
pub live tuned_count = @all_offsets.count(found => found.is_in_tune())
pub live first_untuned = Note.all.first_where(bar => not offsets_of(bar).is_in_tune())

pub fn profile_of(bar: Note) -> Profile { @carvings[Int(bar)].profile }
pub fn offsets_of(bar: Note) -> Offsets { @all_offsets[Int(bar)] }

pub fn put_on_bench(bar: Note) {
  if bar == @note { return }
  end_stroke()
  @note = bar
}

pub fn begin_stroke(who: Carver) {
  end_stroke()
  @carver = who
}

pub fn end_stroke() {
  @carvings[Int(@note)].end_stroke()
  @carver = none
}

// Returns false if the wood there is at the safe minimum.
pub fn shave(center: Section) -> Bool {
  was_cut = @carvings[Int(@note)].shave(center)
  if was_cut { save() }
  was_cut
}

pub fn undo() {
  end_stroke()
  @carvings[Int(@note)].undo()
  save()
}

pub fn redo() {
  end_stroke()
  @carvings[Int(@note)].redo()
  save()
}

pub fn start_over() {
  end_stroke()
  @carvings[Int(@note)].start_over(@note.blank())
  save()
}

fn saved_profile(bar: Note) -> Profile { @saved.value.bars.get(bar.label) else bar.blank() }

fn save() {
  (label, latest) = (@note.label, @profile)
  @saved.change(it => it.bars[label] = latest)
}

// A bar that another tab has carved loses its history here, so that Undo can't erase that work.
fn follow_other_tab() {
  for bar in Note.all {
    if saved_profile(bar) == profile_of(bar) { continue }
    if bar == @note { end_stroke() }
    @carvings[Int(bar)] = Carving(saved_profile(bar))
  }
}
