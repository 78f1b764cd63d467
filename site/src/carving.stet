// One bar and its history. The shavings taken between two lifts of the scraper are a stroke, and
// undo takes back a whole stroke.
must not panic

import ./wood { Profile, Section }

pub type Carving {
  pub readonly profile: Profile,
  past: List<Profile> = [],
  undone: List<Profile> = [],
  is_mid_stroke: Bool = false,
}
  claim if @is_mid_stroke { @past.size > 0 and @undone.is_empty() }

pub fn Carving.new(take profile: Profile) -> Carving { Carving { profile } }

pub fn Carving.can_undo(self) -> Bool { not @past.is_empty() }
pub fn Carving.can_redo(self) -> Bool { not @undone.is_empty() }

// Takes a shaving, and begins a stroke if none is under way. Returns false, and changes nothing, if
// the wood there is already at the safe minimum.
pub fn Carving.shave(edit self, center: Section) -> Bool {
  claim result == (old @profile[center] > wood.safe_minimum)
  claim if result {
    @profile == wood.shaved(old @profile, center)
  } else {
    identical(self, old self)
  }

  if not wood.can_shave(@profile, center) { return false }
  if not @is_mid_stroke { @remember() }
  @is_mid_stroke = true
  @profile = wood.shaved(@profile, center)
  true
}

pub fn Carving.end_stroke(edit self) { @is_mid_stroke = false }

// Swaps the bar for another piece of wood, as a step that can be undone.
pub fn Carving.start_over(edit self, blank: Profile) {
  claim @profile == blank
  claim @past == if blank == old @profile { old @past } else { old @past + [old @profile] }

  @end_stroke()
  if @profile == blank { return }
  @remember()
  @profile = blank
}

fn Carving.remember(edit self) {
  @past.push(@profile)
  @undone.clear()
}

pub fn Carving.undo(edit self) {
  claim if old @can_undo() {
    @past + [@profile] == old @past and @undone == old @undone + [old @profile]
  } else {
    identical(self, old self)
  }

  @end_stroke()
  earlier = @past.pop() else return
  @undone.push(replace(edit @profile, earlier))
}

pub fn Carving.redo(edit self) {
  claim if old @can_redo() {
    @undone + [@profile] == old @undone and @past == old @past + [old @profile]
  } else {
    identical(self, old self)
  }

  later = @undone.pop() else return
  @past.push(replace(edit @profile, later))
}

// However long a stroke is, one undo brings back the wood from before it. The earlier history comes
// back too, so the same holds for the next undo, and the one after.
// This function is here for its claim, and the page never calls it.
pub fn stroke_then_undo(before: Carving, first: Section, rest: [Section]) -> Carving {
  require not before.is_mid_stroke and wood.can_shave(before.profile, first)
  claim result.profile == before.profile and result.past == before.past

  var bar = before
  _ = bar.shave(first)
  for center in rest {
    invariant bar.is_mid_stroke and bar.past == before.past + [before.profile]

    _ = bar.shave(center)
  }

  bar.end_stroke()
  bar.undo()
  bar
}
