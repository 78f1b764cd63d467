// One bar and its history. The shavings taken between two lifts of the scraper are a stroke, and
// undo takes back a whole stroke.
must not panic

import ./wood { Profile, Section }

pub type Carving {
  pub readonly profile: Profile,
  pub readonly past: List<Profile> = [],
  pub readonly undone: List<Profile> = [],
  pub readonly is_mid_stroke: Bool = false,
}
  claim if @is_mid_stroke { @past.size > 0 and @undone.is_empty() }
  claim every pub method except [undo] { can_be_undone(old self, self) }

// A change leaves the wood alone, or begins a step by keeping the wood from before it, or goes on
// with a stroke that has already kept it. None of those loses any of the history.
pub spec fn can_be_undone(before: Carving, after: Carving) -> Bool {
  is_untouched = after.profile == before.profile and not after.is_mid_stroke
  is_same_stroke = before.is_mid_stroke and after.is_mid_stroke
  after.past == before.past + [before.profile]
    or (after.past == before.past and (is_untouched or is_same_stroke))
}

pub spec fn has_same_wood_and_history(a: Carving, b: Carving) -> Bool {
  a.profile == b.profile and a.past == b.past and a.undone == b.undone
}

pub fn Carving.new(
  take profile: Profile,
  take past: List<Profile> = [],
  take undone: List<Profile> = [],
) -> Carving {
  Carving { profile, past, undone }
}

pub fn Carving.can_undo(self) -> Bool { not @past.is_empty() }
pub fn Carving.can_redo(self) -> Bool { not @undone.is_empty() }

// Takes a shaving, and begins a stroke if none is under way. Returns false, and changes nothing, if
// the wood there is already at the safe minimum.
pub fn Carving.shave(edit self, center: Section) -> Bool {
  claim result == (old @profile[center] > wood.safe_minimum)
  claim if result {
    @profile == wood.shaved(old @profile, center)
  } else {
    identical(self, old self)
  }

  // Only a stroke's first shaving adds a step, so one undo takes back all of them.
  claim if result {
    @is_mid_stroke
      and @past == if old @is_mid_stroke { old @past } else { old @past + [old @profile] }
  }

  if not wood.can_shave(@profile, center) { return false }
  if not @is_mid_stroke { @remember() }
  @is_mid_stroke = true
  @profile = wood.shaved(@profile, center)
  true
}

pub fn Carving.end_stroke(edit self) {
  claim not @is_mid_stroke and has_same_wood_and_history(self, old self)

  @is_mid_stroke = false
}

// Swaps the bar for another piece of wood, as a step that can be undone.
pub fn Carving.start_over(edit self, blank: Profile) {
  claim @profile == blank and not @is_mid_stroke
  claim @past == if blank == old @profile { old @past } else { old @past + [old @profile] }
  claim if blank == old @profile { @undone == old @undone } else { @undone.is_empty() }

  @end_stroke()
  if @profile == blank { return }
  @remember()
  @profile = blank
}

fn Carving.remember(edit self) {
  @past.push(@profile)
  @undone.clear()
}

pub fn Carving.undo(edit self) {
  claim if old @can_undo() {
    @past + [@profile] == old @past and @undone == old @undone + [old @profile]
  } else {
    identical(self, old self)
  }

  @end_stroke()
  earlier = @past.pop() else return
  @undone.push(replace(edit @profile, earlier))
}

pub fn Carving.redo(edit self) {
  claim if old @can_redo() {
    @undone + [@profile] == old @undone and @past == old @past + [old @profile]
  } else {
    identical(self, old self)
  }

  later = @undone.pop() else return
  @past.push(replace(edit @profile, later))
}

// However long a stroke is, one undo brings back the wood from before it. The earlier history comes
// back too, so the same holds for the next undo, and the one after.
// The page never calls this. It shows that the methods above, which it does call, add up to that.
pub fn stroke_then_undo(before: Carving, first: Section, rest: [Section]) -> Carving {
  require not before.is_mid_stroke and wood.can_shave(before.profile, first)
  claim result.profile == before.profile and result.past == before.past

  var bar = before
  _ = bar.shave(first)
  for center in rest {
    invariant bar.is_mid_stroke and bar.past == before.past + [before.profile]

    _ = bar.shave(center)
  }

  bar.end_stroke()
  bar.undo()
  bar
}
