// One bar and its history. The shavings taken between two lifts of the scraper are a stroke, and
// undo takes back a whole stroke.
must not panic

import ./strokes { Shavings, Step, adds_up }
import ./wood { Profile, Section }

pub type Carving {
  pub readonly profile: Profile,
  pub readonly past: List<Step> = [],
  pub readonly undone: List<Step> = [],
  pub readonly is_mid_stroke: Bool = false,
}
  claim adds_up(@past, @profile, @undone)
  claim if @is_mid_stroke {
    @past.last() is some(stroke) and stroke.cuts.size > 0 and @undone.is_empty()
  }
  claim every pub method except [undo, put_back] { can_be_undone(old self, self) }

// A change leaves the wood alone, or begins a step by keeping the wood from before it, or goes on
// with a stroke that has already kept it. None of those loses any of the history.
pub spec fn can_be_undone(before: Carving, after: Carving) -> Bool {
  is_untouched = after.profile == before.profile and not after.is_mid_stroke
  is_same_stroke = before.is_mid_stroke and after.is_mid_stroke
  undo_leads_to(after, before.profile, before.past)
    or (after.past == before.past and is_untouched)
    or (is_same_stroke
      and before.past.last() is some(stroke)
      and undo_leads_to(after, stroke.wood, before.past[..before.past.size - 1]))
}

// The latest step began with this wood and this history.
pub spec fn undo_leads_to(bar: Carving, profile: Profile, past: [Step]) -> Bool {
  bar.past.last()?.wood == profile and bar.past[..bar.past.size - 1] == past
}

// Only a stroke's first shaving adds a step, so one undo takes back all of them.
pub spec fn records_shaving(before: Carving, center: Section, after: Carving) -> Bool {
  if before.is_mid_stroke and before.past.last() is some(stroke) {
    undo_leads_to(after, stroke.wood, before.past[..before.past.size - 1])
      and after.past.last()?.cuts == stroke.cuts + [center]
  } else {
    undo_leads_to(after, before.profile, before.past) and after.past.last()?.cuts == [center]
  }
}

pub spec fn is_one_step_before(earlier: Carving, later: Carving) -> Bool {
  later.past.last() is some(step)
    and later.past == earlier.past + [step]
    and step.wood == earlier.profile
    and earlier.undone == later.undone + [Step { wood: later.profile, cuts: step.cuts }]
}

// The wood that the history has this many shavings back, or none if it doesn't go back so far.
pub spec fn Carving.wood_back(self, count: Int) -> Profile? {
  strokes.wood_back(@past, @profile, count)
}

pub spec fn Carving.total_shavings(self) -> Int { strokes.total_shavings(@past) }

// `earlier` has the wood that `later` has this many shavings back, and all of the wood behind that.
pub spec fn is_behind(earlier: Carving, count: Int, later: Carving) -> Bool {
  earlier.total_shavings() == later.total_shavings() - count
    and earlier.profile == later.wood_back(count)
    and every further in 0..=earlier.total_shavings() {
      earlier.wood_back(further) == later.wood_back(count + further)
    }
}

// The steps to redo are those that there were, behind any that lead to the wood that was left.
pub spec fn redo_leads_back(before: Carving, after: Carving) -> Bool {
  before.undone.is_prefix_of(after.undone)
    and (after.undone.get(before.undone.size)?.wood else after.profile) == before.profile
}

pub spec fn has_same_wood_and_history(a: Carving, b: Carving) -> Bool {
  a.profile == b.profile and a.past == b.past and a.undone == b.undone
}

pub fn Carving.new(
  take profile: Profile,
  take past: List<Step> = [],
  take undone: List<Step> = [],
) -> Carving {
  proved require adds_up(past, profile, undone)

  Carving { profile, past, undone }
}

pub fn Carving.can_undo(self) -> Bool { not @past.is_empty() }
pub fn Carving.can_redo(self) -> Bool { not @undone.is_empty() }

// How many shavings the history goes back.
pub fn Carving.shavings(self) -> Shavings {
  claim result == @total_shavings()
  claim every count in 0..=result { @wood_back(count) is not none }

  prove every count in 0..=@total_shavings() { @wood_back(count) is not none } by {
    strokes.goes_back_by_its_shavings(@past, @profile, count)
  }

  @past.sum(step => Shavings(step.shavings()))
}

// Takes a shaving, and begins a stroke if none is under way. Returns false, and changes nothing, if
// the wood there is already at the safe minimum.
pub fn Carving.shave(edit self, center: Section) -> Bool {
  claim result == (old @profile[center] > wood.safe_minimum)
  claim if result {
    @profile == wood.shaved(old @profile, center)
  } else {
    identical(self, old self)
  }

  claim if result { @is_mid_stroke and records_shaving(old self, center, self) }
  claim if result { is_behind(old self, 1, self) }

  if not wood.can_shave(@profile, center) { return false }
  if not @is_mid_stroke { @remember() }
  @is_mid_stroke = true
  @past[@past.size - 1].cuts.push(center)
  @profile = wood.shaved(@profile, center)
  true
}

pub fn Carving.end_stroke(edit self) {
  claim not @is_mid_stroke and has_same_wood_and_history(self, old self)

  @is_mid_stroke = false
}

// Swaps the bar for another piece of wood, as a step that can be undone.
pub fn Carving.start_over(edit self, blank: Profile) {
  claim @profile == blank and not @is_mid_stroke
  claim @past
    == if blank == old @profile { old @past } else { old @past + [Step { wood: old @profile }] }
  claim if blank == old @profile { @undone == old @undone } else { @undone.is_empty() }
  claim blank == old @profile or is_behind(old self, 1, self)

  @end_stroke()
  if @profile == blank { return }
  @remember()
  @profile = blank
}

fn Carving.remember(edit self) {
  proved require not @is_mid_stroke

  @past.push(Step { wood: @profile })
  @undone.clear()
}

pub fn Carving.undo(edit self) {
  claim if old @can_undo() { is_one_step_before(self, old self) } else { identical(self, old self) }
  claim if old @past.last() is some(step) { is_behind(self, step.shavings(), old self) }

  @end_stroke()
  Step { wood: earlier, cuts } = @past.pop() else return
  @undone.push(Step { wood: replace(edit @profile, earlier), cuts })
}

pub fn Carving.redo(edit self) {
  claim if old @can_redo() { is_one_step_before(old self, self) } else { identical(self, old self) }

  Step { wood: later, cuts } = @undone.pop() else return
  @past.push(Step { wood: replace(edit @profile, later), cuts })
}

// Goes back this many shavings, or as far as the history goes. The strokes that it passes become
// steps to redo, and one that it stops inside is split in two.
pub fn Carving.put_back(edit self, count: Shavings) {
  require count >= 0
  claim not @is_mid_stroke and redo_leads_back(old self, self)
  claim if count <= (old self).total_shavings() { is_behind(self, count, old self) }

  @end_stroke()
  var left = count
  while left > 0 and @past.last()?.shavings() is some(shavings) {
    invariant not @is_mid_stroke and redo_leads_back(old self, self)
    invariant 0 <= left <= count and is_behind(self, count - left, old self)

    passed = min(left, shavings)
    if passed < shavings { @split_off(Int(passed)) }
    @undo()
    left -= passed
  }
}

// Makes the latest stroke's last shavings a step of their own.
fn Carving.split_off(edit self, count: Int) {
  proved require not @is_mid_stroke
  proved require @past.last() is some(latest) and 0 < count < latest.cuts.size
  claim is_behind(self, 0, old self) and @undone == old @undone
  claim not @is_mid_stroke and @past.last()?.shavings() == count

  Step { wood: start, cuts } = @past.remove(@past.size - 1)
  kept = cuts.size - count
  proof wood.in_two_parts(start, cuts, kept)
  partway = wood.replayed(start, cuts[..kept]) else panic("a stroke's shavings add up")
  @past.push(Step { wood: start, cuts: copy cuts[..kept] })
  @past.push(Step { wood: partway, cuts: copy cuts[kept..] })
  prove every further in 0..count { @wood_back(further) == (old self).wood_back(further) } by {
    wood.in_two_parts(@past[@past.size - 2].wood, cuts[..cuts.size - further], kept)
  }
}

// However long a stroke is, one undo brings back the wood from before it. The earlier history comes
// back too, so the same holds for the next undo, and the one after.
// The page never calls this. It shows that the methods above, which it does call, add up to that.
pub fn stroke_then_undo(before: Carving, first: Section, rest: [Section]) -> Carving {
  require not before.is_mid_stroke and wood.can_shave(before.profile, first)
  claim result.profile == before.profile and result.past == before.past

  var bar = before
  _ = bar.shave(first)
  for center in rest {
    invariant bar.is_mid_stroke and undo_leads_to(bar, before.profile, before.past)

    _ = bar.shave(center)
  }

  bar.end_stroke()
  bar.undo()
  bar
}

// However far a bar goes back, redoing the steps that this adds gives the wood that it left, with
// the same steps still to redo. The page never calls this either.
pub fn put_back_then_redo(before: Carving, count: Shavings) -> Carving {
  require count >= 0
  claim result.profile == before.profile and result.undone == before.undone
  claim terminates

  var bar = before
  bar.put_back(count)
  while bar.undone.size > before.undone.size {
    invariant redo_leads_back(before, bar)

    bar.redo()
  }

  bar
}
