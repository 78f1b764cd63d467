// The steps that Undo and Redo take, and the shavings that each is made of.
must not panic

import ./wood { Profile, Section }

// `wood` is where Undo or Redo leads, and `cuts` are the stroke's shavings in the order that they
// were taken. A swap for a fresh bar has none, and nor has a stroke that an earlier version saved.
pub data Step { wood: Profile, cuts: List<Section> = [] }

// A count of shavings. No history is too long for this to hold its total.
pub type Shavings = i128

// A step that has no cuts can't be split, and counts as one shaving.
pub fn Step.shavings(self) -> Size { max(@cuts.size, 1) }

// Each list has its nearest step last.
pub spec fn adds_up(past: [Step], profile: Profile, undone: [Step]) -> Bool {
  (every i, step in past {
    leads_to(step.wood, step.cuts, nearer_wood(past, i, profile))
  })
    and every i, step in undone {
      leads_to(nearer_wood(undone, i, profile), step.cuts, step.wood)
    }
}

pub fn check_adds_up(past: [Step], profile: Profile, undone: [Step]) -> Bool {
  claim result == adds_up(past, profile, undone)

  for i, step in past {
    if not leads_to(step.wood, step.cuts, nearer_wood(past, i, profile)) { return false }
  }

  for i, step in undone {
    if not leads_to(nearer_wood(undone, i, profile), step.cuts, step.wood) { return false }
  }

  true
}

fn leads_to(earlier: Profile, cuts: [Section], later: Profile) -> Bool {
  cuts.is_empty() or wood.replayed(earlier, cuts) == later
}

fn nearer_wood(steps: [Step], i: Size, profile: Profile) -> Profile {
  if i + 1 < steps.size { steps[i + 1].wood } else { profile }
}

pub spec fn wood_back(past: [Step], profile: Profile, count: Int) -> Profile? {
  if count <= 0 { return profile }
  step = try past.last()
  if count < step.cuts.size {
    return wood.left_after(step.wood, step.cuts[..step.cuts.size - count])
  }

  wood_back(past[..past.size - 1], step.wood, count - max(step.cuts.size, 1))
}

pub spec fn total_shavings(past: [Step]) -> Int { past.sum(step => Shavings(step.shavings())) }

pub proof fn goes_back_by_its_shavings(past: [Step], profile: Profile, count: Int) {
  require adds_up(past, profile, [])
  claim (wood_back(past, profile, count) is not none) == (count <= total_shavings(past))

  step = past.last() else return
  if 0 < count < step.cuts.size {
    wood.in_two_parts(step.wood, step.cuts, step.cuts.size - count)
  }

  goes_back_by_its_shavings(past[..past.size - 1], step.wood, count - step.shavings())
}
