// Which shaving to take next.
import ./notes { Goal }
import ./tuning
import ./wood { Profile, Section, section_count }

spec fn error_after(goal: Goal, profile: Profile, center: Section) -> Int {
  tuning.offsets(goal, wood.shaved(profile, center)).error()
}

// The shaving that most reduces the tuning error, or none if no shaving reduces it. Each one is
// tried in full, since an estimate could rank two close cuts wrongly.
pub fn suggested_cut(goal: Goal, profile: Profile) -> Section? {
  claim never panics
  claim terminates

  spec now = tuning.offsets(goal, profile)
  claim (result is none)
    == every other in 0..section_count { error_after(goal, profile, other) >= now.error() }
  claim if result is some(cut) {
    every other in 0..section_count {
      error_after(goal, profile, cut) <= error_after(goal, profile, other)
    }
  }

  // Of two equally good cuts, it's the left one.
  claim if result is some(cut) {
    every other in 0..cut {
      error_after(goal, profile, cut) < error_after(goal, profile, other)
    }
  }

  // Nobody is told to spoil a finished bar, or to cut where the wood is too thin.
  claim if now.is_in_tune() { result is none }
  claim if result is some(cut) { profile[cut] > wood.safe_minimum }

  var best: Section? = none
  var least = tuning.offsets(goal, profile).error()
  for center in 0..section_count {
    invariant every tried in 0..center { least <= error_after(goal, profile, tried) }
    invariant if best is some(cut) {
      least == error_after(goal, profile, cut)
        and least < now.error()
        and every tried in 0..cut { least < error_after(goal, profile, tried) }
    } else {
      least == now.error()
    }

    error = tuning.offsets(goal, wood.shaved(profile, center)).error()
    if error < least {
      best = center
      least = error
    }
  }

  best
}
