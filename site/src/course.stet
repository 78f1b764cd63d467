// Where taking every suggested cut would lead.
must not panic

import ./advice
import ./notes { Goal }
import ./tuning
import ./wood { Profile }

// How many cuts are suggested, one after another, until none is.
pub spec fn cuts_to_go(goal: Goal, profile: Profile) -> Int {
  claim result >= 0
  decreases tuning.offsets(goal, profile).error()

  cut = advice.suggested_cut(goal, profile) else return 0
  1 + cuts_to_go(goal, wood.shaved(profile, cut))
}

// The wood that those cuts leave.
pub spec fn last_wood(goal: Goal, profile: Profile) -> Profile {
  decreases tuning.offsets(goal, profile).error()

  cut = advice.suggested_cut(goal, profile) else return profile
  last_wood(goal, wood.shaved(profile, cut))
}

pub spec fn is_on_course(goal: Goal, profile: Profile) -> Bool {
  tuning.offsets(goal, last_wood(goal, profile)).is_in_tune()
}

pub type Outlook = on_course(cuts: Int) | off_course(cents_short: Int)

// Each wood that the suggested cuts pass through. Finding them takes a good part of a second, and
// gives the outlook of them all.
pub type Course { goal: Goal, woods: List<Profile>, cents_short: Int }
  claim every i, profile in @woods {
    cuts_to_go(@goal, profile) == @woods.size - 1 - i
      and tuning.offsets(@goal, last_wood(@goal, profile)).error_cents() == @cents_short
  }

// If the cuts join a course that's known, the rest of it isn't worked out again.
pub fn of(goal: Goal, start: Profile, known: Course? = none) -> Course {
  claim result.outlook(goal, start) is not none
  claim terminates

  var woods = List<Profile>(), now: Profile = start
  loop {
    invariant (woods.first() else now) == start
    invariant every i, profile in woods {
      cuts_to_go(goal, profile) == cuts_to_go(goal, now) + woods.size - i
        and last_wood(goal, profile) == last_wood(goal, now)
    }

    decreases tuning.offsets(goal, now).error()

    if known is some(course) and course.goal == goal and course.woods.find(now) is some(i) {
      return Course { goal, woods: woods + course.woods[i..], cents_short: course.cents_short }
    }

    woods.push(now)
    cut = advice.suggested_cut(goal, now) else break
    now = wood.shaved(now, cut)
  }

  Course { goal, woods, cents_short: tuning.offsets(goal, now).error_cents() }
}

// It's none for another bar or pitch, or for wood that this course doesn't pass through.
pub fn Course.outlook(self, goal: Goal, profile: Profile) -> Outlook? {
  claim (result is not none) == (goal == @goal and @woods.has(profile))
  claim if result is some(:on_course(cuts)) {
    is_on_course(goal, profile) and cuts == cuts_to_go(goal, profile)
  }

  // Nobody is told to go on cutting a bar that's in tune, or that a sour one needs no more cuts.
  claim if result is some(found) {
    (found == :on_course(0)) == tuning.offsets(goal, profile).is_in_tune()
  }

  claim if result is some(:off_course(cents)) {
    not is_on_course(goal, profile)
      and cents == tuning.offsets(goal, last_wood(goal, profile)).error_cents()
  }

  if goal != @goal { return none }
  cuts = @woods.size - 1 - try @woods.find(profile)
  if @cents_short == 0 { :on_course(cuts) } else { :off_course(@cents_short) }
}
