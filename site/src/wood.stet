// A bar's thickness along its length, and what one shaving takes from it.
must not panic

// The count is odd, so that one section lies in the very middle.
pub const section_count = 29
pub const middle: Section = section_count / 2

// Thickness is counted in whole shavings.
pub const safe_minimum = 30
pub const full_thickness = 100
pub const shaving_mm = 0.25

pub type Section = Int where 0 <= it < section_count

// No code can make a bar that is too thin, because this type has no such value.
pub type Thickness = Int where safe_minimum <= it <= full_thickness
pub type Profile = List<Thickness> where it.size == section_count

claim every profile: Profile {
  profile.size == 29 and every thickness in profile { 30 <= thickness <= 100 }
}

// The blade is flat for two sections on each side of its center, and then curves away for three
// more. A narrow blade would leave slots, where this one leaves an arch.
pub const flat_reach = 2
const blade_reach = 5
const blade_slope = 8

pub fn can_shave(profile: Profile, center: Section) -> Bool { profile[center] > safe_minimum }

// The blade's curved edges only meet wood once its center has sunk into a hollow.
fn is_under_blade(profile: Profile, center: Section, section: Section) -> Bool {
  distance = (section - center).abs()
  if distance <= flat_reach { return true }
  clearance = (distance - flat_reach) * blade_slope
  distance <= blade_reach and profile[section] >= profile[center] + clearance
}

// The blade as README.md gives it. The numbers are written out, so that a slip in a constant above
// can't change this too. `wall` is how much thicker the wood is than at the blade's center.
spec fn blade_meets(distance: Int, wall: Int) -> Bool {
  match distance {
    0 | 1 | 2 => true
    3 => wall >= 8
    4 => wall >= 16
    5 => wall >= 24
    else => false
  }
}

// What's left of the bar after one shaving.
pub fn shaved(profile: Profile, center: Section) -> Profile {
  // A section loses a layer just when the blade meets it, and both it and the center can spare one.
  claim every i in 0..section_count {
    is_met = blade_meets((i - center).abs(), profile[i] - profile[center])
    (result[i] == profile[i] - 1) == (is_met and profile[i] > 30 and profile[center] > 30)
  }

  claim every i in 0..section_count { result[i] == profile[i] or result[i] == profile[i] - 1 }

  if not can_shave(profile, center) { return profile }
  List.filled_by(section_count, i => thickness_left(profile, center, i))
}

fn thickness_left(profile: Profile, center: Section, section: Section) -> Thickness {
  is_cut = can_shave(profile, section) and is_under_blade(profile, center, section)
  if is_cut { profile[section] - 1 } else { profile[section] }
}

// What's left after these shavings, one after another, or none if any of them would be refused.
pub spec fn left_after(profile: Profile, cuts: [Section]) -> Profile? {
  last = cuts.last() else return profile
  earlier = try left_after(profile, cuts[..cuts.size - 1])
  if can_shave(earlier, last) { shaved(earlier, last) } else { none }
}

pub fn replayed(profile: Profile, cuts: [Section]) -> Profile? {
  claim result == left_after(profile, cuts)

  var left: Profile = profile
  for i, cut in cuts {
    invariant left_after(profile, cuts[..i]) == left

    if not can_shave(left, cut) { return none }
    left = shaved(left, cut)
  }

  left
}

pub proof fn in_two_parts(profile: Profile, cuts: [Section], at: Int) {
  require 0 <= at <= cuts.size
  claim left_after(profile, cuts)
    == if left_after(profile, cuts[..at]) is some(partway) {
      left_after(partway, cuts[at..])
    } else {
      none
    }

  if at < cuts.size { in_two_parts(profile, cuts[..cuts.size - 1], at) }
}
