// The geometry of a bar that's seen from the side, in the units of its picture.
import math { tau }
import ./wood { Profile, Section, section_count }

pub const width = 760.0
pub const height = 250.0
pub const section_width = 24.0
pub const bar_length: F64 = section_width * F64(section_count)
pub const left: F64 = (width - bar_length) / 2.0
pub const top = 64.0
const shaving_height = 1.2
const point_count = section_count * 2

// A place on the bar is given by how far along it is, from 0 at the left end to 1 at the right.
pub fn x_at(along: F64) -> F64 { left + along * bar_length }

pub fn along_at(x: F64) -> F64 { ((x - left) / bar_length).clamp(0.0, 1.0) }

pub fn section_at(along: F64) -> Section {
  (along * F64(section_count)).floor().to_int_clamped(0, section_count - 1)
}

pub fn x_of(section: Section) -> F64 { left + (F64(section) + 0.5) * section_width }

pub fn y_at(shavings: F64) -> F64 { top + shavings * shaving_height }

// The underside slopes from each section's thickness to the next, and is exact at their centers.
fn thickness_at(profile: Profile, along: F64) -> F64 {
  position = along * F64(section_count) - 0.5
  before = position.floor().to_int_clamped(0, section_count - 2)
  past = (position - F64(before)).clamp(0.0, 1.0)
  F64(profile[before]) + F64(profile[before + 1] - profile[before]) * past
}

// The angle at which a blade lies against the underside, in degrees clockwise.
pub fn tilt_at(profile: Profile, section: Section) -> F64 {
  from = max(section - wood.flat_reach, 0)
  to = min(section + wood.flat_reach, section_count - 1)
  drop = y_at(F64(profile[to])) - y_at(F64(profile[from]))
  (drop / (x_of(to) - x_of(from))).atan() * 360.0 / tau
}

fn points(y_of: fn(F64) -> F64) -> List<Text> {
  List.filled_by(point_count + 1, i => {
    along = F64(i) / F64(point_count)
    "{x_at(along).to_fixed(1)},{y_of(along).to_fixed(1)}"
  })
}

// The points of a polygon round the bar. `sag` says how far each place has moved down.
pub fn outline(profile: Profile, sag: fn(F64) -> F64) -> Text {
  upper = points(along => top + sag(along))
  lower = points(along => y_at(thickness_at(profile, along)) + sag(along))
  (upper + lower.reversed()).join(" ")
}

// The points of a line that runs through the wood, so many shavings below its top.
pub fn line_at(shavings: F64, sag: fn(F64) -> F64) -> Text {
  points(along => y_at(shavings) + sag(along)).join(" ")
}

// One wandering line of grain. Each `seed` gives another.
pub fn grain(shavings: F64, seed: F64, sag: fn(F64) -> F64) -> Text {
  line_at(
    shavings,
    along => sag(along)
      + 3.0 * (along * 7.0 + seed).sin()
      + 1.5 * (along * 19.0 + seed * 3.0).sin(),
  )
}
