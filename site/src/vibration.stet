// Works out how a bar vibrates from its thickness. The bar is taken to be a thin beam that's free
// at both ends (the Euler-Bernoulli model), and is solved by Stodola's method: guess a shape, bend
// the beam under the inertia of that shape, and repeat until the shape stops changing.
must not panic

import math { pi, tau }
import ./wood { Profile }

const slices_per_section = 4
pub const slice_count = wood.section_count * slices_per_section

// In meters a second, along the grain of a hardwood such as padauk.
const speed_of_sound = 4000.0

const precision = 0.000_000_1
const max_rounds = 200

// A number for each slice of the bar.
pub type Slices = List<F64> where it.size == slice_count

// One of the ways in which the bar flexes. `shape` has each slice's sway, the largest being 1
// or -1.
pub data Mode { hertz: F64, shape: Slices }

// The sway at a point between the bar's left end, which is 0, and its right end, which is 1.
pub fn Mode.sway_at(self, along: F64) -> F64 {
  position = along * F64(slice_count) - 0.5
  left = position.floor().to_int_clamped(0, slice_count - 2)
  @shape[left] + (@shape[left + 1] - @shape[left]) * (position - F64(left))
}

// The main note and the first two overtones, in that order.
pub fn modes(profile: Profile, length_mm: Int) -> List<Mode> {
  claim result.size == 3

  depths: Slices = List.filled_by(slice_count, i => F64(profile[i / slices_per_section]))

  // A free bar can also rise and tilt without bending. Those motions make no sound, so they're
  // ruled out first, just as each mode is ruled out once it has been found.
  var known = List<Slices>()
  for rigid in [sampled(_ => 1.0), sampled(along => along)] {
    var shape: Slices = copy rigid
    _ = isolate(edit shape, known, depths)
    known.push(shape)
  }

  var found = List<Mode>()
  for still_points in 2..=4 {
    var shape: Slices = sampled(along => (F64(still_points) * pi * along).cos())
    give = settle(edit shape, known, depths)
    found.push(Mode { hertz: hertz_of(give, length_mm), shape: scaled_to_one(shape) })
    known.push(shape)
  }

  found
}

fn sampled(curve: fn(F64) -> F64) -> Slices {
  List.filled_by(slice_count, i => curve((F64(i) + 0.5) / F64(slice_count)))
}

// Turns a guess into the lowest mode that isn't known yet. Returns the mode's give, which is how
// far the beam bends under that shape's inertia.
fn settle(edit shape: Slices, known: [Slices], depths: Slices) -> F64 {
  var give = isolate(edit shape, known, depths)
  for _ in 0..max_rounds {
    bend(edit shape, depths)
    last_give = replace(edit give, isolate(edit shape, known, depths))
    if (give - last_give).abs() < precision * give { break }
  }

  give
}

// Replaces a shape with the bend that its inertia causes. A slice's mass goes with its depth, and
// its stiffness with the cube of that, which is why thinning a bar lowers it.
fn bend(edit shape: Slices, depths: Slices) {
  step = 1.0 / F64(slice_count)
  var shear = 0.0, moment = 0.0, slope = 0.0, sway = 0.0
  for i, depth in depths {
    shear += depth * shape[i] * step
    shape[i] = sway
    slope += moment / (depth * depth * depth) * step
    moment += shear * step
    sway += slope * step
  }
}

// Removes the known motions from a shape and scales it to a standard size. Returns the size it had.
fn isolate(edit shape: Slices, known: [Slices], depths: Slices) -> F64 {
  for motion in known {
    share = overlap(shape, motion, depths)
    for i, sway in motion { shape[i] -= share * sway }
  }

  size = overlap(shape, shape, depths).sqrt()
  for edit sway in shape { sway /= size }
  size
}

fn overlap(a: Slices, b: Slices, depths: Slices) -> F64 {
  var total = 0.0
  for i, depth in depths { total += depth * a[i] * b[i] }
  total
}

fn scaled_to_one(shape: Slices) -> Slices {
  var largest = 0.0
  for sway in shape { largest = max(largest, sway.abs()) }
  shape.map(sway => sway / largest)
}

// The beam was solved with a length of 1 and depths in shavings, so this puts the real units back.
fn hertz_of(give: F64, length_mm: Int) -> F64 {
  length = F64(length_mm) / 1000.0
  shaving = wood.shaving_mm / 1000.0
  speed_of_sound * shaving / (tau * length * length * (12.0 * give).sqrt())
}
