// Decides what cast a shadow, by comparing it with the normal shadow of one tablet.
must not panic

import ../machine { max_overlap_percent }
import ./shadows { Measure, Shape }

// How far a shadow may be from a whole number of tablets, as a percentage of one tablet. It doesn't
// grow with their number, or a longer run could hide a larger fragment. At 50, every area would
// fit. `tune`'s help and refusal spell these limits out again, in src/search.stet.
pub type Tolerance = Int where 1 <= it <= 49

// In a longer run, the tablets' own differences add up to as much as a fragment.
const max_touching = 3

pub type Finding =
  | tablets(Size)
  | fragment
  | unclear(Size)  // This holds the number of whole tablets that the area has room for.

// Whether a shape is that of `n` tablets. Their areas add up, but their lengths may overlap.
pub spec fn fits(shape: Shape, n: Int, normal: Shape, tolerance: Int) -> Bool {
  shortest = 100 * n - max_overlap_percent * (n - 1) - tolerance
  (100 * n - tolerance) * normal.area <= 100 * shape.area
    and 100 * shape.area <= (100 * n + tolerance) * normal.area
    and shortest * normal.duration <= 100 * shape.duration
    and 100 * shape.duration <= (100 * n + tolerance) * normal.duration
}

pub fn classify(shape: Shape, normal: Shape, tolerance: Tolerance) -> Finding {
  claim every n in 1..=3 { (result == :tablets(n)) == fits(shape, n, normal, tolerance) }
  claim if result is :tablets(n) { 1 <= n <= 3 }
  claim (result is :fragment) == (100 * shape.area < (100 - tolerance) * normal.area)

  // Whatever the tolerance, half a tablet is caught, alone or stuck to a whole one, and a perfect
  // tablet is counted.
  claim if 2 * shape.area <= normal.area { result is :fragment }
  claim if 2 * shape.area == 3 * normal.area { result is :unclear(_) }
  claim if shape == normal { result == :tablets(1) }

  count = (100 * shape.area + tolerance * normal.area) / (100 * normal.area)
  if count == 0 { return :fragment }
  if count > max_touching { return :unclear(count) }

  low = 100 * count - tolerance
  high = 100 * count + tolerance
  overlap = max_overlap_percent * (count - 1)
  is_whole = is_within_percent(shape.area, normal.area, low, high)
    and is_within_percent(shape.duration, normal.duration, low - overlap, high)
  if is_whole { :tablets(count) } else { :unclear(count) }
}

pub fn is_within_percent(value: Measure, normal: Measure, low: Int, high: Int) -> Bool {
  require 0 <= low <= high <= 1000

  low * normal <= 100 * value <= high * normal
}
