// Learns a product's normal shadow. That shadow is private to this module, so the only way to use
// it is `Calibration.classify`, which has to be told the product.
must not panic

import sorted
import ../machine { Millimeters, micros_per_mm }
import ./classifier { Finding, Tolerance, is_within_percent }
import ./shadows { Measure, Shape }

const max_samples = 64

// How far the learned duration may be from the one that the product's stated length predicts.
const length_margin_percent = 15

pub type SampleCount = Int where 3 <= it <= max_samples
pub type ProductId = distinct Int
pub data Product { id: ProductId, length: Millimeters }

pub type Calibration { pub readonly product: Product, normal: Shape }

pub fn Calibration.classify(self, product: Product, shape: Shape, tolerance: Tolerance) -> Finding {
  // Calibration from one product is never used for another.
  proved require product == @product

  claim result == classifier.classify(shape, @normal, tolerance)

  classifier.classify(shape, @normal, tolerance)
}

pub type Lesson = needs_more | learned(Calibration) | inconsistent

pub type Learner {
  pub readonly product: Product,
  wanted: SampleCount,
  samples: [Shape; max_samples] = [Shape { duration: 1, area: 1 }; max_samples],
  taken: Size = 0,
} where taken < wanted

pub fn Learner.new(product: Product, wanted: SampleCount) -> Learner { Learner { product, wanted } }

// After its last sample, the learner starts again from nothing.
pub fn Learner.add(edit self, sample: Shape, tolerance: Tolerance) -> Lesson {
  claim @product == old @product
  claim if result is :learned(learned) { learned.product == @product }

  @samples[@taken] = sample
  if @taken + 1 < @wanted {
    @taken += 1
    return :needs_more
  }

  @taken = 0
  normal = median(edit @samples[..@wanted])
  if not is_believable(normal, @samples[..@wanted], @product, tolerance) { return :inconsistent }
  :learned(Calibration { product: @product, normal })
}

// A median, unlike a mean, isn't dragged along by a few fragments or touching pairs.
fn median(edit samples: [Shape]) -> Shape {
  require samples.size > 0

  middle = samples.size / 2
  sorted.sort_unstable(edit samples, (a, b) => a.duration < b.duration)
  duration = samples[middle].duration
  sorted.sort_unstable(edit samples, (a, b) => a.area < b.area)
  Shape { duration, area: samples[middle].area }
}

// Two samples in three have to agree. Even then they could all be pairs, or all halves, and every
// bottle would pass with the wrong contents. The product's stated length rules that out.
fn is_believable(normal: Shape, samples: [Shape], product: Product, tolerance: Tolerance) -> Bool {
  agreeing = samples.count(sample => classifier.classify(sample, normal, tolerance) == :tablets(1))
  expected: Measure = product.length.units * micros_per_mm / 100
  (low, high) = (100 - length_margin_percent, 100 + length_margin_percent)
  3 * agreeing >= 2 * samples.size and is_within_percent(normal.duration, expected, low, high)
}
