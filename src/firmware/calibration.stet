// Learns a product's normal shadow. That shadow is private to this module, so the only way to use
// it is `Calibration.classify`, which has to be told the product.
must not panic

import sorted
import ../machine { Millimeters, micros_per_mm }
import ./classifier { Finding, Tolerance, fits, is_within_percent }
import ./shadows { Measure, Shape }

const max_samples = 64

// How far the learned duration may be from the one that the product's stated length predicts.
const length_margin_percent = 15

pub type SampleCount = Int where 3 <= it <= max_samples
pub type ProductId = distinct Int
pub data Product { id: ProductId, length: Millimeters }

pub type Calibration { pub readonly product: Product, normal: Shape }
  claim suits_length(@normal, @product)

// Whether a shadow's duration is within 15% of what the product's length predicts. A unit of length
// is a hundredth of a millimeter, which takes 10 microseconds to pass.
spec fn suits_length(shape: Shape, product: Product) -> Bool {
  predicted = 10 * product.length.units
  85 * predicted <= 100 * shape.duration <= 115 * predicted
}

// Whether at least two thirds of the samples look like one tablet.
spec fn most_agree(samples: [Shape], normal: Shape, tolerance: Int) -> Bool {
  3 * samples.count(sample => fits(sample, 1, normal, tolerance)) >= 2 * samples.size
}

pub fn Calibration.classify(self, product: Product, shape: Shape, tolerance: Tolerance) -> Finding {
  // Calibration from one product is never used for another.
  proved require product == @product

  claim result == classifier.classify(shape, @normal, tolerance)

  classifier.classify(shape, @normal, tolerance)
}

pub type Lesson = needs_more | learned(Calibration) | inconsistent

pub type Learner {
  pub readonly product: Product,
  pub readonly wanted: SampleCount,
  samples: [Shape; max_samples] = [Shape { duration: 1, area: 1 }; max_samples],
  taken: Size = 0,
} where taken < wanted

pub fn Learner.new(product: Product, wanted: SampleCount) -> Learner { Learner { product, wanted } }

pub spec fn Learner.collected(self) -> [Shape] { @samples[..@taken] }

// After its last sample, the learner starts again from nothing.
pub fn Learner.add(edit self, sample: Shape, tolerance: Tolerance) -> Lesson {
  spec so_far = (old self).collected() + [sample]
  claim @product == old @product and @wanted == old @wanted
  claim (result is :needs_more) == (so_far.size < @wanted)
  claim if result is :needs_more { @collected() == so_far }
  claim if result is :learned(learned) { learned.product == @product }
  claim if result is :learned(learned) { most_agree(so_far, learned.normal, tolerance) }

  // Perfect tablets of a believable length are always learned.
  claim if result is :inconsistent and suits_length(sample, @product) {
    any other in so_far { other != sample }
  }

  @samples[@taken] = sample
  if @taken + 1 < @wanted {
    @taken += 1
    return :needs_more
  }

  @taken = 0
  samples = @samples[..@wanted]
  normal = Shape {
    duration: median(samples, shape => shape.duration),
    area: median(samples, shape => shape.area),
  }

  if not is_believable(normal, samples, @product, tolerance) { return :inconsistent }
  :learned(Calibration { product: @product, normal })
}

// A median, unlike a mean, isn't dragged along by a few fragments or touching pairs.
fn median(samples: [Shape], measure: fn(Shape) -> Measure) -> Measure {
  require 0 < samples.size <= max_samples

  claim any sample in samples { measure(sample) == result }

  var values = [0; max_samples]
  for index, sample in samples { values[index] = measure(sample) }

  sorted.sort_unstable(edit values[..samples.size], (a, b) => a < b)
  values[samples.size / 2]
}

// Two samples in three have to agree. Even then they could all be pairs, or all halves, and every
// bottle would pass with the wrong contents. The product's stated length rules that out.
fn is_believable(normal: Shape, samples: [Shape], product: Product, tolerance: Tolerance) -> Bool {
  claim result == (most_agree(samples, normal, tolerance) and suits_length(normal, product))

  agreeing = samples.count(sample => classifier.classify(sample, normal, tolerance) == :tablets(1))
  expected: Measure = product.length.units * micros_per_mm / 100
  (low, high) = (100 - length_margin_percent, 100 + length_margin_percent)
  3 * agreeing >= 2 * samples.size and is_within_percent(normal.duration, expected, low, high)
}
