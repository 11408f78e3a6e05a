const aspirin = Product { id: ProductId(0), length: 8 }
const whole = Shape { duration: 8000, area: 50_000 }
const pair = Shape { duration: 16_000, area: 100_000 }
const half = Shape { duration: 4000, area: 25_000 }

fn learn(samples: [Shape]) -> Lesson {
  var learner = Learner(aspirin, samples.size)
  for sample in samples[1..] { expect learner.add(sample, 12) is :needs_more }
  learner.add(samples[0], 12)
}

test "the normal shadow is the median of the durations and of the areas" {
  samples = [
    Shape { duration: 8000, area: 49_000 },
    Shape { duration: 8300, area: 50_000 },
    Shape { duration: 7900, area: 53_000 },
  ]
  expect learn(samples) == :learned(Calibration { product: aspirin, normal: whole })
}

test "a third of the samples may be odd, but no more" {
  (odd, other) = (each(pair, half), each(pair, half))
  expect learn([odd, whole, whole, other, whole, whole])
    == :learned(Calibration { product: aspirin, normal: whole })
  expect learn([odd, whole, whole, other, whole]) is :inconsistent
}

test "neither pairs nor halves are learned as normal" {
  expect learn(List.filled(each(3, 64), each(pair, half))) is :inconsistent
}

test "the duration may be 15% from what the length predicts, but no more" {
  (duration, is_learned) = each((6799, false), (6800, true), (9200, true), (9201, false))
  expect (learn(List.filled(3, Shape { ..whole, duration })) is :learned(_)) == is_learned
}

// Each sample is up to 5% above normal, in thousandths, so they all agree.
type Excess = Int where 0 <= it <= 50
type Excesses = List<(Excess, Excess)> where 3 <= it.size <= 64

test "any samples that agree give their median, or the upper of two" (excesses: Excesses) {
  samples = excesses.map(((longer, larger)) => Shape {
    duration: 8 * (1000 + longer),
    area: 50 * (1000 + larger),
  })

  normal = Shape {
    duration: samples.map(sample => sample.duration).sorted()[samples.size / 2],
    area: samples.map(sample => sample.area).sorted()[samples.size / 2],
  }

  expect learn(samples) == :learned(Calibration { product: aspirin, normal })
}
