const aspirin = Product { id: ProductId(0), length: 8 }
const whole = Shape { duration: 8000, area: 50_000 }
const pair = Shape { duration: 16_000, area: 100_000 }
const half = Shape { duration: 4000, area: 25_000 }

fn learn(samples: [Shape]) -> Lesson {
  var learner = Learner(aspirin, samples.size)
  for sample in samples[1..] { expect learner.add(sample, 12) is :needs_more }
  learner.add(samples[0], 12)
}

test "the normal shadow is the median of the durations and of the areas" {
  samples = [
    Shape { duration: 8000, area: 49_000 },
    Shape { duration: 8300, area: 50_000 },
    Shape { duration: 7900, area: 53_000 },
  ]
  expect learn(samples) == :learned(Calibration { product: aspirin, normal: whole })
}

test "a third of the samples may be odd, but no more" {
  (odd, other) = (each(pair, half), each(pair, half))
  expect learn([odd, whole, whole, other, whole, whole])
    == :learned(Calibration { product: aspirin, normal: whole })
  expect learn([odd, whole, whole, other, whole]) is :inconsistent
}

test "neither pairs nor halves are learned as normal" {
  expect learn(List.filled(each(3, 64), each(pair, half))) is :inconsistent
}
