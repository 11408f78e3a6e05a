// A normal tablet measures 1000 both ways, and the tolerance is 12%.
fn finding(duration: Measure, area: Measure) -> Finding {
  classify(Shape { duration, area }, Shape { duration: 1000, area: 1000 }, 12)
}

test "one tablet, up to the edges of the tolerance" {
  expect finding(each(880, 1000, 1120), each(880, 1000, 1120)) == :tablets(1)
  expect finding(each(879, 1121), 1000) == :unclear(1)
  expect finding(1000, 1121) == :unclear(1)
}

test "too little area is a fragment, however long it lasts" {
  expect finding(each(1, 500, 1000, 2000), each(1, 500, 879)) == :fragment
}

test "touching tablets are counted apart, even if they overlap" {
  expect finding(each(1630, 2000, 2120), 2000) == :tablets(2)
  expect finding(each(2380, 3000, 3120), 3000) == :tablets(3)
  expect finding(1629, 2000) == :unclear(2)
}

test "a tablet with a fragment, two abreast and a run of four are unclear" {
  expect finding(1400, 1400) == :unclear(1)
  expect finding(1000, 2000) == :unclear(2)
  expect finding(4000, 4000) == :unclear(4)
}
