import ./shadows { Shape }

// This piece reaches the gate between 58,800 and 69,200 microseconds after `start`.
fn shadow_at(start: Time) -> Shadow {
  Shadow { start, end: start + 8000, shape: Shape { duration: 8000, area: 50_000 } }
}

test "pieces are held until the gate has opened" {
  var gate = Gate(20_000)
  expect gate.route(shadow_at(0)) is :held
  gate.open(80_000)
  expect gate.route(shadow_at(30_799)) is :held
  expect gate.route(shadow_at(each(30_800, 41_199))) is :unsure
  expect gate.route(shadow_at(41_200)) is :bottle
}

test "a quick gate shuts just behind the last counted tablet" {
  var gate = Gate(20_000)
  gate.open(0)
  expect gate.route(shadow_at(100_000)) is :bottle
  gate.shut(109_000)
  expect gate.timer.shut_at == 149_201
  expect gate.route(shadow_at(110_400)) is :unsure
  expect gate.route(shadow_at(110_401)) is :held
}

test "a slow gate lets the next tablet through" {
  var gate = Gate(100_000)
  gate.open(0)
  expect gate.route(shadow_at(100_000)) is :bottle
  gate.shut(109_000)
  expect gate.timer.shut_at == 109_000
  expect gate.route(shadow_at(139_799)) is :bottle
  expect gate.route(shadow_at(139_800)) is :unsure
}
