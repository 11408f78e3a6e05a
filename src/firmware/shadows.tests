import ../machine { Beam }

fn dark(at: Time, beam: Beam) -> Edge { Edge { at, beam, change: :darkened } }
fn clear(at: Time, beam: Beam, shade: u32) -> Edge { Edge { at, beam, change: :cleared(shade) } }

fn seen(start: Time, end: Time, area: Measure) -> Progress {
  :finished(Shadow { start, end, shape: Shape { duration: end - start, area } })
}

fn track(edges: [Edge]) -> List<Progress> {
  var tracker = Tracker()
  edges.map(edge => tracker.add(edge)).filter(progress => progress is not :unfinished)
}

test "a shadow spans both beams, in whatever order they change" {
  (first, second) = each((Beam.front, Beam.side), (Beam.side, Beam.front))
  (third, fourth) = each((Beam.front, Beam.side), (Beam.side, Beam.front))
  expect track([dark(10, first), dark(12, second), clear(90, third, 300), clear(95, fourth, 400)])
    == [seen(10, 95, 500)]
}

test "a chink of light in one beam doesn't split a shadow, and the next shadow starts afresh" {
  expect track([
    dark(0, :front),
    dark(0, :side),
    clear(40, :front, 100),
    dark(45, :front),
    clear(90, :front, 200),
    clear(90, :side, 400),
    dark(200, :side),
    dark(200, :front),
    clear(250, :front, 5),
    clear(250, :side, 12),
  ]) == [seen(0, 90, 500), seen(200, 250, 13)]
}

test "edges that no piece could make are garbled" {
  both: List<Edge> = [dark(5, :front), dark(5, :side)]
  huge = u32.max_value()
  expect track([clear(9, :side, 1)]) == [:garbled]
  expect track([dark(5, :side), dark(9, :side)]) == [:garbled]
  for beam in Beam.all {
    expect track([dark(5, beam), clear(9, beam, 1)]) == [:garbled]
  }

  expect track(both + [clear(5, :front, 1), clear(5, :side, 1)]) == [:garbled]
  expect track(both + [clear(2, :front, 1), clear(2, :side, 1)]) == [:garbled]
  expect track(both + [clear(9, :front, 1), clear(1 << 40, :side, 1)]) == [:garbled]
  expect track(both + [clear(9, :front, huge), clear(9, :side, huge)]) == [:garbled]
  expect track(both + [clear(7, :side, huge), dark(8, :side), clear(9, :side, 1)]) == [:garbled]
}
