const rough = Stock { length: 10, width: 8, thickness: 4, spread: 5, touching: 50, broken: 20 }

// Shakes the tray for a second, and lets it come to rest.
fn shake(stock: Stock, gate: GateTimer) -> (List<Edge>, Truth) {
  var rig = Rig(stock, random.new(1), 300_000, 20_000), edges = List<Edge>()
  rig.write(Outputs { drive: 100, gate })
  rig.run_until(1_000_000, edge => edges.push(edge))
  rig.write(Outputs { drive: 0, gate })
  rig.run_until(1_300_000 + machine.chute_clearing_time, edge => edges.push(edge))
  expect rig.is_at_rest()
  (edges, rig.truth)
}

test "the beams darken and clear by turns, and time moves on" (stock: Stock) {
  (edges, _) = shake(stock, GateTimer {})
  expect edges.size > 0 and edges.size % 4 == 0
  for index, edge in edges {
    expect (edge.change is :darkened) == (index % 4 < 2)
    if index >= 2 { expect edge.at > edges[index - 2].at }
  }
}

test "the gate divides the pieces between the bottle and the cup, and loses none" {
  (_, shut) = shake(rough, GateTimer {})
  (_, open) = shake(rough, GateTimer { open_at: 0 })
  (_, partly) = shake(rough, GateTimer { open_at: 200_000, shut_at: 700_000 })
  expect shut == Truth { held: open.tablets + open.fragments }
  expect open.held == 0 and open.fragments > 0
  expect 0 < partly.tablets < open.tablets
  expect partly.tablets + partly.fragments + partly.held == shut.held
}

test "shutting the gate cancels a later opening" {
  expect shake(rough, GateTimer { open_at: 500_000, shut_at: 200_000 })
    == shake(rough, GateTimer {})
}

type Pause = Int where 0 <= it <= 200_000

test "an edge is stamped between the last pass of the main loop and this one" (
  stock: Stock,
  pauses: List<Pause>,
  seed: Int,
) {
  var rig = Rig(stock, random.new(seed), 300_000, 20_000), now = 0
  rig.write(Outputs { drive: 100, gate: GateTimer {} })
  for pause in pauses {
    rig.run_until(now + pause, edge => { expect now <= edge.at <= now + pause })
    now += pause
  }
}

test "even the longest runs clear the chute in the stated time" {
  longest = Stock { ..rough, length: 50, spread: 10, touching: 100, broken: 0 }
  var rig = Rig(longest, random.new(each(0..20)), 0, 0)
  rig.write(Outputs { drive: 100, gate: GateTimer {} })
  tipped_at = rig.next_edge_at() else panic("the tray is running")
  rig.run_until(tipped_at, _ => {})
  rig.write(Outputs { drive: 0, gate: GateTimer {} })
  expect not rig.is_at_rest()
  rig.run_until(tipped_at + machine.chute_clearing_time, _ => {})
  expect rig.is_at_rest() and rig.truth == Truth { held: 4 }
}

test "pieces pass the beams at 1 m/s, give or take 2%" {
  (edges, _) = shake(Stock { ..rough, length: 1, spread: 0, touching: 0, broken: 0 }, GateTimer {})
  durations = edges.chunks(4).map(shadow => shadow[2].at - shadow[0].at)
  expect durations.all(micros => 980 <= micros <= 1020)
  expect durations.any(micros => micros < 985) and durations.any(micros => micros > 1015)
}
