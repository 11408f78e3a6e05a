fn bottle_of(ordered: OrderSize, count: Size) -> Bottle {
  var bottle = Bottle(ordered)
  for _ in 0..count { bottle.record(:tablets(1), :bottle) }
  bottle
}

test "only the exact count passes" {
  count = each(0..6)
  expect bottle_of(3, count).passes() == (count == 3)
}

test "any one doubt sends an exact bottle for review" {
  var bottle = bottle_of(3, 3)
  bottle.raise(each(Doubt.all))
  expect not bottle.passes()
}

test "whole tablets that the gate held don't count, and do no harm" {
  var bottle = bottle_of(3, 3)
  bottle.record(:tablets(2), :held)
  expect bottle.passes()
}

test "a fragment is never counted, and is a doubt wherever it went" {
  var bottle = bottle_of(3, 3)
  bottle.record(:fragment, each(Destination.all))
  expect bottle.count == 3 and bottle.times(:fragment) == 1 and not bottle.passes()
}
