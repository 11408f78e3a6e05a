import ./firmware/bottle { Doubt }
import ./firmware/calibration { ProductId }
import ./settings { Setup, default_settings }
import ./sim/hopper { Stock }

const aspirin = Stock { length: 7, width: 7, thickness: 3, spread: 2, touching: 20, broken: 0 }
const caplet = Stock { ..aspirin, length: 14 }

type SmallOrder = Int where 1 <= it <= 40

fn as_product(stock: Stock, id: Int = 0) -> StockedProduct {
  StockedProduct { id: ProductId(id), stock }
}

fn fill_many(settings: Settings, stock: Stock) -> List<Outcome> {
  var bench = Bench(1)
  List.filled_by(200, _ => bench.fill(settings, as_product(stock), 28))
}

fn passes(outcomes: [Outcome]) -> Int { outcomes.count(outcome => outcome.bottle.passes()) }

// The plain version of `Bench.fill`, which makes every pass of the main loop. It's given the
// calibration to start with, and returns the one that the counter ends with.
fn fill_plainly(
  settings: Settings,
  take rng: random.Rng,
  stocked: StockedProduct,
  ordered: OrderSize,
  known: Calibration?,
) -> (Outcome, Calibration?) {
  StockedProduct { id, stock } = stocked
  var rig = Rig(stock, rng, settings.setup.coast.micros(), settings.setup.gate_delay.micros())
  var counter = Counter(settings, Product { id, length: stock.length }, ordered, known)
  var now = 0
  loop {
    rig.run_until(now, edge => counter.on_edge(edge))
    counter.poll(now)
    rig.write(counter.outputs())
    if counter.finished_bottle() is some(bottle) {
      return (Outcome { bottle, truth: rig.truth, micros: now }, counter.calibration)
    }

    now += settings.setup.poll.micros()
  }
}

test "a pass is wrong with a tablet too few, a tablet too many or a fragment" {
  (tablets, fragments, is_wrong) = each((3, 0, false), (2, 0, true), (4, 0, true), (3, 1, true))
  truth = Truth { tablets, fragments, held: each(0, 5) }
  var filled = Bottle(3)
  filled.record(:tablets(3), :bottle)
  expect Outcome { bottle: filled, truth, micros: 0 }.is_wrong_pass() == is_wrong

  filled.raise(:garbled_shadow)
  expect not Outcome { bottle: filled, truth, micros: 0 }.is_wrong_pass()
}

test "skipping idle passes changes nothing" {
  settings = Settings {
    setup: Setup {
      poll: each(700us, 9ms, 150ms, 2s),
      gate_delay: each(0s, 90ms),
      coast: each(0s, 300ms),
      queue: each(3, 16),
    },
  }

  stock = Stock { ..aspirin, broken: each(5, 40) }
  seed = each(0..3)
  var bench = Bench(seed)
  (expected, _) = fill_plainly(settings, random.new(seed), as_product(stock), 20, none)
  expect bench.fill(settings, as_product(stock), 20) == expected
}

// Very uneven tablets can fool a loose tolerance just as fragments can, so these are even.
test "with whole and even tablets, no settings pass a wrong bottle" (
  settings: Settings,
  drawn: Stock,
  ordered: SmallOrder,
  seed: Int,
) {
  var bench = Bench(seed)
  stock = Stock { ..drawn, spread: 2, broken: 0 }
  for _ in 0..3 {
    outcome = bench.fill(settings, as_product(stock), ordered)
    expect not outcome.is_wrong_pass()

    // Even in an overfilled bottle, a count with no doubt on it is the true one.
    if Doubt.all.all(doubt => outcome.bottle.times(doubt) == 0) {
      expect outcome.bottle.count == outcome.truth.tablets
    }
  }
}

// The test above would let a counter send every bottle for review.
test "sound tablets of any size are learned, and fill a bottle exactly" (
  drawn: Stock,
  ordered: SmallOrder,
  seed: Int,
) {
  settings = Settings { ..default_settings, fast: 20 }
  stock = Stock { ..drawn, spread: 1, touching: 0, broken: 0 }
  var bench = Bench(seed)
  outcome = bench.fill(settings, as_product(stock), ordered)
  expect outcome.bottle.passes() and outcome.truth.tablets == ordered
}

test "any stock on any settings ends with the order reached, or a reason why not" (
  settings: Settings,
  stock: Stock,
  ordered: SmallOrder,
  seed: Int,
) {
  var bench = Bench(seed)
  filled = bench.fill(settings, as_product(stock), ordered).bottle
  expect filled.count >= ordered
    or filled.times(:queue_overflow) + filled.times(:failed_calibration) > 0
}

test "the pieces that were learned from never reach the bottle" (
  settings: Settings,
  stock: Stock,
  seed: Int,
) {
  var bench = Bench(seed)
  truth = bench.fill(settings, as_product(stock), 1).truth
  if bench.calibrations.is_empty() {
    expect truth.tablets + truth.fragments == 0
  } else {
    expect truth.held >= settings.setup.samples
  }
}

test "slowing down is what lands on the exact count" {
  expect fill_many(default_settings, aspirin).count(outcome => outcome.truth.tablets == 28) >= 190
  hurried = fill_many(Settings { ..default_settings, slow_at: 0 }, aspirin)
  expect hurried.count(outcome => outcome.truth.tablets > 28) >= 15
  expect hurried.all(outcome => not outcome.is_wrong_pass())
}

test "the default settings catch fragments, and a loose tolerance lets them by" {
  brittle = Stock { ..aspirin, broken: 2 }
  outcomes = fill_many(default_settings, brittle)
  expect outcomes.count(outcome => outcome.truth.fragments > 0) > 50
  expect outcomes.all(outcome => not outcome.is_wrong_pass())
  expect fill_many(Settings { ..default_settings, tolerance: 40 }, brittle)
    .any(outcome => outcome.is_wrong_pass())
}

test "a slow main loop overflows a short queue, but not a long one" {
  short = fill_many(Settings { setup: Setup { poll: 100ms, queue: 8 } }, aspirin)
  expect short.all(outcome => outcome.bottle.times(:queue_overflow) == 1) and passes(short) == 0
  long = fill_many(Settings { setup: Setup { poll: 100ms, queue: 64 } }, aspirin)
  expect long.all(outcome => outcome.bottle.times(:queue_overflow) == 0)
}

test "a slow gate overfills, and the count says so" {
  sure = fill_many(Settings { slow_at: 0, setup: Setup { gate_delay: 150ms } }, aspirin)
    .filter(outcome => Doubt.all.all(doubt => outcome.bottle.times(doubt) == 0))
  expect sure.size > 50
  expect sure.all(
    outcome => outcome.bottle.count > 28 and outcome.bottle.count == outcome.truth.tablets
  )
}

// By aspirin's calibration, each caplet would count as two touching tablets, with no doubt at all.
test "each product is learned just once, even if another is the same size" {
  var bench = Bench(1)
  stocks = [aspirin, each(caplet, aspirin)]
  for (id, learns) in [(0, true), (0, false), (1, true), (1, false), (0, false), (1, false)] {
    outcome = bench.fill(default_settings, as_product(stocks[id], id), 28)
    expect (outcome.truth.held >= 15) == learns
    expect outcome.bottle.passes() and outcome.truth.tablets == 28
  }
}

// The first two are the same size, and the last often fails to be learned.
const shelf = [aspirin, aspirin, caplet, Stock { ..aspirin, width: 8, broken: 30 }]

// The second of these often overflows, while learning or after.
const main_loops = [
  Settings { setup: Setup { poll: 5ms } },
  Settings { setup: Setup { poll: 150ms, queue: 7, samples: 4 } },
]

type ShelfPlace = Int where 0 <= it < shelf.size

// A failed calibration, or a later overflow, mustn't disturb what's remembered.
test "each bottle starts with the first calibration that its own product finished" (
  mixed: List<(ShelfPlace, SmallOrder)>,
  only_place: ShelfPlace,
  seed: Int,
) {
  settings = each(main_loops)
  bottles = each(mixed, mixed.map(((_, ordered)) => (only_place, ordered)))
  var bench = Bench(seed), finished = List<(ShelfPlace, Calibration)>()
  for number, (place, ordered) in bottles {
    product = as_product(shelf[place], place)
    known = finished.first_where(entry => entry.0 == place)?.1
    (expected, ended_with) =
      fill_plainly(settings, random.stream(seed, number), product, ordered, known)
    expect bench.fill(settings, product, ordered) == expected
    if ended_with is some(learned) { finished.push((place, learned)) }
  }
}
