// Wires the firmware to the simulated hardware, and fills one bottle after another.
import random
import ./catalog { StockedProduct }
import ./firmware/bottle { Bottle, OrderSize }
import ./firmware/calibration { Calibration, Learner, Product }
import ./firmware/counter { Counter }
import ./machine { Time }
import ./settings { Settings }
import ./sim/rig { Rig, Truth }

// What the firmware recorded, beside what really happened.
pub data Outcome { bottle: Bottle, truth: Truth, micros: Time }

// Whether the firmware was fooled into passing a bottle that doesn't hold just what was ordered.
pub fn Outcome.is_wrong_pass(self) -> Bool {
  // A pass that isn't flagged can be trusted, and no other bottle is flagged.
  spec is_right = @truth.tablets == @bottle.ordered and @truth.fragments == 0
  claim if @bottle.passes() and not result { is_right }
  claim if result { @bottle.passes() and not is_right }

  @bottle.passes() and (@truth.tablets != @bottle.ordered or @truth.fragments > 0)
}

// One run. Calibrations go by product and not by size, since two products may be the same size.
pub type Bench { seed: Int, filled: Int = 0, calibrations: Map<Product, Calibration> = Map() }
  claim every product, known in @calibrations { known.product == product }

pub fn Bench.new(seed: Int) -> Bench {
  claim result.calibrations.is_empty()

  Bench { seed }
}

pub fn Bench.fill(
  edit self,
  settings: Settings,
  stocked: StockedProduct,
  ordered: OrderSize,
) -> Outcome {
  claim result.bottle.ordered == ordered

  // The counter is told the true product, so it drops any other product's calibration.
  claim before Counter.new(_, product, _, _) {
    product.id == stocked.id and product.length == stocked.stock.length
  }

  // The counter starts with what's remembered of its product, and nothing is forgotten or replaced.
  claim before Counter.new(_, product, _, remembered) {
    remembered == (old @calibrations).get(product)
  }

  claim every product, known in old @calibrations { @calibrations.get(product) == known }

  // What's newly remembered is just what this bottle finished learning, whatever its verdict.
  claim every Learner.add returned lesson {
    if lesson is :learned(learned) { @calibrations.get(learned.product) == learned }
  }

  claim every product, known in @calibrations {
    (old @calibrations).has(product)
      or (product.id == stocked.id
        and any Learner.add returned lesson { lesson == :learned(known) })
  }

  claim if result.bottle.times(:failed_calibration) > 0 {
    identical(@calibrations, old @calibrations)
  }

  // What's tried is the given stock on the given settings.
  claim before Counter.new(tried, _, _, _) { tried == settings }
  claim before Rig.new(fed, _, coast, gate_delay) {
    fed == stocked.stock
      and coast == settings.setup.coast.micros()
      and gate_delay == settings.setup.gate_delay.micros()
  }

  // One counter sees the whole bottle, and its verdict is passed on as it is.
  claim Counter.new.calls.size == 1
  claim last Counter.finished_bottle returned some(finished) and finished == result.bottle

  // Each bottle has its own random numbers, so a change in one doesn't reshuffle the rest.
  rng = random.stream(@seed, @filled)
  var rig =
    Rig(stocked.stock, rng, settings.setup.coast.micros(), settings.setup.gate_delay.micros())
  product = Product { id: stocked.id, length: stocked.stock.length }
  var counter = Counter(settings, product, ordered, @calibrations.get(product))
  var now: Time = 0
  loop {
    invariant if @calibrations.get(product) is some(known) { counter.calibration == known }
    invariant every Learner.add returned lesson {
      if lesson is :learned(learned) { counter.calibration == learned }
    }

    invariant if counter.calibration is some(known) {
      @calibrations.has(product) or any Learner.add returned lesson { lesson == :learned(known) }
    }

    rig.run_until(now, edge => counter.on_edge(edge))
    counter.poll(now)
    rig.write(counter.outputs())
    if counter.finished_bottle() is some(bottle) {
      if not rig.is_at_rest() {
        panic("the firmware finished while pieces were still moving")
      }

      if counter.calibration is some(known) { @calibrations[product] = known }
      @filled += 1
      return Outcome { bottle, truth: rig.truth, micros: now }
    }

    // Most passes of the main loop would find nothing to do, so skip to the first that does.
    now = max(next_event(rig, counter), now + 1).round_up(settings.setup.poll.micros())
  }
}

fn next_event(rig: Rig, counter: Counter) -> Int {
  match (rig.next_edge_at(), counter.wake_at()) {
    (some(edge), some(wake)) => min(edge, wake)
    (some(edge), none) => edge
    (none, some(wake)) => wake
    (none, none) => panic("the firmware is waiting for a tablet with the tray off")
  }
}
