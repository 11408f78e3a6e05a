// One run through a list of orders. `fill` and each of `tune`'s trials and checks all go through
// here, so their figures agree.
import ./bench { Bench, Outcome }
import ./orders { Order }
import ./settings_file { ProductSettings }
import ./totals { Totals }

// Calls `on_bottle` as each bottle is filled, with its number, counting from 1. The bench is new,
// so one run can't affect the next.
pub fn fill_orders<E>(
  orders: [Order],
  all_settings: ProductSettings,
  seed: Int,
  on_bottle: fn(Int, Order, Outcome) fails E,
) -> Totals {
  claim Bench.new.calls.size == 1
  claim if succeeds { Bench.fill.calls.size == orders.sum(order => order.bottles) }
  claim if succeeds { adds_up_the_bottles(result) }
  claim if succeeds {
    (result.wrongly_passed == 0)
      == every Bench.fill returned outcome { not outcome.is_wrong_pass() }
  }

  claim if succeeds {
    result.is_all_good()
      == every Bench.fill returned outcome {
        outcome.bottle.passes() and not outcome.is_wrong_pass()
      }
  }

  var bench = Bench(seed), totals = Totals()
  for at, order in orders {
    invariant adds_up_the_bottles(totals)
    invariant totals.bottles == orders[..at].sum(earlier => earlier.bottles)

    settings = all_settings.for_product(order.name)
    for done in 0..order.bottles {
      invariant adds_up_the_bottles(totals)
      invariant totals.bottles == orders[..at].sum(earlier => earlier.bottles) + done

      outcome = bench.fill(settings, order.product, order.tablets)
      totals.add(outcome)
      on_bottle(totals.bottles, order, outcome)
    }
  }

  totals
}

// Whether the figures that a cost is worked out from are those of the bottles filled so far.
pub spec fn adds_up_the_bottles(totals: Totals) -> Bool {
  totals.bottles == Bench.fill.calls.size
    and totals.passed == Bench.fill.calls.count(call => call.result?.bottle.passes() else false)
    and totals.micros == Bench.fill.calls.sum(call => call.result?.micros else 0)
    and totals.counted == Bench.fill.calls.sum(call => call.result?.bottle.count else 0)
    and totals.missing == Bench.fill.calls.sum(call => call.result?.bottle.missing() else 0)
}
