// Tries each combination of settings on each product, and chooses the cheapest that seems safe.
import big { Integer }
import ./bench { Bench }
import ./filling { adds_up_the_bottles, fill_orders }
import ./orders { Order }
import ./search { CheckCount, ReviewTime, Search }
import ./settings { Settings }
import ./settings_file { ProductSettings }
import ./totals { Totals }

pub type Rating = unsafe | nothing_passed | unchecked | failed_check | chosen

// The cost is in microseconds. Huge orders that are left short can take it past 128 bits.
pub data Trial { settings: Settings, totals: Totals, cost: Integer, rating: Rating }

// One product's trials, in the order tried.
pub data Tuning { name: Text, trials: List<Trial> }

pub fn Tuning.choice(self) -> Settings? {
  @trials.first_where(trial => trial.rating is :chosen)?.settings
}

// Each product that has a choice, with that choice.
pub fn choices(tunings: [Tuning]) -> List<(Text, Settings)> {
  claim every (name, settings) in result {
    any tuning in tunings { tuning.name == name and tuning.choice() == settings }
  }

  tunings.filter_map(tuning => (tuning.name, try tuning.choice()))
}

// What a trial with these totals costs, in microseconds.
spec fn true_cost(totals: Totals, review_time: ReviewTime) -> Int {
  finishing = if totals.counted == 0 { 0 } else { totals.micros * totals.missing / totals.counted }
  totals.micros + (totals.bottles - totals.passed) * review_time.micros() + finishing
}

// The products come in the order in which they're first ordered.
pub fn tune(all_orders: [Order], search: Search, seed: Int) -> List<Tuning> {
  proved require seed + search.check <= Int.max_value()

  // A trial's figures depend on nothing but its product's orders, its settings and the seed.
  claim every tuning in result {
    orders = all_orders.filter(order => order.name == tuning.name)
    every trial in tuning.trials { trial.totals == totals_of(orders, trial.settings, seed) }
  }

  // Every trial's cost includes the charge for its short bottles.
  claim every tuning in result {
    every trial in tuning.trials {
      trial.cost.value() == true_cost(trial.totals, search.review_time)
    }
  }

  // A choice passed some bottle, and none wrongly on the trial's seed or any of the check's.
  claim every tuning in result {
    orders = all_orders.filter(order => order.name == tuning.name)
    if tuning.choice() is some(settings) {
      totals_of(orders, settings, seed).passed > 0 and every offset in 0..=search.check {
        totals_of(orders, settings, seed + offset).wrongly_passed == 0
      }
    }
  }

  // If any trial deserves to be chosen, one is, and that's no dearer, nor later if it's as cheap.
  claim every tuning in result {
    orders = all_orders.filter(order => order.name == tuning.name)
    every line, trial in tuning.trials {
      if trial.totals.passed > 0
          and trial.totals.wrongly_passed == 0
          and survives_check(orders, trial.settings, seed, search.check) {
        any best_line, best in tuning.trials {
          tuning.choice() == best.settings
            and (best.cost.value(), best_line) <= (trial.cost.value(), line)
        }
      }
    }
  }

  combinations = search.combinations()
  all_orders.group_by(order => order.name).map((name, orders) => {
    var trials = combinations.map(settings => run_trial(orders, settings, seed, search.review_time))
    choose(edit trials, orders, seed, search.check)
    Tuning { name, trials }
  })
}

fn run_trial(orders: [Order], settings: Settings, seed: Int, review_time: ReviewTime) -> Trial {
  totals = totals_of(orders, settings, seed)
  Trial { settings, totals, cost: cost_of(totals, review_time), rating: first_rating(totals) }
}

// The trial's own time, its reviews, and the time to finish its short bottles at its own pace.
fn cost_of(totals: Totals, review_time: ReviewTime) -> Integer {
  claim result.value() == true_cost(totals, review_time)

  // Giving up early saves nothing: no trial costs less than all its tablets would take at its pace.
  claim if totals.counted > 0 {
    (result.value() + 1) * totals.counted > totals.micros * (totals.counted + totals.missing)
  }

  spent = Integer.from_i128(totals.micros + i128(totals.for_review()) * review_time.micros())
  if totals.counted == 0 { return spent }

  finishing = Integer.from_i128(totals.missing)
      .mul_int(totals.micros)
      .div_rounded(Integer.from_int(totals.counted), :floor)
    else never
  spent.add(finishing)
}

fn first_rating(totals: Totals) -> Rating {
  if totals.wrongly_passed > 0 { return :unsafe }
  if totals.passed == 0 { :nothing_passed } else { :unchecked }
}

// Checks the candidates, cheapest first, until one survives.
fn choose(edit trials: List<Trial>, orders: [Order], seed: Int, check: CheckCount) {
  proved require seed + check <= Int.max_value()

  // Only a candidate's rating changes, and only to the result of its check.
  claim trials.size == old trials.size
  claim every line, trial in trials {
    earlier = (old trials)[line]
    trial == earlier
      or (earlier.rating is :unchecked
        and trial == Trial { ..earlier, rating: trial.rating }
        and trial.rating
          == if survives_check(orders, trial.settings, seed, check) {
            Rating.chosen
          } else {
            Rating.failed_check
          })
  }

  // A candidate is left unchecked only if a cheaper one, or an earlier one as cheap, is chosen.
  claim every line, trial in trials {
    trial.rating is not :unchecked or any other_line, other in trials {
      other.rating is :chosen and (other.cost.value(), other_line) < (trial.cost.value(), line)
    }
  }

  // At most one is chosen.
  claim if every trial in old trials { trial.rating is not :chosen } {
    every line, trial in trials {
      every other_line, other in trials {
        if trial.rating is :chosen and other.rating is :chosen { line == other_line }
      }
    }
  }

  var candidates =
    List.filled_by(trials.size, line => line).filter(line => trials[line].rating is :unchecked)

  // The sort is stable, so a tie goes to the earlier line.
  candidates.sort_with((a, b) => trials[a].cost.compare(trials[b].cost) < 0)
  for line in candidates {
    if survives_check(orders, trials[line].settings, seed, check) {
      trials[line].rating = :chosen
      return
    }

    trials[line].rating = :failed_check
  }
}

fn survives_check(orders: [Order], settings: Settings, seed: Int, check: CheckCount) -> Bool {
  proved require seed + check <= Int.max_value()

  claim result == every offset in 1..=check {
    totals_of(orders, settings, seed + offset).wrongly_passed == 0
  }

  for offset in 1..=check {
    if totals_of(orders, settings, seed + offset).wrongly_passed > 0 { return false }
  }

  true
}

// The totals that `fill` would give for these orders.
fn totals_of(orders: [Order], settings: Settings, seed: Int) -> Totals {
  claim (result.wrongly_passed == 0)
    == every Bench.fill returned outcome { not outcome.is_wrong_pass() }
  claim Bench.fill.calls.size == orders.sum(order => order.bottles)
  claim Bench.new.calls.size == 1
  claim before Bench.new(first_seed) { first_seed == seed }
  claim before Bench.fill(_, tried, product, tablets) {
    tried == settings
      and any order in orders { order.product == product and order.tablets == tablets }
  }

  claim adds_up_the_bottles(result)

  fill_orders(orders, ProductSettings { common: settings }, seed, (_, _, _) => {})
}
