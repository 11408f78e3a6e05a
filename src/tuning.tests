import cli
import ./bench { Outcome }
import ./catalog { read_catalog }
import ./orders { read_orders }
import ./settings { Setup, default_settings }

const tablets_csv = """
  product,length_mm,width_mm,thickness_mm,touching_percent,broken_percent
  sound,7,7,3,0,0
  sticky,9,7,3,60,1
  brittle,7,7,3,30,10
  crushed,7,7,3,0,100
  """

fn parse_orders(rows: Str) -> List<Order> {
  read_orders("product,tablets,bottles\n{rows}", read_catalog(tablets_csv))
}

fn parse_search(line: Str) -> Search { cli.parse<Search>("tune", line.words().list()) }

fn ratings(rows: Str, options: Str, seed: Int = 1) -> List<Rating> {
  tune(parse_orders(rows), parse_search(options), seed)[0].trials.map(trial => trial.rating)
}

fn outcomes(orders: [Order], settings: Settings, seed: Int) -> List<Outcome> {
  var bench = Bench(seed)
  orders.flat_map(order => {
    List.filled_by(order.bottles, _ => bench.fill(settings, order.product, order.tablets))
  })
}

fn cost_plainly(bottles: [Outcome], review_time: ReviewTime) -> Int {
  micros = bottles.sum(one => Int(one.micros))
  reviews = bottles.count(one => not one.bottle.passes())
  short_ones = bottles.filter(one => one.bottle.count < one.bottle.ordered)
  missing = short_ones.sum(one => one.bottle.ordered - one.bottle.count)
  counted = bottles.sum(one => Int(one.bottle.count))
  micros
    + reviews * review_time.micros()
    + if counted == 0 { 0 } else { micros * missing / counted }
}

// The plain version of one product's tuning, which checks every trial and sorts nothing. It returns
// each trial's cost and rating.
fn tune_plainly(orders: [Order], search: Search, seed: Int) -> List<(Int, Rating)> {
  trials = search.combinations().map(settings => {
    bottles = outcomes(orders, settings, seed)
    cost = cost_plainly(bottles, search.review_time)
    repeats = List
      .filled_by(search.check, n => seed + n + 1)
      .flat_map(later_seed => outcomes(orders, settings, later_seed))
    rating: Rating = if bottles.any(one => one.is_wrong_pass()) {
      :unsafe
    } else if bottles.all(one => not one.bottle.passes()) {
      :nothing_passed
    } else if repeats.any(one => one.is_wrong_pass()) {
      :failed_check
    } else {
      :chosen
    }

    (cost, rating)
  })

  // The checks never get as far as a trial that's behind a survivor.
  List.filled_by(trials.size, line => {
    (cost, rating) = trials[line]
    is_behind = trials[..line].any(other => other.1 is :chosen and other.0 <= cost)
      or trials[line + 1..].any(other => other.1 is :chosen and other.0 < cost)
    (cost, if is_behind and rating is :chosen | :failed_check { :unchecked } else { rating })
  })
}

type Kind = sound | sticky | brittle | crushed
type Few = Int where 1 <= it <= 4

test "tuning matches the plain version" (
  rows: List<(Kind, Few, Few)>,
  review_time: ReviewTime,
  check: Few,
  seed: i32,
) {
  lines = rows.first_items(5).map(((kind, size, bottles)) => "{kind.name},{3 * size},{bottles}")
  all_orders = parse_orders(lines.join("\n"))
  search = Search {
    ..parse_search("--fast 40,100 --slow-at 1 --tolerance 5,30,49"),
    review_time,
    check: check - 1,
  }

  var names = List<Text>()
  for order in all_orders { names.push_unique(order.name) }
  tunings = tune(all_orders, search, seed)
  expect tunings.map(tuning => tuning.name) == names
  for tuning in tunings {
    expect tuning.trials.map(trial => trial.settings) == search.combinations()
    expect tuning.trials.map(trial => (trial.cost.to_int() else panic("too dear"), trial.rating))
      == tune_plainly(all_orders.filter(order => order.name == tuning.name), search, seed)
  }
}

test "on any hardware, a trial's cost includes finishing its short bottles" (
  rows: List<(Kind, Few, Few)>,
  hardware: Settings,
  review_time: ReviewTime,
  seed: i32,
) {
  lines = rows.first_items(3).map(((kind, size, bottles)) => "{kind.name},{5 * size},{bottles}")
  all_orders = parse_orders(lines.join("\n"))

  // The second of these overflows partway through some bottles, and overshoots others.
  settings =
    each(hardware, Settings { fast: 100, slow_at: 0, setup: Setup { poll: 40ms, queue: 4 } })
  expect run_trial(all_orders, settings, seed, review_time).cost.to_int()
    == cost_plainly(outcomes(all_orders, settings, seed), review_time)
}

test "a bottle that's over makes up for no other" {
  orders = parse_orders("sticky,15,20")
  settings = Settings { fast: 100, slow_at: 0, setup: Setup { poll: 40ms, queue: 4 } }
  bottles = outcomes(orders, settings, 1)
  expect bottles.any(one => one.bottle.count > 15) and bottles.any(one => one.bottle.count < 15)
  expect run_trial(orders, settings, 1, 0s).cost.to_int() == cost_plainly(bottles, 0s)
}

test "a tie goes to the earlier line" {
  expect ratings("sound,9,2", "--slow-at 20,30,40") == [:chosen, :unchecked, :unchecked]
}

test "costs are compared to the microsecond" {
  (rows, options) = ("sticky,20,10", "--fast 30,70 --check 0")
  trials = tune(parse_orders(rows), parse_search(options), 1)[0].trials
  (careful, hurried) = (trials[0].totals, trials[1].totals)
  extra_reviews = hurried.for_review() - careful.for_review()
  break_even = (careful.micros - hurried.micros).ceil_div(extra_reviews)
  expect ratings(rows, "{options} --review-time {break_even}us") == [:chosen, :unchecked]
  expect ratings(rows, "{options} --review-time {break_even - 1}us") == [:unchecked, :chosen]
}

test "a check covers just the next seeds, and a product whose checks all fail has no choice" {
  orders = parse_orders("brittle,5,2")
  is_fooled = List.filled_by(40, seed => {
    outcomes(orders, Settings { ..default_settings, tolerance: 49 }, seed)
      .any(one => one.is_wrong_pass())
  })

  var failed_checks = 0
  for seed in 0..30 {
    for check in 0..5 {
      tuning = tune(orders, parse_search("--tolerance 49 --check {check}"), seed)[0]
      is_usable =
        tuning.trials[0].totals.passed > 0 and not is_fooled[seed..=seed + check].has(true)
      expect (tuning.choice() is not none) == is_usable
      failed_checks += Int(tuning.trials[0].rating is :failed_check)
    }
  }

  expect failed_checks > 10
}

test "a check can end on the largest seed" {
  check = each(0, 1, 3)
  expect ratings("sound,5,1", "--check {check}", Int.max_value() - check) == [:chosen]
}
