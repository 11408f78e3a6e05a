// What `tune` tries, and how it judges. The comments on Search's fields are the command's help.
import cli
import ./firmware/classifier { Tolerance }
import ./settings { FeedLevel, Settings, Setup, default_settings }

// An option's list, such as 60,80. It's sorted as it's read, and loses its repeats.
pub data Values { items: List<Int> }

pub Values is Shown {
  fn text(self) -> Text { @items.map(item => "{item}").join(",") }
}

pub Values is FromText {
  misfit = "has to be integers with commas between them"

  fn read(text: Str) -> Values? {
    var items = List<Int>()
    for item in text.split(',') { items.push(try item.to_int()) }
    items.sort()
    items.dedup()
    Values { items }
  }
}

// FeedLevel and Tolerance decide what's accepted. Their limits are retyped in these messages and in
// Search's help, since both have to be plain text. A test fails if the copies come to differ.
pub type FeedLevels = Values
  where it.items.all(item => FeedLevel.of(item) is not none), "each must be 1 to 100"

pub type Counts = Values
  where it.items.all(item => Size.of(item) is not none),
    "each must be at least 0, and not too large"

pub type Tolerances = Values
  where it.items.all(item => Tolerance.of(item) is not none), "each must be 1 to 49"

pub type ReviewTime = Duration where 0s <= it <= 1h
pub type CheckCount = Int where 0 <= it <= 1000

// The first four fields mirror those of Settings. They're declared again because each is a list
// here, with help of its own.
pub data Search {
  // drives to try for most of a bottle, such as 60,80 (each 1 to 100)
  fast: FeedLevels = Values { items: [default_settings.fast] },
  // drives to try while learning, and near the target (each 1 to 100)
  slow: FeedLevels = Values { items: [default_settings.slow] },
  // try slowing down when this many tablets are left (each at least 0)
  slow_at: Counts = Values { items: [default_settings.slow_at] },
  // try letting a shadow be this far from normal (each 1 to 49)
  tolerance: Tolerances = Values { items: [default_settings.tolerance] },
  setup: Setup,
  review_time: ReviewTime = 60s,  // what each bottle for review adds to a trial's cost
  check: CheckCount = 20,         // repeat a trial on this many more seeds before choosing it
}
  where fast.items.any(high => slow.items.any(low => low <= high)),
    "every --slow is above every --fast"

pub Search is cli.Cli {
  fast as "--fast PERCENTS"
  slow as "--slow PERCENTS"
  slow_at as "--slow-at COUNTS"
  tolerance as "--tolerance PERCENTS"
}

// The settings to try, in order.
pub fn Search.combinations(self) -> List<Settings> {
  var combinations = List<Settings>()
  for fast in @fast.items {
    for slow in @slow.items {
      if slow > fast { continue }
      for slow_at in @slow_at.items {
        for tolerance in @tolerance.items {
          combinations.push(Settings { fast, slow, slow_at, tolerance, setup: @setup })
        }
      }
    }
  }

  combinations
}
