// Words the results: a line for each bottle as it's filled, and the totals at the end.
import unicode
import ./bench { Outcome }
import ./firmware/bottle { Bottle, Doubt }
import ./orders { Order }
import ./seconds
import ./totals { Totals }

// The text in each column of one line, before it's padded. The defaults are the headings.
data Cells {
  bottle: Str = "bottle",
  product: Str = "product",
  order: Str = "order",
  count: Str = "count",
  verdict: Str = "verdict",
  actual: Str = "actual",
  broken: Str = "broken",
  held: Str = "held",
  seconds: Str = "seconds",
  doubts: Str = "doubts",
  warning: Str = "",
}

pub type Report { name_width: Size, number_width: Size }

pub fn Report.new(orders: [Order]) -> Report {
  var name_width = "product".size, number_width = "bottle".size
  for order in orders {
    name_width = max(name_width, unicode.display_width(order.name))
    number_width = max(number_width, "{order.tablets}".size)
  }

  Report { name_width, number_width }
}

pub fn Report.heading(self) -> Text { @lay_out(Cells {}) }

pub fn Report.line(self, number: Int, name: Str, outcome: Outcome) -> Text {
  claim outcome.bottle.passes() or result.contains("REVIEW")

  @lay_out(Cells {
    bottle: "{number}",
    product: name,
    order: "{outcome.bottle.ordered}",
    count: "{outcome.bottle.count}",
    verdict: if outcome.bottle.passes() { "pass   " } else { "REVIEW " },
    actual: "{outcome.truth.tablets}",
    broken: "{outcome.truth.fragments}",
    held: "{outcome.truth.held}",
    seconds: seconds.format(outcome.micros),
    doubts: describe_doubts(outcome.bottle),
    warning: if outcome.is_wrong_pass() { " (WRONGLY PASSED)" } else { "" },
  })
}

pub fn summary(totals: Totals) -> Text {
  "\n{totals.bottles.with_noun("bottle")} in {seconds.format(totals.micros)} s: "
    + "{totals.passed.with_commas()} passed ({totals.wrongly_passed.with_commas()} wrongly), "
    + "{totals.for_review().with_commas()} for review\n"
}

// Puts the columns in order and pads them, for the heading and the bottles alike.
fn Report.lay_out(self, cells: Cells) -> Text {
  [
    @number(cells.bottle),
    unicode.pad_end(cells.product, @name_width),
    @number(cells.order),
    @number(cells.count),
    cells.verdict,  // Both verdicts are already as wide as the heading.
    @number(cells.actual),
    @number(cells.broken),
    @number(cells.held),
    cells.seconds.pad_start(@number_width + 2),
    "{cells.doubts}{cells.warning}\n",
  ].join("  ")
}

fn Report.number(self, text: Str) -> Text { text.pad_start(@number_width) }

table noun(doubt: Doubt) -> Str {
  :fragment           => "suspected fragment"
  :unclear_shadow     => "unclear shadow"
  :gate_conflict      => "gate conflict"
  :garbled_shadow     => "garbled shadow"
  :queue_overflow     => "queue overflow"
  :failed_calibration => "failed calibration"
}

fn describe_doubts(bottle: Bottle) -> Text {
  var doubts = List<Text>()
  if bottle.count > bottle.ordered { doubts.push("{bottle.count - bottle.ordered} over") }
  if bottle.count < bottle.ordered { doubts.push("{bottle.ordered - bottle.count} short") }
  for doubt in Doubt.all {
    if bottle.times(doubt) > 0 { doubts.push(bottle.times(doubt).with_noun(noun(doubt))) }
  }

  if doubts.is_empty() { "none" } else { doubts.join(", ") }
}
