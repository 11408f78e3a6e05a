// Words the results: a line for each bottle as it's filled, and the totals at the end.
import unicode
import ./bench { Outcome }
import ./firmware/bottle { Bottle, Doubt }
import ./orders { Order }
import ./seconds
import ./totals { Totals }

pub type Report { name_width: Size, number_width: Size }

pub fn Report.new(orders: [Order]) -> Report {
  var name_width = "product".size, number_width = "bottle".size
  for order in orders {
    name_width = max(name_width, unicode.display_width(order.name))
    number_width = max(number_width, "{order.tablets}".size)
  }

  Report { name_width, number_width }
}

pub fn Report.heading(self) -> Text {
  [
    @number("bottle"),
    unicode.pad_end("product", @name_width),
    @number("order"),
    @number("count"),
    "verdict",
    @number("actual"),
    @number("broken"),
    @number("held"),
    "seconds".pad_start(@number_width + 2),
    "doubts\n",
  ].join("  ")
}

pub fn Report.line(self, number: Int, name: Str, outcome: Outcome) -> Text {
  claim outcome.bottle.passes() or result.contains("REVIEW")

  warning = if outcome.is_wrong_pass() { " (WRONGLY PASSED)" } else { "" }
  [
    @number("{number}"),
    unicode.pad_end(name, @name_width),
    @number("{outcome.bottle.ordered}"),
    @number("{outcome.bottle.count}"),
    if outcome.bottle.passes() { "pass   " } else { "REVIEW " },
    @number("{outcome.truth.tablets}"),
    @number("{outcome.truth.fragments}"),
    @number("{outcome.truth.held}"),
    seconds.format(outcome.micros).pad_start(@number_width + 2),
    "{describe_doubts(outcome.bottle)}{warning}\n",
  ].join("  ")
}

pub fn summary(totals: Totals) -> Text {
  "\n{totals.bottles.with_noun("bottle")} in {seconds.format(totals.micros)} s: "
    + "{totals.passed.with_commas()} passed ({totals.wrongly_passed.with_commas()} wrongly), "
    + "{totals.for_review().with_commas()} for review\n"
}

fn Report.number(self, text: Str) -> Text { text.pad_start(@number_width) }

table noun(doubt: Doubt) -> Str {
  :fragment       => "suspected fragment"
  :unclear_shadow => "unclear shadow"
  :caught_at_gate => "gate conflict"
  :garbled_edges  => "garbled shadow"
  :queue_overflow => "queue overflow"
  :no_calibration => "failed calibration"
}

fn describe_doubts(bottle: Bottle) -> Text {
  var doubts = List<Text>()
  if bottle.count > bottle.ordered { doubts.push("{bottle.count - bottle.ordered} over") }
  if bottle.count < bottle.ordered { doubts.push("{bottle.ordered - bottle.count} short") }
  for doubt in Doubt.all {
    if bottle.times(doubt) > 0 { doubts.push(bottle.times(doubt).with_noun(noun(doubt))) }
  }

  if doubts.is_empty() { "none" } else { doubts.join(", ") }
}
