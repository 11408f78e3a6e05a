// Words the results of tuning: a line for each trial, and how many products have a choice.
import unicode
import ./seconds
import ./tuning { Rating, Trial, Tuning }

const headings: List<Text> = [
  "product", "fast", "slow", "slow-at", "tolerance", "passed", "wrong", "review", "seconds", "cost",
  "result",
]

pub fn format(tunings: [Tuning]) -> Text {
  rows = tunings.flat_map(tuning => tuning.trials.map(trial => cells(tuning.name, trial)))
  alignments: List<unicode.Align> = headings.map(heading => {
    if heading is "product" | "result" { unicode.Align.left } else { unicode.Align.right }
  })

  unicode.format_table([headings] + rows, alignments) + summary(tunings)
}

fn cells(name: Str, trial: Trial) -> List<Text> {
  [
    name,
    "{trial.settings.fast}",
    "{trial.settings.slow}",
    "{trial.settings.slow_at}",
    "{trial.settings.tolerance}",
    "{trial.totals.passed}",
    "{trial.totals.wrongly_passed}",
    "{trial.totals.for_review()}",
    seconds.format(trial.totals.micros),
    seconds.format_big(trial.cost),
    label(trial.rating),
  ]
}

table label(rating: Rating) -> Str {
  :unsafe         => "unsafe"
  :nothing_passed => "nothing passed"
  :unchecked      => "-"
  :failed_check   => "failed check"
  :chosen         => "chosen"
}

fn summary(tunings: [Tuning]) -> Text {
  // `with_noun` would put a comma in 1,000, and no number in this report has one.
  noun = if tunings.size == 1 { "product" } else { "products" }
  tuned = tunings.count(tuning => tuning.choice() is not none)
  "\n{tunings.size} {noun}: {tuned} tuned, {tunings.size - tuned} with no choice\n"
}
