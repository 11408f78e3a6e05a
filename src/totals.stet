// Adds up the bottles of one run.
import ./bench { Outcome }

pub type Totals {
  pub readonly bottles: Int = 0,
  pub readonly passed: Int = 0,  // This includes the wrong passes.
  pub readonly wrongly_passed: Int = 0,
  pub readonly micros: Int = 0,
  pub readonly counted: Int = 0,
  pub readonly missing: i128 = 0,  // A bottle that's over makes up for no other.
}
  claim 0 <= @wrongly_passed <= @passed <= @bottles
  claim @micros >= 0 and @counted >= 0 and @missing >= 0

pub fn Totals.new() -> Totals {
  claim result.is_all_good()

  Totals {}
}

pub fn Totals.add(edit self, outcome: Outcome) {
  // One bad bottle spoils the run, and no later one makes up for it.
  claim @is_all_good()
    == ((old self).is_all_good() and outcome.bottle.passes() and not outcome.is_wrong_pass())

  @bottles += 1
  @passed += Int(outcome.bottle.passes())
  @wrongly_passed += Int(outcome.is_wrong_pass())
  @micros += outcome.micros
  @counted += outcome.bottle.count
  @missing += outcome.bottle.missing()
}

pub fn Totals.for_review(self) -> Int { @bottles - @passed }

pub fn Totals.is_all_good(self) -> Bool { @passed == @bottles and @wrongly_passed == 0 }
