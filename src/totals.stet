// Adds up the bottles of one run.
import ./bench { Outcome }

pub type Totals {
  pub readonly bottles: Int = 0,
  pub readonly passed: Int = 0,  // This includes the wrong passes.
  pub readonly wrongly_passed: Int = 0,
  pub readonly micros: Int = 0,
}
  claim 0 <= @wrongly_passed <= @passed <= @bottles

pub fn Totals.new() -> Totals { Totals {} }

pub fn Totals.add(edit self, outcome: Outcome) {
  @bottles += 1
  @passed += Int(outcome.bottle.passes())
  @wrongly_passed += Int(outcome.is_wrong_pass())
  @micros += outcome.micros
}

pub fn Totals.for_review(self) -> Int { @bottles - @passed }
