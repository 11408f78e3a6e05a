import big { Integer }
import ./settings { Settings, default_settings }
import ./totals { Totals }

fn with_one_trial(name: Str, slow_at: Size, micros: Int, rating: Rating) -> Tuning {
  cost = Integer.from_int(micros)
  Tuning {
    name,
    trials: [
      Trial { settings: Settings { ..default_settings, slow_at }, totals: Totals(), cost, rating },
    ],
  }
}

test "a column is as wide on the screen as its widest cell, whichever product has that" {
  expect format([
    with_one_trial("é", 100_000_000, 49_999, :chosen),
    with_one_trial("葛根湯の錠", 0, 12_345_660_000, :nothing_passed),
  ]) == """
    product     fast  slow    slow-at  tolerance  passed  wrong  review  seconds     cost  result
    é             80    20  100000000         12       0      0       0      0.0      0.0  chosen
    葛根湯の錠    80    20          0         12       0      0       0      0.0  12345.7  nothing passed

    2 products: 1 tuned, 1 with no choice

    """
}

test "the totals have no commas" {
  tunings = List.filled(1000, with_one_trial("a", 0, 0, :chosen))
  expect summary(tunings) == "\n1000 products: 1000 tuned, 0 with no choice\n"
}

test "a cost of any size is printed to the nearest tenth, with a half going up" (
  digits: u32,
  zeros: u8,
) {
  whole = Integer.from_int(Int(digits) + 1).mul(Integer.from_int(10).pow(zeros % 40))
  (tenth, offset) = (each(0..10), each(-50_000, 0, 49_999))
  var tuning = with_one_trial("a", 0, 0, :chosen)
  tuning.trials[0].cost = whole.mul_int(1_000_000).add_int(tenth * 100_000 + offset)
  expect format([tuning]).contains(" {whole}.{tenth}  chosen\n")
}
