// Words a time or a cost for either report, to the nearest tenth of a second.
import big { Integer }

pub fn format(micros: Int) -> Text { format_big(Integer.from_int(micros)) }

// For a cost, which may not fit in an Int.
pub fn format_big(micros: Integer) -> Text {
  require not micros.negative

  var digits = nearest_tenths(micros).decimal()
  if digits.size == 1 { digits.insert(0, "0") }
  digits.insert(digits.size - 1, ".")
  digits
}

fn nearest_tenths(micros: Integer) -> Integer {
  // An exact half goes up.
  claim if not micros.negative {
    -50_000 <= micros.value() - result.value() * 100_000 < 50_000
  }

  micros.div_rounded(Integer.from_int(100_000), :half_up) else never
}
