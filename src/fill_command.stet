// The `fill` command: fills the orders, and prints each bottle's line as it goes.
import cli
import io
import ./bench { Bench }
import ./exit_codes { refuse, report_lost_output }
import ./filling { fill_orders }
import ./inputs { InputFiles, load_settings }
import ./orders { Order }
import ./report { Report, summary }
import ./settings { Settings }
import ./settings_file { ProductSettings }
import ./totals { Totals }

pub fn run_fill(inputs: InputFiles, settings_csv: cli.File?, common: Settings, seed: Int) -> u8 {
  claim if InputFiles.load failed _ or load_settings failed _ {
    result == 2 and fill_and_print never called
  }

  claim after InputFiles.load returned (_, all_orders) {
    fill_and_print(all_orders) called or load_settings failed _
  }

  claim before fill_and_print(_, all_settings, _) {
    last load_settings returned loaded and identical(loaded, all_settings)
  }

  claim before load_settings(file, _, fallback) {
    identical(file, settings_csv) and fallback == common
  }

  claim fill_and_print.calls.size <= 1
  claim if result == 0 { fill_and_print returned true }
  claim if fill_and_print returned true { result == 0 }
  claim if fill_and_print returned false { result == 1 }
  claim if fill_and_print failed _ { result == 3 }

  (catalog, all_orders) = inputs.load() catch e { return refuse("{e}") }
  all_settings = load_settings(settings_csv, catalog, common) catch e { return refuse("{e}") }

  is_all_good = fill_and_print(all_orders, all_settings, seed) catch e {
    return report_lost_output(e)
  }

  exit_codes.for_result(is_all_good)
}

// Returns whether every bottle passed, and deserved to.
fn fill_and_print(all_orders: [Order], all_settings: ProductSettings, seed: Int) -> Bool {
  claim if succeeds {
    result
      == every Bench.fill returned outcome {
        outcome.bottle.passes() and not outcome.is_wrong_pass()
      }
  }

  claim if succeeds {
    Bench.fill.calls.size == all_orders.sum(order => order.bottles)
  }

  claim Bench.new.calls.size <= 1 and (fails or Bench.new called)
  claim before Bench.new(first_seed) { first_seed == seed }
  claim before Bench.fill(_, settings, product, tablets) {
    any order in all_orders {
      order.product == product
        and order.tablets == tablets
        and settings == all_settings.for_product(order.name)
    }
  }

  report = Report(all_orders)
  var totals = Totals()
  io.with_stdout(print => {
    print(report.heading())
    totals = fill_orders(all_orders, all_settings, seed, (number, order, outcome) => {
      print(report.line(number, order.name, outcome))
    })

    print(summary(totals))
  })

  totals.is_all_good()
}
