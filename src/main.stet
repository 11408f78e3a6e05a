// tablet-counter fill TABLETS ORDERS [OPTIONS]
// tablet-counter tune TABLETS ORDERS [OPTIONS]
import cli
import io
import system
import ./bench { Bench }
import ./filling { fill_orders }
import ./inputs { InputFiles, load_settings }
import ./options { Options }
import ./orders { Order }
import ./report { Report, summary }
import ./saving { known_clash, save_choices }
import ./search { Search }
import ./settings { Settings }
import ./settings_file { ProductSettings }
import ./totals { Totals }
import ./tuning { choices, tune }
import ./tuning_report

// Returns whether every bottle passed, and deserved to.
fn fill_all(all_orders: [Order], all_settings: ProductSettings, seed: Int) -> Bool {
  claim if succeeds {
    result
      == every Bench.fill returned outcome {
        outcome.bottle.passes() and not outcome.is_wrong_pass()
      }
  }

  claim if succeeds {
    Bench.fill.calls.size == all_orders.sum(order => order.bottles)
  }

  claim Bench.new.calls.size <= 1 and (fails or Bench.new called)
  claim before Bench.new(first_seed) { first_seed == seed }
  claim before Bench.fill(_, settings, id, stock, tablets) {
    any order in all_orders {
      order.id == id
        and order.stock == stock
        and order.tablets == tablets
        and settings == all_settings.for_product(order.name)
    }
  }

  report = Report(all_orders)
  var totals = Totals()
  io.with_stdout(print => {
    print(report.heading())
    totals = fill_orders(all_orders, all_settings, seed, (number, order, outcome) => {
      print(report.line(number, order.name, outcome))
    })

    print(summary(totals))
  })

  totals.is_all_good()
}

fn report_error(exit_code: u8, message: Str) -> u8 {
  io.report(exit_code, "tablet-counter: {system.unquoted_line(message)}")
}

fn report_lost_output(failure: any Shown) -> u8 {
  report_error(3, "the output is incomplete: {failure}")
}

fn print_help(lines: [LogLine]) -> u8 {
  io.with_stdout(print => for line in lines { print("{line.unquoted()}\n") }) catch e {
    return report_lost_output(e)
  }

  0
}

fn run_fill(inputs: InputFiles, settings_csv: cli.File?, common: Settings, seed: Int) -> u8 {
  claim if InputFiles.load failed _ or load_settings failed _ {
    result == 2 and fill_all never called
  }

  claim after InputFiles.load returned (_, all_orders) {
    fill_all(all_orders) called or load_settings failed _
  }

  claim before fill_all(_, all_settings, _) {
    last load_settings returned loaded and identical(loaded, all_settings)
  }

  claim before load_settings(file, _, fallback) {
    identical(file, settings_csv) and fallback == common
  }

  claim fill_all.calls.size <= 1
  claim if result == 0 { fill_all returned true }
  claim if fill_all returned true { result == 0 }
  claim if fill_all returned false { result == 1 }
  claim if fill_all failed _ { result == 3 }

  (catalog, all_orders) = inputs.load() catch e { return report_error(2, "{e}") }
  all_settings = load_settings(settings_csv, catalog, common) catch e {
    return report_error(2, "{e}")
  }

  is_all_good = fill_all(all_orders, all_settings, seed) catch e { return report_lost_output(e) }

  if is_all_good { 0 } else { 1 }
}

fn run_tune(inputs: InputFiles, save_path: Path?, search: Search, seed: Int) -> u8 {
  proved require seed + search.check <= Int.max_value()

  claim if InputFiles.load failed _ { result == 2 and tune never called and io.save never called }

  // Saving to an input is refused before anything is tried, and no other path is.
  claim before tune(_, _, _) { io.is_same_file never returned true }
  claim InputFiles.load called or io.is_same_file returned true
  claim InputFiles.load called
    or (result == 2 and io.save never called and io.with_stdout never called)

  claim before tune(tuned_orders, tried, first_seed) {
    last InputFiles.load returned (_, loaded)
      and tuned_orders == loaded
      and tried == search
      and first_seed == seed
  }

  // What's saved is the choices, and nothing else.
  claim before settings_file.format(saved) { last tune returned found and saved == choices(found) }
  claim before io.save(_, contents) {
    last settings_file.format returned text and contents == text.bytes
  }

  claim after InputFiles.load returned _ { tune called }
  claim if save_path is not none {
    after tune returned _ {
      io.save called or saving.find_clash returned some(_) or saving.find_clash failed _
    }
  }

  claim every tune returned found {
    result == 3 or result == if found.any(product => product.choice() is none) { 1 } else { 0 }
  }

  if save_path is some(path) and known_clash(path, inputs) is some(clash) {
    return report_error(2, "{clash}")
  }

  (_, all_orders) = inputs.load() catch e { return report_error(2, "{e}") }
  tunings = tune(all_orders, search, seed)
  var exit_code: u8 = if tunings.all(product => product.choice() is not none) { 0 } else { 1 }

  // Tuning can take long, so losing one output doesn't cost the other. The file comes first, since
  // a closed pipe ends the command.
  if save_path is some(path) {
    save_choices(path, inputs, tunings) catch e { exit_code = report_lost_output(e) }
  }

  io.with_stdout(print => print(tuning_report.format(tunings))) catch e {
    return report_lost_output(e)
  }

  exit_code
}

fn main() -> u8 {
  // The exit code is that of the one command that's run.
  claim run_fill.calls.size + run_tune.calls.size <= 1
  claim every run_fill returned exit_code { result == exit_code }
  claim every run_tune returned exit_code { result == exit_code }
  claim if result == 0 { run_fill called or run_tune called or print_help called }

  // No run changes a file that it has read: nothing is saved until it's known to be another file.
  claim never uses files except [io.read_text, io.is_same_file, io.save]
  claim before io.save(saved, _) {
    every io.read_text(input) returned _ { io.is_same_file(saved, input) returned false }
  }

  // All output goes where its loss is noticed, and any loss is reported.
  claim never uses Console except [io.with_stdout, cli.read]
  claim before cli.read(prints_help: prints) { not prints }
  claim if io.save failed _ { result == 3 }
  claim (result == 3) == (io.with_stdout failed _ or save_choices failed _)

  options = cli.read<Options>("tablet-counter", reject_repeats: true, prints_help: false) catch e {
    if e.reason is :help { return print_help(e.help) }
    return report_error(2, "{e} (see --help)")
  }

  match options.command {
    :fill(inputs, common, files) => run_fill(inputs, files.settings, common, options.seed)
    :tune(inputs, search, files) => run_tune(inputs, files.save?.path(), search, options.seed)
  }
}
