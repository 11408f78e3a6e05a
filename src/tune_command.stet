// The `tune` command: tunes each ordered product, saves the choices and prints the trials.
import io
import ./exit_codes { refuse, report_lost_output }
import ./inputs { InputFiles }
import ./saving { known_clash, save_choices }
import ./search { Search }
import ./settings_file
import ./tuning { Tuning, choices, tune }
import ./tuning_report

pub fn run_tune(inputs: InputFiles, save_path: Path?, search: Search, seed: Int) -> u8 {
  proved require seed + search.check <= Int.max_value()

  claim if InputFiles.load failed _ { result == 2 and tune never called and io.save never called }

  // Saving to an input is refused before anything is tried, and no other path is.
  claim before tune(_, _, _) { io.is_same_file never returned true }
  claim InputFiles.load called or io.is_same_file returned true
  claim InputFiles.load called
    or (result == 2 and io.save never called and io.with_stdout never called)

  claim before tune(tuned_orders, tried, first_seed) {
    last InputFiles.load returned (_, loaded)
      and tuned_orders == loaded
      and tried == search
      and first_seed == seed
  }

  // What's saved is the choices, and nothing else.
  claim before settings_file.format(saved) { last tune returned found and saved == choices(found) }
  claim before io.save(_, contents) {
    last settings_file.format returned text and contents == text.bytes
  }

  claim after InputFiles.load returned _ { tune called }
  claim if save_path is not none {
    after tune returned _ {
      io.save called or saving.find_clash returned some(_) or saving.find_clash failed _
    }
  }

  claim every tune returned found {
    result == 3 or result == if found.any(tuning => tuning.choice() is none) { 1 } else { 0 }
  }

  if save_path is some(path) and known_clash(path, inputs) is some(clash) {
    return refuse("{clash}")
  }

  (_, all_orders) = inputs.load() catch e { return refuse("{e}") }
  save_and_print(tune(all_orders, search, seed), save_path, inputs)
}

// Returns the exit code. Tuning can take long, so losing one output doesn't cost the other. The
// file comes first, since a closed pipe ends the command.
fn save_and_print(tunings: [Tuning], save_path: Path?, inputs: InputFiles) -> u8 {
  var exit_code = exit_codes.for_result(tunings.all(tuning => tuning.choice() is not none))
  if save_path is some(path) {
    save_choices(path, inputs, tunings) catch e { exit_code = report_lost_output(e) }
  }

  io.with_stdout(print => print(tuning_report.format(tunings))) catch e {
    return report_lost_output(e)
  }

  exit_code
}
