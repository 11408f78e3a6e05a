// tablet-counter fill TABLETS ORDERS [OPTIONS]
// tablet-counter tune TABLETS ORDERS [OPTIONS]
import cli
import io
import ./exit_codes { refuse, report_lost_output }
import ./fill_command { run_fill }
import ./options { Options }
import ./saving { save_choices }
import ./tune_command { run_tune }

fn print_help(lines: [LogLine]) -> u8 {
  io.with_stdout(print => for line in lines { print("{line.unquoted()}\n") }) catch e {
    return report_lost_output(e)
  }

  0
}

fn main() -> u8 {
  // The exit code is that of the one command that's run.
  claim run_fill.calls.size + run_tune.calls.size <= 1
  claim every run_fill returned exit_code { result == exit_code }
  claim every run_tune returned exit_code { result == exit_code }
  claim if result == 0 { run_fill called or run_tune called or print_help called }

  // No run changes a file that it has read: nothing is saved until it's known to be another file.
  claim never uses files except [io.read_text, io.is_same_file, io.save]
  claim before io.save(saved, _) {
    every io.read_text(input) returned _ { io.is_same_file(saved, input) returned false }
  }

  // All output goes where its loss is noticed, and any loss is reported.
  claim never uses Console except [io.with_stdout, cli.read]
  claim before cli.read(prints_help: prints) { not prints }
  claim if io.save failed _ { result == 3 }
  claim (result == 3) == (io.with_stdout failed _ or save_choices failed _)

  options = cli.read<Options>("tablet-counter", reject_repeats: true, prints_help: false) catch e {
    if e.reason is :help { return print_help(e.help) }
    return refuse("{e} (see --help)")
  }

  match options.command {
    :fill(inputs, common, files) => run_fill(inputs, files.settings, common, options.seed)
    :tune(inputs, search, files) => run_tune(inputs, files.save?.path(), search, options.seed)
  }
}
