// How a command ends. README.md lists the codes.
import io
import system

// The code of a command that did all of its work.
pub fn for_result(is_good: Bool) -> u8 {
  if is_good { 0 } else { 1 }
}

pub fn refuse(message: Str) -> u8 { report(2, message) }

pub fn report_lost_output(failure: any Shown) -> u8 {
  report(3, "the output is incomplete: {failure}")
}

fn report(exit_code: u8, message: Str) -> u8 {
  io.report(exit_code, "tablet-counter: {system.unquoted_line(message)}")
}
