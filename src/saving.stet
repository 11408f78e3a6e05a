// Saves `tune`'s choices, but never over one of its inputs.
import io
import ./inputs { InputFiles }
import ./settings_file
import ./tuning { Tuning, choices }

// A --save path that leads to an input, with both as the command line spells them.
pub data Clash { path: Text, input: Text }

pub Clash is Shown {
  fn text(self) -> Text { "\"{@path}\": --save would replace the input \"{@input}\"" }
}

// For refusing a run before it starts. A path that can't be looked at isn't known to clash, so
// tuning goes ahead, and `save_choices` reports the path as a failed save.
pub fn known_clash(path: Path, inputs: InputFiles) -> Clash? {
  find_clash(path, inputs) catch io.Error(_) { none }
}

pub fn save_choices(path: Path, inputs: InputFiles, tunings: [Tuning]) {
  // The path may lead somewhere else than it did before tuning.
  if find_clash(path, inputs) is some(clash) { fail clash }
  io.save(path, settings_file.format(choices(tunings)))
}

// Fails only if the system can't say whether two files are the same.
fn find_clash(path: Path, inputs: InputFiles) -> Clash? {
  for input in [inputs.tablets, inputs.orders] {
    if io.is_same_file(path, input.path()) { return Clash { path: "{path}", input: input.text() } }
  }

  none
}
