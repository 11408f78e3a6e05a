// The command line. The comments on the fields and the cases are the command's help.
import cli
import ./inputs { InputFiles }
import ./search { Search }
import ./settings { Settings }

// Tries a tablet counter's settings on a simulated machine.
pub data Options {
  seed: Int = 1,  // the same seed and settings repeat a run exactly
  command: Command,
} where command.has_room_after(seed), "--seed plus --check is above the largest seed"

pub type Command =
  // fill the bottles, and print each one's count and doubts
  | fill(InputFiles, Settings, FillFiles)
  // try every combination of the listed settings, and choose each product's best
  | tune(InputFiles, Search, TuneFiles)

pub data FillFiles {
  settings: cli.File?,  // give each product the settings in its row of this file
}

pub data TuneFiles {
  save: cli.File?,  // also write the choices to this file, for fill --settings
}

pub Options is cli.Cli { command as "COMMAND" }
pub FillFiles is cli.Cli { settings as "--settings FILE" }
pub TuneFiles is cli.Cli { save as "--save FILE" }

fn Command.has_room_after(self, seed: Int) -> Bool {
  match self {
    :fill(_, _, _) => true
    :tune(_, search, _) => seed <= Int.max_value() - search.check
  }
}
