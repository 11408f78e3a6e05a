// The settings under test. The comments on the fields are the command's help.
import cli
import ./firmware/calibration { SampleCount }
import ./firmware/classifier { Tolerance }
import ./firmware/edge_queue { Depth }

// `tune`'s help and refusal spell these limits out again, in src/search.stet.
pub type FeedLevel = Int where 1 <= it <= 100
pub type Lag = Duration where 0s <= it <= 10s
pub type Period = Duration where 1us <= it <= 10s

// A setting that `tune` doesn't vary belongs in Setup. One that's added here also needs a list in
// `Search`, a column in src/settings_file.stet and a column in src/tuning_report.stet.
pub data Settings {
  fast: FeedLevel = 80,       // the tray's drive for most of a bottle
  slow: FeedLevel = 20,       // its drive while learning, and near the target
  slow_at: Size = 6,          // slow down when this many tablets are left
  tolerance: Tolerance = 12,  // how far a shadow may be from normal
  setup: Setup,
} where slow <= fast, "--slow is above --fast"

pub Settings is cli.Cli {
  fast as "--fast PERCENT"
  slow as "--slow PERCENT"
  tolerance as "--tolerance PERCENT"
}

// The settings that are the same for every product and every trial. Both commands take each field
// as an option, with nothing else to change.
pub data Setup {
  samples: SampleCount = 15,  // learn a product from this many shadows
  queue: Depth = 16,          // how many edges the event queue holds
  poll: Period = 1ms,         // how often the main loop empties the queue
  gate_delay: Lag = 20ms,     // how long the gate takes to move
  coast: Lag = 300ms,         // how long the tray takes to stop from full drive
}

pub Setup is cli.Cli

// `Settings {}` won't do, since std/cli doesn't let a record of options have a default.
pub const default_settings = Settings { setup: Setup {} }
