// Helpers for the tests in src/scenes, which run the real main on a simulated machine.
import server/scenarios { CommandResult, write_file }

// Every test draws on these sizes.
const tablets_csv = """
  product,length_mm,width_mm,thickness_mm,spread_percent,touching_percent,broken_percent
  sound,7,7,3,2,0,0
  brittle,7,7,3,2,0,10
  crushed,7,7,3,2,0,100
  aspirin 75,7,7,3,2,10,0.1
  aspirin twin,7,7,3,2,10,0.1
  folic acid,7,7,3.01,2,10,0.1
  metformin 500,17.5,8,6,2,25,0.1
  caplet,17.5,8,6,2,10,0
  calcium chew,16,16,5,3,10,4
  iron 65,9,9,4,2,10,30
  crumbs,9,9,4,2,10,60
  powder,9,9,4,2,10,90
  """

pub const mixed_orders =
  "metformin 500,56,2\naspirin 75,28,1\ncalcium chew,30,1\nmetformin 500,28,1"

pub const settings_header = "product,fast,slow,slow_at,tolerance\n"

pub type Few = Int where 1 <= it <= 4

// Runs `scene` on a machine that has those sizes in the file t, and these orders in the file o.
pub fn with_orders(rows: Str, scene: fn()) {
  scenarios.run(main, autostart: false, files: [("t", tablets_csv)], () => {
    write_file("o", "product,tablets,bottles\n{rows}")
    scene()
  })
}

// Each bottle's line, without the pieces held and the seconds, which depend on the seed.
pub fn bottle_lines(output: Str) -> List<Text> {
  lines = output.lines()
  lines[1..lines.size - 2].map(line => {
    words = line.words().list()
    "{words[..7].join(" ")}: {words[9..].join(" ")}"
  })
}

pub fn refused_with(message: Str) -> CommandResult {
  CommandResult { exit_code: 2, stderr: "tablet-counter: {message}\n" }
}
