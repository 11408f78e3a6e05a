// What `tune` tries, what each trial costs and which is chosen.
import server/scenarios { CommandResult, run_command, write_file }
import ../main { Few, with_orders }
import ../settings { Settings }

test "each product is tuned on all of its rows" with scenarios {
  with_orders("metformin 500,56,3\naspirin 75,28,3\nmetformin 500,28,2", () => {
    stdout = """
      product        fast  slow  slow-at  tolerance  passed  wrong  review  seconds   cost  result
      metformin 500    60    20        2         12       5      0       0     34.4   34.4  chosen
      metformin 500    60    20        4         12       5      0       0     36.9   36.9  -
      metformin 500   100    20        2         12       3      0       2     22.9  142.9  -
      metformin 500   100    20        4         12       3      0       2     24.2  144.2  -
      aspirin 75       60    20        2         12       3      0       0      8.5    8.5  -
      aspirin 75       60    20        4         12       3      0       0      9.2    9.2  -
      aspirin 75      100    20        2         12       3      0       0      6.7    6.7  chosen
      aspirin 75      100    20        4         12       3      0       0      6.8    6.8  -

      2 products: 2 tuned, 0 with no choice

      """
    expect run_command("tune t o --fast 100,60,100 --slow-at 4,2")
      == CommandResult { exit_code: 0, stdout }
  })
}

test "with nothing ordered, there's nothing to tune" with scenarios {
  with_orders("", () => {
    stdout = """
      product  fast  slow  slow-at  tolerance  passed  wrong  review  seconds  cost  result

      0 products: 0 tuned, 0 with no choice

      """
    expect run_command("tune t o") == CommandResult { exit_code: 0, stdout }
  })
}

test "each trial's figures are fill's, on just that product's rows" (
  rows: List<(Bool, Few)>,
  seed: i32,
  hardware: Settings,
) with scenarios {
  lines = rows.first_items(4).map(((is_sound, bottles)) => {
    "{if is_sound { "sound" } else { "brittle" }},{2 * bottles},{bottles}"
  })

  setup = hardware.setup
  options = "--seed {seed} --samples {setup.samples} --queue {setup.queue} "
    + "--poll {setup.poll} --gate-delay {setup.gate_delay} --coast {setup.coast} "
    + "--slow {hardware.slow} --slow-at 2"
  with_orders(lines.join("\n"), () => {
    output =
      run_command("tune t o {options} --fast 50,100 --tolerance 12,49 --check 1").stdout.lines()
    for line in output[1..output.size - 2] {
      [name, fast, _, _, tolerance, passed, wrong, review, time, ..] =
        line.words().list() else panic("a trial has 11 cells")
      own_rows = lines.filter(row => row.starts_with(name))
      write_file("o", "product,tablets,bottles\n{own_rows.join("\n")}")
      filled = run_command("fill t o {options} --fast {fast} --tolerance {tolerance}").stdout
      expect filled.ends_with(
        " in {time} s: {passed} passed ({wrong} wrongly), {review} for review\n"
      )
    }
  })
}

test "unsafe settings are passed over, and a product with no choice fails the run" with scenarios {
  with_orders("calcium chew,30,8\ncrumbs,30,2", () => {
    stdout = """
      product       fast  slow  slow-at  tolerance  passed  wrong  review  seconds   cost  result
      calcium chew    80    20        6         12       1      0       7     38.0  458.0  chosen
      calcium chew    80    20        6         20       1      0       7     38.0  458.0  -
      calcium chew    80    20        6         30       1      0       7     37.8  457.8  failed check
      calcium chew    80    20        6         45       2      1       6     37.7  397.7  unsafe
      crumbs          80    20        6         12       0      0       2      5.4  125.4  nothing passed
      crumbs          80    20        6         20       0      0       2      5.4  125.4  nothing passed
      crumbs          80    20        6         30       0      0       2      5.4  125.4  nothing passed
      crumbs          80    20        6         45       0      0       2      8.1  128.1  nothing passed

      2 products: 1 tuned, 1 with no choice

      """
    expect run_command("tune t o --tolerance 45,30,20,12") == CommandResult { exit_code: 1, stdout }
  })
}

test "a product whose trials all fail their checks has no choice" with scenarios {
  with_orders("aspirin 75,7,2\ncalcium chew,10,2", () => {
    stdout = """
      product       fast  slow  slow-at  tolerance  passed  wrong  review  seconds  cost  result
      aspirin 75      80    20       20         45       2      0       0      5.7   5.7  chosen
      aspirin 75      80    20       30         45       2      0       0      5.7   5.7  -
      calcium chew    80    20       20         45       2      0       0     12.0  12.0  failed check
      calcium chew    80    20       30         45       2      0       0     12.0  12.0  failed check

      2 products: 1 tuned, 1 with no choice

      """
    expect run_command("tune t o --slow-at 30,20 --tolerance 45 --seed 2")
      == CommandResult { exit_code: 1, stdout }
  })
}

test "with no check, the cheapest safe trial is chosen" with scenarios {
  with_orders("calcium chew,30,8", () => {
    stdout = """
      product       fast  slow  slow-at  tolerance  passed  wrong  review  seconds   cost  result
      calcium chew    80    20        6         12       1      0       7     37.8  457.8  -
      calcium chew    80    20        6         30       1      0       7     37.7  457.7  chosen
      calcium chew    80    20        6         45       2      1       6     37.6  397.6  unsafe

      1 product: 1 tuned, 0 with no choice

      """
    expect run_command("tune t o --tolerance 12,30,45 --check 0 --seed 3")
      == CommandResult { exit_code: 0, stdout }
  })
}

test "quick reviews favor a fast tray" with scenarios {
  with_orders("metformin 500,56,6", () => {
    stdout = """
      product        fast  slow  slow-at  tolerance  passed  wrong  review  seconds   cost  result
      metformin 500    15    10        6         12       6      0       0    174.0  174.0  -
      metformin 500    60    10        6         12       6      0       0     68.7   68.7  -
      metformin 500    60    20        6         12       6      0       0     52.3   52.3  -
      metformin 500   100    10        6         12       4      0       2     51.7   55.7  -
      metformin 500   100    20        6         12       4      0       2     36.9   40.9  chosen

      1 product: 1 tuned, 0 with no choice

      """
    expect run_command("tune t o --fast 15,60,100 --slow 10,20 --review-time 2s --coast 100ms")
      == CommandResult { exit_code: 0, stdout }
  })
}

test "settings that give up early pay for the tablets that they leave unfilled" with scenarios {
  with_orders("caplet,1000,20", () => {
    stdout = """
      product  fast  slow  slow-at  tolerance  passed  wrong  review  seconds    cost  result
      caplet     60    20        6         12      19      0       1   2264.5  2324.5  -
      caplet     80    20        6         12      14      0       6   1690.2  2050.2  chosen
      caplet    100    20        6         12       1      0      19    414.8  2505.1  -

      1 product: 1 tuned, 0 with no choice

      """
    expect run_command("tune t o --fast 60,80,100 --poll 51ms --queue 4")
      == CommandResult { exit_code: 0, stdout }
  })
}

test "a failed calibration's bottle is charged for too, unless nothing was counted" with scenarios {
  with_orders("iron 65,3,3\npowder,28,2\naspirin 75,28,1", () => {
    stdout = """
      product     fast  slow  slow-at  tolerance  passed  wrong  review  seconds  cost  result
      iron 65       80    20        6         12       2      0       1      7.5  21.3  chosen
      powder        80    20        6         12       0      0       2      4.6  24.6  nothing passed
      aspirin 75    80    20        6         12       1      0       0      4.4   4.4  chosen

      3 products: 2 tuned, 1 with no choice

      """
    expect run_command("tune t o --seed 4 --check 0 --review-time 10s")
      == CommandResult { exit_code: 1, stdout }
  })
}

test "a trial's seconds and its cost both round a half up" with scenarios {
  with_orders("metformin 500,56,1\nmetformin 500,28,1", () => {
    stdout = """
      product        fast  slow  slow-at  tolerance  passed  wrong  review  seconds  cost  result
      metformin 500    80    20        6         12       1      0       1     15.5  75.5  chosen

      1 product: 1 tuned, 0 with no choice

      """
    expect run_command("tune t o") == CommandResult { exit_code: 0, stdout }
  })
}
