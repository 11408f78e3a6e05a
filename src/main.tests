// These tests run the real main on a simulated machine.
import server/scenarios { CommandResult, check_all_or_nothing, read_file, run_command, write_file }

// Every test draws on these sizes.
const tablets_csv = """
  product,length_mm,width_mm,thickness_mm,spread_percent,touching_percent,broken_percent
  sound,7,7,3,2,0,0
  brittle,7,7,3,2,0,10
  crushed,7,7,3,2,0,100
  aspirin 75,7,7,3,2,10,0.1
  twin,7,7,3,2,10,0.1
  folic acid,7,7,3.01,2,10,0.1
  metformin 500,17.5,8,6,2,25,0.1
  caplet,17.5,8,6,2,10,0
  calcium chew,16,16,5,3,10,4
  iron 65,9,9,4,2,10,30
  crumbs,9,9,4,2,10,60
  powder,9,9,4,2,10,90
  """

// Runs `scene` on a machine that has those sizes in the file t, and these orders in the file o.
fn with_orders(rows: Str, scene: fn()) {
  scenarios.run(main, autostart: false, files: [("t", tablets_csv)], () => {
    write_file("o", "product,tablets,bottles\n{rows}")
    scene()
  })
}

// Each bottle's line, without the pieces held and the seconds, which depend on the seed.
fn bottle_lines(output: Str) -> List<Text> {
  lines = output.lines()
  lines[1..lines.size - 2].map(line => {
    words = line.words().list()
    "{words[..7].join(" ")}: {words[9..].join(" ")}"
  })
}

fn refused_with(message: Str) -> CommandResult {
  CommandResult { exit_code: 2, stderr: "tablet-counter: {message}\n" }
}

test "sound tablets fill every bottle exactly" with scenarios {
  with_orders("sound,28,2\nsound,1,1", () => {
    run = run_command("fill t o")
    expect run.exit_code == 0 and run.stdout.ends_with("3 passed (0 wrongly), 0 for review\n")
    expect bottle_lines(run.stdout) == [
      "1 sound 28 28 pass 28 0: none",
      "2 sound 28 28 pass 28 0: none",
      "3 sound 1 1 pass 1 0: none",
    ]
  })
}

type Few = Int where 1 <= it <= 4

test "each bottle gets one line, in the sequence of the orders" (rows: List<(Bool, Few, Few)>)
    with scenarios {
  var text = "", expected = List<Text>()
  for (is_sound, tablets, bottles) in rows {
    name = if is_sound { "sound" } else { "crushed" }
    text.add("{name},{tablets},{bottles}\n")
    ending = if is_sound {
      "{tablets} pass {tablets} 0: none"
    } else {
      "0 REVIEW 0 0: {tablets} short, 1 failed calibration"
    }

    for _ in 0..bottles {
      expected.push("{expected.size + 1} {name} {tablets} {ending}")
    }
  }

  with_orders(text, () => {
    run = run_command("fill t o")
    expect bottle_lines(run.stdout) == expected
    expect run.exit_code == if rows.all(row => row.0) { 0 } else { 1 }
  })
}

test "a product that can't be learned doesn't borrow the last one's calibration" with scenarios {
  with_orders("sound,5,1\ncrushed,5,1\nsound,5,1", () => {
    run = run_command("fill t o")
    expect run.exit_code == 1
    expect bottle_lines(run.stdout) == [
      "1 sound 5 5 pass 5 0: none",
      "2 crushed 5 0 REVIEW 0 0: 5 short, 1 failed calibration",
      "3 sound 5 5 pass 5 0: none",
    ]
  })
}

test "a wrong pass fails the run, though no bottle is for review" with scenarios {
  with_orders("brittle,5,1", () => {
    run = run_command("fill t o --tolerance 49 --seed 3")
    expect run.exit_code == 1
    expect bottle_lines(run.stdout) == ["1 brittle 5 5 pass 3 2: none (WRONGLY PASSED)"]
  })
}

test "the settings and the seed reach the machine" with scenarios {
  with_orders("sound,100,3", () => {
    expect run_command("fill t o --queue 1").stdout.count("1 queue overflow") == 3
    expect run_command("fill t o --seed 7") == run_command("fill t o --seed 7")
    expect run_command("fill t o --seed 7") != run_command("fill t o --seed 8")
  })
}

test "a mistake stops the run before any bottle is filled" with scenarios {
  with_orders("sound,5,1\nother,5,1", () => {
    expect run_command("fill t o") == refused_with(`"o": no sizes were given for other, on line 3`)
    expect run_command("fill x o") == refused_with(`"x": no such file or folder`)
    expect run_command("fill t o --slow 90") == refused_with("--slow is above --fast (see --help)")
  })
}

const mixed_orders = "metformin 500,56,2\naspirin 75,28,1\ncalcium chew,30,1\nmetformin 500,28,1"

test "a handwritten settings file is completed from the command line" with scenarios {
  with_orders(mixed_orders, () => {
    write_file("s", "slow,product,fast\n,metformin 500,60\n30,aspirin 75,\n")
    stdout = """
      bottle  product         order   count  verdict  actual  broken    held   seconds  doubts
           1  metformin 500      56      56  pass         56       0      15      14.5  none
           2  metformin 500      56      56  pass         56       0       0       7.1  none
           3  aspirin 75         28      28  pass         28       0      16       3.4  none
           4  calcium chew       30      30  REVIEW       30       3      15      10.1  2 suspected fragments, 1 unclear shadow
           5  metformin 500      28      28  pass         28       0       0       4.4  none

      5 bottles in 39.5 s: 4 passed (0 wrongly), 1 for review

      """
    expect run_command("fill t o --settings s --fast 90 --slow 15 --slow-at 3")
      == CommandResult { exit_code: 1, stdout }
  })
}

test "each bottle goes as it would if its product's settings were on the command line" (
  rows: List<(Bool, Few)>,
  seed: u8,
) with scenarios {
  orders_text = rows
    .map(((is_sound, bottles)) => { "{if is_sound { "sound" } else { "brittle" }},9,{bottles}\n" })
    .join("")
  with_orders(orders_text, () => {
    write_file("s", "product,fast,slow,slow_at,tolerance\nbrittle,50,35,1,40\ncrushed,1,1,1,1")
    command = "fill t o --seed {seed} --coast 100ms"
    common = run_command(command).stdout.lines()
    own = run_command("{command} --fast 50 --slow 35 --slow-at 1 --tolerance 40").stdout.lines()
    mixed = run_command("{command} --settings s").stdout.lines()
    expect mixed.size == common.size
    for at, line in mixed[..mixed.size - 1] {
      expect line == if line.contains("brittle") { own[at] } else { common[at] }
    }
  })
}

test "a mistake in the settings file is refused, even for a product that isn't ordered"
    with scenarios {
  with_orders(each(mixed_orders, "aspirin 75,28,1"), () => {
    write_file("s", "product,fast\naspirin 75,90\nmetformin 500,25\n")
    expect run_command("fill t o --settings s --slow 30")
      == refused_with(`"s": slow (30) is above fast (25), on line 3`)
    expect run_command("fill t o --settings x") == refused_with(`"x": no such file or folder`)
  })
}

test "each product is tuned on all of its rows" with scenarios {
  with_orders("metformin 500,56,3\naspirin 75,28,3\nmetformin 500,28,2", () => {
    stdout = """
      product        fast  slow  slow-at  tolerance  passed  wrong  review  seconds   cost  result
      metformin 500    60    20        2         12       5      0       0     34.4   34.4  chosen
      metformin 500    60    20        4         12       5      0       0     36.9   36.9  -
      metformin 500   100    20        2         12       3      0       2     22.9  142.9  -
      metformin 500   100    20        4         12       3      0       2     24.2  144.2  -
      aspirin 75       60    20        2         12       3      0       0      8.5    8.5  -
      aspirin 75       60    20        4         12       3      0       0      9.2    9.2  -
      aspirin 75      100    20        2         12       3      0       0      6.7    6.7  chosen
      aspirin 75      100    20        4         12       3      0       0      6.8    6.8  -

      2 products: 2 tuned, 0 with no choice

      """
    expect run_command("tune t o --fast 100,60,100 --slow-at 4,2")
      == CommandResult { exit_code: 0, stdout }
  })
}

test "unsafe settings are passed over, and a product with no choice fails the run" with scenarios {
  with_orders("calcium chew,30,8\ncrumbs,30,2", () => {
    stdout = """
      product       fast  slow  slow-at  tolerance  passed  wrong  review  seconds   cost  result
      calcium chew    80    20        6         12       1      0       7     38.0  458.0  chosen
      calcium chew    80    20        6         20       1      0       7     38.0  458.0  -
      calcium chew    80    20        6         30       1      0       7     37.8  457.8  failed check
      calcium chew    80    20        6         45       2      1       6     37.7  397.7  unsafe
      crumbs          80    20        6         12       0      0       2      5.4  125.4  nothing passed
      crumbs          80    20        6         20       0      0       2      5.4  125.4  nothing passed
      crumbs          80    20        6         30       0      0       2      5.4  125.4  nothing passed
      crumbs          80    20        6         45       0      0       2      8.1  128.1  nothing passed

      2 products: 1 tuned, 1 with no choice

      """
    expect run_command("tune t o --tolerance 45,30,20,12") == CommandResult { exit_code: 1, stdout }
  })
}

test "with no check, the cheapest safe trial is chosen" with scenarios {
  with_orders("calcium chew,30,8", () => {
    stdout = """
      product       fast  slow  slow-at  tolerance  passed  wrong  review  seconds   cost  result
      calcium chew    80    20        6         12       1      0       7     37.8  457.8  -
      calcium chew    80    20        6         30       1      0       7     37.7  457.7  chosen
      calcium chew    80    20        6         45       2      1       6     37.6  397.6  unsafe

      1 product: 1 tuned, 0 with no choice

      """
    expect run_command("tune t o --tolerance 12,30,45 --check 0 --seed 3")
      == CommandResult { exit_code: 0, stdout }
  })
}

test "quick reviews favor a fast tray" with scenarios {
  with_orders("metformin 500,56,6", () => {
    stdout = """
      product        fast  slow  slow-at  tolerance  passed  wrong  review  seconds   cost  result
      metformin 500    15    10        6         12       6      0       0    174.0  174.0  -
      metformin 500    60    10        6         12       6      0       0     68.7   68.7  -
      metformin 500    60    20        6         12       6      0       0     52.3   52.3  -
      metformin 500   100    10        6         12       4      0       2     51.7   55.7  -
      metformin 500   100    20        6         12       4      0       2     36.9   40.9  chosen

      1 product: 1 tuned, 0 with no choice

      """
    expect run_command("tune t o --fast 15,60,100 --slow 10,20 --review-time 2s --coast 100ms")
      == CommandResult { exit_code: 0, stdout }
  })
}

test "with nothing ordered, there's nothing to tune" with scenarios {
  with_orders("", () => {
    stdout = """
      product  fast  slow  slow-at  tolerance  passed  wrong  review  seconds  cost  result

      0 products: 0 tuned, 0 with no choice

      """
    expect run_command("tune t o") == CommandResult { exit_code: 0, stdout }
  })
}

test "each trial's figures are fill's, on just that product's rows" (
  rows: List<(Bool, Few)>,
  seed: i32,
  hardware: Settings,
) with scenarios {
  lines = rows.first_items(4).map(((is_sound, bottles)) => {
    "{if is_sound { "sound" } else { "brittle" }},{2 * bottles},{bottles}"
  })

  options = "--seed {seed} --samples {hardware.samples} --queue {hardware.queue} "
    + "--poll {hardware.poll} --gate-delay {hardware.gate_delay} --coast {hardware.coast} "
    + "--slow {hardware.slow} --slow-at 2"
  with_orders(lines.join("\n"), () => {
    output =
      run_command("tune t o {options} --fast 50,100 --tolerance 12,49 --check 1").stdout.lines()
    for line in output[1..output.size - 2] {
      [name, fast, _, _, tolerance, passed, wrong, review, time, ..] =
        line.words().list() else panic("a trial has 11 cells")
      own_rows = lines.filter(row => row.starts_with(name))
      write_file("o", "product,tablets,bottles\n{own_rows.join("\n")}")
      filled = run_command("fill t o {options} --fast {fast} --tolerance {tolerance}").stdout
      expect filled.ends_with(
        " in {time} s: {passed} passed ({wrong} wrongly), {review} for review\n"
      )
    }
  })
}

test "a mistake stops the run before any trial" with scenarios {
  with_orders("sound,5,1\nother,5,1", () => {
    expect run_command("tune t o") == refused_with(`"o": no sizes were given for other, on line 3`)
    expect run_command("tune t o --fast 10,15 --slow 20,30")
      == refused_with("every --slow is above every --fast (see --help)")
    expect run_command("tune t o --slow-at 1,,2")
      == refused_with("--slow-at has to be integers with commas between them (see --help)")
  })
}

test "a check may reach the largest seed, but not go past it" with scenarios {
  with_orders(each("sound,5,1", ""), () => {
    expect run_command("tune t o --seed {Int.max_value() - 20}").exit_code == 0
    expect run_command("tune t o --seed {Int.max_value()} --check 0").exit_code == 0
    expect run_command("tune t o --seed={Int.min_value()}").exit_code == 0
    expect run_command("fill t o --seed {Int.max_value()}").exit_code == 0
    expect run_command("--seed {Int.max_value() - 19} tune t o")
      == refused_with("--seed plus --check is above the largest seed (see --help)")
  })
}

const settings_header = "product,fast,slow,slow_at,tolerance\n"

test "the choices are saved, and then filled with" with scenarios {
  with_orders("metformin 500,56,3\naspirin 75,28,3\nmetformin 500,28,2", () => {
    command = "tune t o --fast 100,60,100 --slow-at 4,2"
    expect run_command("{command} --save s") == run_command(command)
    expect read_file("s") == "{settings_header}metformin 500,60,20,2,12\naspirin 75,100,20,2,12\n"
    stdout = """
      bottle  product         order   count  verdict  actual  broken    held   seconds  doubts
           1  metformin 500      56      56  pass         56       0      15      12.4  none
           2  metformin 500      56      56  pass         56       0       0       6.6  none
           3  metformin 500      56      56  pass         56       0       0       7.3  none
           4  aspirin 75         28      28  pass         28       0      19       4.1  none
           5  aspirin 75         28      28  pass         28       0       4       1.4  none
           6  aspirin 75         28      29  REVIEW       29       0       2       1.4  1 over
           7  metformin 500      28      28  pass         28       0       0       4.2  none
           8  metformin 500      28      28  pass         28       0       0       3.8  none

      8 bottles in 41.1 s: 7 passed (0 wrongly), 1 for review

      """
    expect run_command("fill t o --settings s") == CommandResult { exit_code: 1, stdout }
  })
}

test "neither unsafe settings nor a product with no choice is saved, and old rows go"
    with scenarios {
  with_orders("crumbs,30,2\ncalcium chew,30,8", () => {
    write_file("s", "{settings_header}crumbs,80,20,6,45\n")
    expect run_command("tune t o --tolerance 45,30,20,12 --save s").exit_code == 1
    expect read_file("s") == "{settings_header}calcium chew,80,20,6,12\n"
    expect run_command("tune t o --tolerance 45,30 --save s").exit_code == 1
    expect read_file("s") == settings_header
  })
}

test "a refusal saves nothing" with scenarios {
  with_orders("sound,5,1", () => {
    write_file("s", "old")
    command = each("tune t x", "tune t o --fast 1", "tune t o --seed {Int.max_value()}")
    expect run_command("{command} --save s").exit_code == 2 and read_file("s") == "old"
  })
}

test "a save that fails gives 3, and the table is still printed" with scenarios {
  with_orders(each("sound,5,1", "crushed,5,1"), () => {
    expect run_command("tune t o --save nowhere/s") == CommandResult {
      exit_code: 3,
      stdout: run_command("tune t o").stdout,
      stderr: "tablet-counter: the output is incomplete: \"nowhere/s\": no such file or folder\n",
    }
  })
}

test "the file is replaced whole or not at all" with scenarios {
  with_orders("sound,5,1", () => {
    write_file("s", "{settings_header}brittle,50,10,3,9\n")
    check_all_or_nothing("tune t o --check 0 --save s")
  })
}

test "a product that comes back isn't learned again" with scenarios {
  rows: [Str] = [
    "aspirin 75,28,1", "metformin 500,56,1", "calcium chew,10,1", "aspirin 75,14,2",
    "calcium chew,10,1", "metformin 500,28,1",
  ]
  with_orders(rows.join("\n"), () => {
    stdout = """
      bottle  product         order   count  verdict  actual  broken    held   seconds  doubts
           1  aspirin 75         28      28  pass         28       0      15       4.6  none
           2  metformin 500      56      56  REVIEW       56       0      15      12.0  1 unclear shadow
           3  calcium chew       10      10  pass         10       0      15       7.3  none
           4  aspirin 75         14      14  pass         14       0       0       1.5  none
           5  aspirin 75         14      14  pass         14       0       0       1.4  none
           6  calcium chew       10      10  REVIEW       10       1       0       2.1  1 unclear shadow
           7  metformin 500      28      28  pass         28       0       0       4.4  none

      7 bottles in 33.3 s: 5 passed (0 wrongly), 2 for review

      """
    expect run_command("fill t o") == CommandResult { exit_code: 1, stdout }
  })
}

test "a calibration is remembered though its bottle goes for review" with scenarios {
  rows: [Str] = ["calcium chew,30,1", "aspirin 75,28,1", "calcium chew,10,1"]
  with_orders(rows.join("\n"), () => {
    stdout = """
      bottle  product        order   count  verdict  actual  broken    held   seconds  doubts
           1  calcium chew      30      30  REVIEW       30       3      15       9.3  3 suspected fragments
           2  aspirin 75        28      28  pass         28       0      15       4.6  none
           3  calcium chew      10      10  pass         10       0       0       2.5  none

      3 bottles in 16.4 s: 2 passed (0 wrongly), 1 for review

      """
    expect run_command("fill t o --seed 3") == CommandResult { exit_code: 1, stdout }
  })
}

test "a failed calibration is tried again, and the others stay" with scenarios {
  rows: [Str] = [
    "aspirin 75,28,1", "iron 65,3,1", "aspirin 75,28,1", "iron 65,3,1", "aspirin 75,14,1",
    "iron 65,3,1",
  ]
  with_orders(rows.join("\n"), () => {
    stdout = """
      bottle  product      order   count  verdict  actual  broken    held   seconds  doubts
           1  aspirin 75      28      28  pass         28       0      15       4.7  none
           2  iron 65          3       0  REVIEW        0       0      15       2.5  3 short, 1 failed calibration
           3  aspirin 75      28      28  pass         28       0       0       2.0  none
           4  iron 65          3       3  REVIEW        3       1      15       4.2  1 suspected fragment
           5  aspirin 75      14      14  pass         14       0       0       1.4  none
           6  iron 65          3       3  pass          3       0       0       1.1  none

      6 bottles in 15.9 s: 4 passed (0 wrongly), 2 for review

      """
    expect run_command("fill t o --seed 8") == CommandResult { exit_code: 1, stdout }
  })
}

test "a calibration that an overflow cuts short is tried again, and the others stay"
    with scenarios {
  rows: [Str] = ["aspirin 75,28,1", "metformin 500,10,1", "aspirin 75,4,1", "metformin 500,10,1"]
  with_orders(rows.join("\n"), () => {
    stdout = """
      bottle  product         order   count  verdict  actual  broken    held   seconds  doubts
           1  aspirin 75         28       0  REVIEW        0       0       6       1.5  28 short, 1 garbled shadow, 1 queue overflow
           2  metformin 500      10      10  REVIEW       10       0      15       8.7  1 unclear shadow
           3  aspirin 75          4       0  REVIEW        0       0       8       1.8  4 short, 1 garbled shadow, 1 queue overflow
           4  metformin 500      10       1  REVIEW        2       0       1       1.1  9 short, 1 unclear shadow, 1 gate conflict, 2 garbled shadows, 1 queue overflow

      4 bottles in 13.1 s: 0 passed (0 wrongly), 4 for review

      """
    expect run_command("fill t o --queue 6 --poll 150ms") == CommandResult { exit_code: 1, stdout }
  })
}

test "sizes that differ by 0.01 mm are learned separately" with scenarios {
  rows: [Str] = ["aspirin 75,28,1", "folic acid,28,1", "aspirin 75,28,1", "folic acid,28,1"]
  with_orders(rows.join("\n"), () => {
    stdout = """
      bottle  product      order   count  verdict  actual  broken    held   seconds  doubts
           1  aspirin 75      28      28  pass         28       0      15       4.6  none
           2  folic acid      28      28  pass         28       0      15       4.7  none
           3  aspirin 75      28      28  pass         28       0       0       1.9  none
           4  folic acid      28      28  pass         28       0       0       1.9  none

      4 bottles in 13.1 s: 4 passed (0 wrongly), 0 for review

      """
    expect run_command("fill t o") == CommandResult { exit_code: 0, stdout }
  })
}

test "a product that comes back has its own settings and its own calibration" with scenarios {
  rows: [Str] = ["metformin 500,56,1", "aspirin 75,28,1", "metformin 500,28,1", "aspirin 75,28,1"]
  with_orders(rows.join("\n"), () => {
    write_file(
      "s",
      "product,fast,slow,slow_at,tolerance\nmetformin 500,60,,2,\naspirin 75,,30,,10\n",
    )
    stdout = """
      bottle  product         order   count  verdict  actual  broken    held   seconds  doubts
           1  metformin 500      56      56  pass         56       0      15      12.4  none
           2  aspirin 75         28      28  pass         28       0      15       3.8  none
           3  metformin 500      28      28  pass         28       0       0       4.0  none
           4  aspirin 75         28      28  pass         28       0       0       1.8  none

      4 bottles in 22.1 s: 4 passed (0 wrongly), 0 for review

      """
    expect run_command("fill t o --settings s") == CommandResult { exit_code: 0, stdout }
  })
}

test "no calibration carries over between trials or checks" with scenarios {
  rows: [Str] = ["metformin 500,56,1", "aspirin 75,28,1", "metformin 500,28,1", "aspirin 75,28,1"]
  with_orders(rows.join("\n"), () => {
    stdout = """
      product        fast  slow  slow-at  tolerance  passed  wrong  review  seconds  cost  result
      metformin 500    80    20        6         12       2      0       0     15.5  15.5  -
      metformin 500    80    40        6         12       2      0       0     11.5  11.5  chosen
      aspirin 75       80    20        6         12       2      0       0      6.3   6.3  -
      aspirin 75       80    40        6         12       2      0       0      4.9   4.9  chosen

      2 products: 2 tuned, 0 with no choice

      """
    expect run_command("tune t o --slow 20,40 --check 3 --seed 2")
      == CommandResult { exit_code: 0, stdout }
  })
}

test "two products of the same size never share a calibration" with scenarios {
  with_orders("aspirin 75,28,1\ntwin,28,1\naspirin 75,28,1\ntwin,28,1", () => {
    lines = run_command("fill t o").stdout.replace("aspirin 75", "aspirin").lines()
    held = lines[1..=4].map(line => line.words().list()[7])
    expect held == ["15", "15", "0", "0"]
  })
}

test "saving to an input is refused, and both inputs can still be filled from" with scenarios {
  with_orders("aspirin 75,28,2", () => {
    write_file("old/note.txt", "kept\n")
    expect run_command("tune t o --save o")
      == refused_with(`"o": --save would replace the input "o"`)
    expect run_command("tune t o --save old/../t")
      == refused_with(`"old/../t": --save would replace the input "t"`)
    stdout = """
      bottle  product      order   count  verdict  actual  broken    held   seconds  doubts
           1  aspirin 75      28      28  pass         28       0      15       4.6  none
           2  aspirin 75      28      28  pass         28       0       0       1.8  none

      2 bottles in 6.5 s: 2 passed (0 wrongly), 0 for review

      """
    expect run_command("fill t o") == CommandResult { exit_code: 0, stdout }
  })
}

test "settings that give up early pay for the tablets that they leave unfilled" with scenarios {
  with_orders("caplet,1000,20", () => {
    stdout = """
      product  fast  slow  slow-at  tolerance  passed  wrong  review  seconds    cost  result
      caplet     60    20        6         12      19      0       1   2264.5  2324.5  -
      caplet     80    20        6         12      14      0       6   1690.2  2050.2  chosen
      caplet    100    20        6         12       1      0      19    414.8  2505.1  -

      1 product: 1 tuned, 0 with no choice

      """
    expect run_command("tune t o --fast 60,80,100 --poll 51ms --queue 4")
      == CommandResult { exit_code: 0, stdout }
  })
}

test "a failed calibration's bottle is charged for too, unless nothing was counted" with scenarios {
  with_orders("iron 65,3,3\npowder,28,2\naspirin 75,28,1", () => {
    stdout = """
      product     fast  slow  slow-at  tolerance  passed  wrong  review  seconds  cost  result
      iron 65       80    20        6         12       2      0       1      7.5  21.3  chosen
      powder        80    20        6         12       0      0       2      4.6  24.6  nothing passed
      aspirin 75    80    20        6         12       1      0       0      4.4   4.4  chosen

      3 products: 2 tuned, 1 with no choice

      """
    expect run_command("tune t o --seed 4 --check 0 --review-time 10s")
      == CommandResult { exit_code: 1, stdout }
  })
}

// Each option, with a value that it accepts.
const common_options: List<(Text, Text)> = [
  ("--seed", "3"),
  ("--fast", "60"),
  ("--slow", "10"),
  ("--slow-at", "2"),
  ("--tolerance", "9"),
  ("--samples", "5"),
  ("--queue", "8"),
  ("--poll", "2ms"),
  ("--gate-delay", "5ms"),
  ("--coast", "0s"),
]

const own_options: List<(Text, List<(Text, Text)>)> = [
  ("fill", [("--settings", "s")]),
  ("tune", [("--review-time", "1s"), ("--check", "0"), ("--save", "s")]),
]

test "any option that's given twice is refused, even with the same value" with scenarios {
  with_orders("sound,5,1", () => {
    for (command, own) in own_options {
      for (name, value) in common_options + own {
        write_file("s", settings_header)
        once = "{command} t o {name} {value}"
        for again in ["{name} {value}", "{name}={value}"] {
          expect run_command("{once} {again}")
            == refused_with("{name} was given twice (see --help)")
          expect read_file("s") == settings_header
        }

        expect run_command(once).exit_code == 0
      }
    }
  })
}

test "a second list or seed is refused, but a repeat inside one list isn't" with scenarios {
  with_orders("aspirin 75,28,1", () => {
    expect run_command("tune t o --fast 60 --save s --fast 80")
      == refused_with("--fast was given twice (see --help)")
    expect read_file("s") is none
    expect run_command("--seed 1 {each("fill", "tune")} t o --seed 2")
      == refused_with("--seed was given twice (see --help)")
    expect run_command("tune t o --fast 60,60") == run_command("tune t o --fast 60")
  })
}

test "a trial's seconds and its cost both round a half up" with scenarios {
  with_orders("metformin 500,56,1\nmetformin 500,28,1", () => {
    stdout = """
      product        fast  slow  slow-at  tolerance  passed  wrong  review  seconds  cost  result
      metformin 500    80    20        6         12       1      0       1     15.5  75.5  chosen

      1 product: 1 tuned, 0 with no choice

      """
    expect run_command("tune t o") == CommandResult { exit_code: 0, stdout }
  })
}

test "a bottle's seconds and the total round a half up, even with one product" with scenarios {
  with_orders("aspirin 75,28,3", () => {
    stdout = """
      bottle  product      order   count  verdict  actual  broken    held   seconds  doubts
           1  aspirin 75      28      28  pass         28       0      17       4.6  none
           2  aspirin 75      28      28  pass         28       0       0       1.9  none
           3  aspirin 75      28      28  pass         28       0       0       2.0  none

      3 bottles in 8.4 s: 3 passed (0 wrongly), 0 for review

      """
    expect run_command("fill t o --seed 140 --poll 10ms") == CommandResult { exit_code: 0, stdout }
  })
}
