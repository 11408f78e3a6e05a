// These tests run the real main on a simulated machine.
import server/scenarios { CommandResult, run_command, write_file }

const tablets_csv = """
  product,length_mm,width_mm,thickness_mm,touching_percent,broken_percent
  sound,7,7,3,0,0
  crushed,7,7,3,0,100
  brittle,7,7,3,0,10
  """

fn with_orders(rows: Str, scene: fn()) {
  scenarios.run(main, autostart: false, files: [("t", tablets_csv)], () => {
    write_file("o", "product,tablets,bottles\n{rows}")
    scene()
  })
}

// Each bottle's line, without the pieces held and the seconds, which depend on the seed.
fn bottle_lines(output: Str) -> List<Text> {
  lines = output.lines()
  lines[1..lines.size - 2].map(line => {
    words = line.words().list()
    "{words[..7].join(" ")}: {words[9..].join(" ")}"
  })
}

fn refusal(message: Str) -> CommandResult {
  CommandResult { exit_code: 2, stderr: "tablet-counter: {message}\n" }
}

test "sound tablets fill every bottle exactly" with scenarios {
  with_orders("sound,28,2\nsound,1,1", () => {
    run = run_command("fill t o")
    expect run.exit_code == 0 and run.stdout.ends_with("3 passed (0 wrongly), 0 for review\n")
    expect bottle_lines(run.stdout) == [
      "1 sound 28 28 pass 28 0: none",
      "2 sound 28 28 pass 28 0: none",
      "3 sound 1 1 pass 1 0: none",
    ]
  })
}

type Few = Int where 1 <= it <= 4

test "each bottle gets one line, in the sequence of the orders" (rows: List<(Bool, Few, Few)>)
    with scenarios {
  var text = "", expected = List<Text>()
  for (is_sound, tablets, bottles) in rows {
    name = if is_sound { "sound" } else { "crushed" }
    text.add("{name},{tablets},{bottles}\n")
    ending = if is_sound {
      "{tablets} pass {tablets} 0: none"
    } else {
      "0 REVIEW 0 0: {tablets} short, 1 failed calibration"
    }

    for _ in 0..bottles {
      expected.push("{expected.size + 1} {name} {tablets} {ending}")
    }
  }

  with_orders(text, () => {
    run = run_command("fill t o")
    expect bottle_lines(run.stdout) == expected
    expect run.exit_code == if rows.all(row => row.0) { 0 } else { 1 }
  })
}

test "a product that can't be learned doesn't borrow the last one's calibration" with scenarios {
  with_orders("sound,5,1\ncrushed,5,1\nsound,5,1", () => {
    run = run_command("fill t o")
    expect run.exit_code == 1
    expect bottle_lines(run.stdout) == [
      "1 sound 5 5 pass 5 0: none",
      "2 crushed 5 0 REVIEW 0 0: 5 short, 1 failed calibration",
      "3 sound 5 5 pass 5 0: none",
    ]
  })
}

test "a wrong pass fails the run, though no bottle is for review" with scenarios {
  with_orders("brittle,5,1", () => {
    run = run_command("fill t o --tolerance 49 --seed 3")
    expect run.exit_code == 1
    expect bottle_lines(run.stdout) == ["1 brittle 5 5 pass 3 2: none (WRONGLY PASSED)"]
  })
}

test "the settings and the seed reach the machine" with scenarios {
  with_orders("sound,100,3", () => {
    expect run_command("fill t o --queue 1").stdout.count("1 queue overflow") == 3
    expect run_command("fill t o --seed 7") == run_command("fill t o --seed 7")
    expect run_command("fill t o --seed 7") != run_command("fill t o --seed 8")
  })
}

test "a mistake stops the run before any bottle is filled" with scenarios {
  with_orders("sound,5,1\nother,5,1", () => {
    expect run_command("fill t o") == refusal(`"o": no sizes were given for other, on line 3`)
    expect run_command("fill x o") == refusal(`"x": no such file or folder`)
    expect run_command("fill t o --slow 90") == refusal("--slow is above --fast (see --help)")
  })
}
