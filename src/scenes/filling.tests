// What `fill` prints, and its exit code.
import server/scenarios { CommandResult, run_command, write_file }
import ../main { Few, bottle_lines, with_orders }

test "sound tablets fill every bottle exactly" with scenarios {
  with_orders("sound,28,2\nsound,1,1", () => {
    run = run_command("fill t o")
    expect run.exit_code == 0 and run.stdout.ends_with("3 passed (0 wrongly), 0 for review\n")
    expect bottle_lines(run.stdout) == [
      "1 sound 28 28 pass 28 0: none",
      "2 sound 28 28 pass 28 0: none",
      "3 sound 1 1 pass 1 0: none",
    ]
  })
}

test "each bottle gets one line, in the sequence of the orders" (rows: List<(Bool, Few, Few)>)
    with scenarios {
  var text = "", expected = List<Text>()
  for (is_sound, tablets, bottles) in rows {
    name = if is_sound { "sound" } else { "crushed" }
    text.add("{name},{tablets},{bottles}\n")
    ending = if is_sound {
      "{tablets} pass {tablets} 0: none"
    } else {
      "0 REVIEW 0 0: {tablets} short, 1 failed calibration"
    }

    for _ in 0..bottles {
      expected.push("{expected.size + 1} {name} {tablets} {ending}")
    }
  }

  with_orders(text, () => {
    run = run_command("fill t o")
    expect bottle_lines(run.stdout) == expected
    expect run.exit_code == if rows.all(row => row.0) { 0 } else { 1 }
  })
}

test "with nothing ordered, there's just the heading and the totals" with scenarios {
  with_orders("", () => {
    stdout = """
      bottle  product   order   count  verdict  actual  broken    held   seconds  doubts

      0 bottles in 0.0 s: 0 passed (0 wrongly), 0 for review

      """
    expect run_command("fill t o") == CommandResult { exit_code: 0, stdout }
  })
}

test "a wrong pass fails the run, though no bottle is for review" with scenarios {
  with_orders("brittle,5,1", () => {
    run = run_command("fill t o --tolerance 49 --seed 3")
    expect run.exit_code == 1
    expect bottle_lines(run.stdout) == ["1 brittle 5 5 pass 3 2: none (WRONGLY PASSED)"]
  })
}

test "a wrong pass is flagged on its own line, and counted in the totals" with scenarios {
  with_orders("aspirin 75,28,1\ncalcium chew,10,2", () => {
    stdout = """
      bottle  product        order   count  verdict  actual  broken    held   seconds  doubts
           1  aspirin 75        28      28  pass         28       0      17       4.6  none
           2  calcium chew      10      10  pass          9       1      15       7.7  none (WRONGLY PASSED)
           3  calcium chew      10      10  pass         10       0       0       2.6  none

      3 bottles in 14.9 s: 3 passed (1 wrongly), 0 for review

      """
    expect run_command("fill t o --tolerance 45 --seed 6") == CommandResult { exit_code: 1, stdout }
  })
}

test "the settings and the seed reach the machine" with scenarios {
  with_orders("sound,100,3", () => {
    expect run_command("fill t o --queue 1").stdout.count("1 queue overflow") == 3
    expect run_command("fill t o --seed 7") == run_command("fill t o --seed 7")
    expect run_command("fill t o --seed 7") != run_command("fill t o --seed 8")
  })
}

test "a slow gate overfills, from files with CR LF, quotes and shuffled columns" with scenarios {
  with_orders("", () => {
    write_file(
      "t",
      "thickness_mm, product,width_mm,length_mm,broken_percent\r\n3.25,\"zinc, coated\",6,9.5,\r\n",
    )
    write_file("o", "tablets,product\r\n 20 ,\"zinc, coated\"\r\n1,\"zinc, coated\"")
    stdout = """
      bottle  product        order   count  verdict  actual  broken    held   seconds  doubts
           1  zinc, coated      20      21  REVIEW       21       0       6       3.2  1 over
           2  zinc, coated       1       2  REVIEW        3       0       1       0.8  1 over, 1 gate conflict

      2 bottles in 4.0 s: 0 passed (0 wrongly), 2 for review

      """
    expect run_command("fill t o --samples 5 --gate-delay 150ms --slow-at 0")
      == CommandResult { exit_code: 1, stdout }
  })
}

test "a bottle's seconds and the total round a half up, even with one product" with scenarios {
  with_orders("aspirin 75,28,3", () => {
    stdout = """
      bottle  product      order   count  verdict  actual  broken    held   seconds  doubts
           1  aspirin 75      28      28  pass         28       0      17       4.6  none
           2  aspirin 75      28      28  pass         28       0       0       1.9  none
           3  aspirin 75      28      28  pass         28       0       0       2.0  none

      3 bottles in 8.4 s: 3 passed (0 wrongly), 0 for review

      """
    expect run_command("fill t o --seed 140 --poll 10ms") == CommandResult { exit_code: 0, stdout }
  })
}
