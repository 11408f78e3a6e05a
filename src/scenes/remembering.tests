// Which bottles learn a calibration, and which use one that's remembered.
import server/scenarios { CommandResult, run_command, write_file }
import ../main { bottle_lines, with_orders }

test "a product that comes back isn't learned again" with scenarios {
  rows: [Str] = [
    "aspirin 75,28,1", "metformin 500,56,1", "calcium chew,10,1", "aspirin 75,14,2",
    "calcium chew,10,1", "metformin 500,28,1",
  ]
  with_orders(rows.join("\n"), () => {
    stdout = """
      bottle  product         order   count  verdict  actual  broken    held   seconds  doubts
           1  aspirin 75         28      28  pass         28       0      15       4.6  none
           2  metformin 500      56      56  REVIEW       56       0      15      12.0  1 unclear shadow
           3  calcium chew       10      10  pass         10       0      15       7.3  none
           4  aspirin 75         14      14  pass         14       0       0       1.5  none
           5  aspirin 75         14      14  pass         14       0       0       1.4  none
           6  calcium chew       10      10  REVIEW       10       1       0       2.1  1 unclear shadow
           7  metformin 500      28      28  pass         28       0       0       4.4  none

      7 bottles in 33.3 s: 5 passed (0 wrongly), 2 for review

      """
    expect run_command("fill t o") == CommandResult { exit_code: 1, stdout }
  })
}

test "a calibration is remembered though its bottle goes for review" with scenarios {
  rows: [Str] = ["calcium chew,30,1", "aspirin 75,28,1", "calcium chew,10,1"]
  with_orders(rows.join("\n"), () => {
    stdout = """
      bottle  product        order   count  verdict  actual  broken    held   seconds  doubts
           1  calcium chew      30      30  REVIEW       30       3      15       9.3  3 suspected fragments
           2  aspirin 75        28      28  pass         28       0      15       4.6  none
           3  calcium chew      10      10  pass         10       0       0       2.5  none

      3 bottles in 16.4 s: 2 passed (0 wrongly), 1 for review

      """
    expect run_command("fill t o --seed 3") == CommandResult { exit_code: 1, stdout }
  })
}

test "a failed calibration is tried again, and the others stay" with scenarios {
  rows: [Str] = [
    "aspirin 75,28,1", "iron 65,3,1", "aspirin 75,28,1", "iron 65,3,1", "aspirin 75,14,1",
    "iron 65,3,1",
  ]
  with_orders(rows.join("\n"), () => {
    stdout = """
      bottle  product      order   count  verdict  actual  broken    held   seconds  doubts
           1  aspirin 75      28      28  pass         28       0      15       4.7  none
           2  iron 65          3       0  REVIEW        0       0      15       2.5  3 short, 1 failed calibration
           3  aspirin 75      28      28  pass         28       0       0       2.0  none
           4  iron 65          3       3  REVIEW        3       1      15       4.2  1 suspected fragment
           5  aspirin 75      14      14  pass         14       0       0       1.4  none
           6  iron 65          3       3  pass          3       0       0       1.1  none

      6 bottles in 15.9 s: 4 passed (0 wrongly), 2 for review

      """
    expect run_command("fill t o --seed 8") == CommandResult { exit_code: 1, stdout }
  })
}

test "a calibration that an overflow cuts short is tried again, and the others stay"
    with scenarios {
  rows: [Str] = ["aspirin 75,28,1", "metformin 500,10,1", "aspirin 75,4,1", "metformin 500,10,1"]
  with_orders(rows.join("\n"), () => {
    stdout = """
      bottle  product         order   count  verdict  actual  broken    held   seconds  doubts
           1  aspirin 75         28       0  REVIEW        0       0       6       1.5  28 short, 1 garbled shadow, 1 queue overflow
           2  metformin 500      10      10  REVIEW       10       0      15       8.7  1 unclear shadow
           3  aspirin 75          4       0  REVIEW        0       0       8       1.8  4 short, 1 garbled shadow, 1 queue overflow
           4  metformin 500      10       1  REVIEW        2       0       1       1.1  9 short, 1 unclear shadow, 1 gate conflict, 2 garbled shadows, 1 queue overflow

      4 bottles in 13.1 s: 0 passed (0 wrongly), 4 for review

      """
    expect run_command("fill t o --queue 6 --poll 150ms") == CommandResult { exit_code: 1, stdout }
  })
}

test "a product that can't be learned doesn't borrow the last one's calibration" with scenarios {
  with_orders("sound,5,1\ncrushed,5,1\nsound,5,1", () => {
    run = run_command("fill t o")
    expect run.exit_code == 1
    expect bottle_lines(run.stdout) == [
      "1 sound 5 5 pass 5 0: none",
      "2 crushed 5 0 REVIEW 0 0: 5 short, 1 failed calibration",
      "3 sound 5 5 pass 5 0: none",
    ]
  })
}

test "two products of the same size never share a calibration" with scenarios {
  with_orders("aspirin 75,28,1\naspirin twin,28,1\naspirin 75,14,1\naspirin twin,14,1", () => {
    stdout = """
      bottle  product        order   count  verdict  actual  broken    held   seconds  doubts
           1  aspirin 75        28      28  pass         28       0      15       4.6  none
           2  aspirin twin      28      28  pass         28       0      15       4.7  none
           3  aspirin 75        14      14  pass         14       0       0       1.4  none
           4  aspirin twin      14      14  pass         14       0       0       1.5  none

      4 bottles in 12.2 s: 4 passed (0 wrongly), 0 for review

      """
    expect run_command("fill t o") == CommandResult { exit_code: 0, stdout }
  })
}

test "sizes that differ by 0.01 mm are learned separately" with scenarios {
  rows: [Str] = ["aspirin 75,28,1", "folic acid,28,1", "aspirin 75,28,1", "folic acid,28,1"]
  with_orders(rows.join("\n"), () => {
    stdout = """
      bottle  product      order   count  verdict  actual  broken    held   seconds  doubts
           1  aspirin 75      28      28  pass         28       0      15       4.6  none
           2  folic acid      28      28  pass         28       0      15       4.7  none
           3  aspirin 75      28      28  pass         28       0       0       1.9  none
           4  folic acid      28      28  pass         28       0       0       1.9  none

      4 bottles in 13.1 s: 4 passed (0 wrongly), 0 for review

      """
    expect run_command("fill t o") == CommandResult { exit_code: 0, stdout }
  })
}

test "a product that comes back has its own settings and its own calibration" with scenarios {
  rows: [Str] = ["metformin 500,56,1", "aspirin 75,28,1", "metformin 500,28,1", "aspirin 75,28,1"]
  with_orders(rows.join("\n"), () => {
    write_file(
      "s",
      "product,fast,slow,slow_at,tolerance\nmetformin 500,60,,2,\naspirin 75,,30,,10\n",
    )
    stdout = """
      bottle  product         order   count  verdict  actual  broken    held   seconds  doubts
           1  metformin 500      56      56  pass         56       0      15      12.4  none
           2  aspirin 75         28      28  pass         28       0      15       3.8  none
           3  metformin 500      28      28  pass         28       0       0       4.0  none
           4  aspirin 75         28      28  pass         28       0       0       1.8  none

      4 bottles in 22.1 s: 4 passed (0 wrongly), 0 for review

      """
    expect run_command("fill t o --settings s") == CommandResult { exit_code: 0, stdout }
  })
}

test "no calibration carries over between trials or checks" with scenarios {
  rows: [Str] = ["metformin 500,56,1", "aspirin 75,28,1", "metformin 500,28,1", "aspirin 75,28,1"]
  with_orders(rows.join("\n"), () => {
    stdout = """
      product        fast  slow  slow-at  tolerance  passed  wrong  review  seconds  cost  result
      metformin 500    80    20        6         12       2      0       0     15.5  15.5  -
      metformin 500    80    40        6         12       2      0       0     11.5  11.5  chosen
      aspirin 75       80    20        6         12       2      0       0      6.3   6.3  -
      aspirin 75       80    40        6         12       2      0       0      4.9   4.9  chosen

      2 products: 2 tuned, 0 with no choice

      """
    expect run_command("tune t o --slow 20,40 --check 3 --seed 2")
      == CommandResult { exit_code: 0, stdout }
  })
}
