// What `tune --save` writes, and what it leaves alone.
import server/scenarios { CommandResult, check_all_or_nothing, read_file, run_command, write_file }
import ../main { refused_with, settings_header, with_orders }

test "the choices are saved, and then filled with" with scenarios {
  with_orders("metformin 500,56,3\naspirin 75,28,3\nmetformin 500,28,2", () => {
    command = "tune t o --fast 100,60,100 --slow-at 4,2"
    expect run_command("{command} --save s") == run_command(command)
    expect read_file("s") == "{settings_header}metformin 500,60,20,2,12\naspirin 75,100,20,2,12\n"
    stdout = """
      bottle  product         order   count  verdict  actual  broken    held   seconds  doubts
           1  metformin 500      56      56  pass         56       0      15      12.4  none
           2  metformin 500      56      56  pass         56       0       0       6.6  none
           3  metformin 500      56      56  pass         56       0       0       7.3  none
           4  aspirin 75         28      28  pass         28       0      19       4.1  none
           5  aspirin 75         28      28  pass         28       0       4       1.4  none
           6  aspirin 75         28      29  REVIEW       29       0       2       1.4  1 over
           7  metformin 500      28      28  pass         28       0       0       4.2  none
           8  metformin 500      28      28  pass         28       0       0       3.8  none

      8 bottles in 41.1 s: 7 passed (0 wrongly), 1 for review

      """
    expect run_command("fill t o --settings s") == CommandResult { exit_code: 1, stdout }
  })
}

test "neither unsafe settings nor a product with no choice is saved, and old rows go"
    with scenarios {
  with_orders("crumbs,30,2\ncalcium chew,30,8", () => {
    write_file("s", "{settings_header}crumbs,80,20,6,45\n")
    expect run_command("tune t o --tolerance 45,30,20,12 --save s").exit_code == 1
    expect read_file("s") == "{settings_header}calcium chew,80,20,6,12\n"
    expect run_command("tune t o --tolerance 45,30 --save s").exit_code == 1
    expect read_file("s") == settings_header
  })
}

test "the file is replaced whole or not at all" with scenarios {
  with_orders("sound,5,1", () => {
    write_file("s", "{settings_header}brittle,50,10,3,9\n")
    check_all_or_nothing("tune t o --check 0 --save s")
  })
}

test "a save that fails gives 3, and the table is still printed" with scenarios {
  with_orders(each("sound,5,1", "crushed,5,1"), () => {
    expect run_command("tune t o --save nowhere/s") == CommandResult {
      exit_code: 3,
      stdout: run_command("tune t o").stdout,
      stderr: "tablet-counter: the output is incomplete: \"nowhere/s\": no such file or folder\n",
    }
  })
}

test "a choice that can't be saved is still shown as chosen" with scenarios {
  with_orders("aspirin 75,28,2", () => {
    stderr =
      "tablet-counter: the output is incomplete: \"nowhere/best.csv\": no such file or folder\n"
    stdout = """
      product     fast  slow  slow-at  tolerance  passed  wrong  review  seconds  cost  result
      aspirin 75    80    20        6         12       2      0       0      6.5   6.5  chosen

      1 product: 1 tuned, 0 with no choice

      """
    expect run_command("tune t o --save nowhere/best.csv")
      == CommandResult { exit_code: 3, stdout, stderr }
  })
}

test "a refusal saves nothing" with scenarios {
  with_orders("sound,5,1", () => {
    write_file("s", "old")
    command = each("tune t x", "tune t o --fast 1", "tune t o --seed {Int.max_value()}")
    expect run_command("{command} --save s").exit_code == 2 and read_file("s") == "old"
  })
}

test "saving to an input is refused, and both inputs can still be filled from" with scenarios {
  with_orders("aspirin 75,28,2", () => {
    write_file("old/note.txt", "kept\n")
    expect run_command("tune t o --save o")
      == refused_with(`"o": --save would replace the input "o"`)
    expect run_command("tune t o --save old/../t")
      == refused_with(`"old/../t": --save would replace the input "t"`)
    stdout = """
      bottle  product      order   count  verdict  actual  broken    held   seconds  doubts
           1  aspirin 75      28      28  pass         28       0      15       4.6  none
           2  aspirin 75      28      28  pass         28       0       0       1.8  none

      2 bottles in 6.5 s: 2 passed (0 wrongly), 0 for review

      """
    expect run_command("fill t o") == CommandResult { exit_code: 0, stdout }
  })
}
