// How `fill --settings` gives each product its own settings.
import server/scenarios { CommandResult, run_command, write_file }
import ../main { Few, mixed_orders, with_orders }

test "a handwritten settings file is completed from the command line" with scenarios {
  with_orders(mixed_orders, () => {
    write_file("s", "slow,product,fast\n,metformin 500,60\n30,aspirin 75,\n")
    stdout = """
      bottle  product         order   count  verdict  actual  broken    held   seconds  doubts
           1  metformin 500      56      56  pass         56       0      15      14.5  none
           2  metformin 500      56      56  pass         56       0       0       7.1  none
           3  aspirin 75         28      28  pass         28       0      16       3.4  none
           4  calcium chew       30      30  REVIEW       30       3      15      10.1  2 suspected fragments, 1 unclear shadow
           5  metformin 500      28      28  pass         28       0       0       4.4  none

      5 bottles in 39.5 s: 4 passed (0 wrongly), 1 for review

      """
    expect run_command("fill t o --settings s --fast 90 --slow 15 --slow-at 3")
      == CommandResult { exit_code: 1, stdout }
  })
}

test "each bottle goes as it would if its product's settings were on the command line" (
  rows: List<(Bool, Few)>,
  seed: u8,
) with scenarios {
  orders_text = rows
    .map(((is_sound, bottles)) => { "{if is_sound { "sound" } else { "brittle" }},9,{bottles}\n" })
    .join("")
  with_orders(orders_text, () => {
    write_file("s", "product,fast,slow,slow_at,tolerance\nbrittle,50,35,1,40\ncrushed,1,1,1,1")
    command = "fill t o --seed {seed} --coast 100ms"
    common = run_command(command).stdout.lines()
    own = run_command("{command} --fast 50 --slow 35 --slow-at 1 --tolerance 40").stdout.lines()
    mixed = run_command("{command} --settings s").stdout.lines()
    expect mixed.size == common.size
    for at, line in mixed[..mixed.size - 1] {
      expect line == if line.contains("brittle") { own[at] } else { common[at] }
    }
  })
}
