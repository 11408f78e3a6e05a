// Files and command lines that are refused with 2.
import server/scenarios { read_file, run_command, write_file }
import ../main { mixed_orders, refused_with, settings_header, with_orders }

test "a mistake stops the run before any bottle is filled" with scenarios {
  with_orders("sound,5,1\nother,5,1", () => {
    expect run_command("fill t o") == refused_with(`"o": no sizes were given for other, on line 3`)
    expect run_command("fill x o") == refused_with(`"x": no such file or folder`)
    expect run_command("fill t o --slow 90") == refused_with("--slow is above --fast (see --help)")
  })
}

test "a mistake stops the run before any trial" with scenarios {
  with_orders("sound,5,1\nother,5,1", () => {
    expect run_command("tune t o") == refused_with(`"o": no sizes were given for other, on line 3`)
    expect run_command("tune t o --fast 10,15 --slow 20,30")
      == refused_with("every --slow is above every --fast (see --help)")
    expect run_command("tune t o --slow-at 1,,2")
      == refused_with("--slow-at has to be integers with commas between them (see --help)")
  })
}

test "a misspelled column is refused, and doesn't get its default" with scenarios {
  with_orders("aspirin 75,28,1", () => {
    write_file("t", "product,length_mm,width_mm,thickness_mm,broken\naspirin 75,7,7,3,5\n")
    expect run_command("fill t o") == refused_with(`"t": unknown column "broken", on line 1`)
  })
}

test "a name in another case is another product" with scenarios {
  with_orders("aspirin 75,28,1\nAspirin 75,28,1", () => {
    expect run_command("fill t o")
      == refused_with(`"o": no sizes were given for Aspirin 75, on line 3`)
  })
}

test "a mistake in the settings file is refused, even for a product that isn't ordered"
    with scenarios {
  with_orders(each(mixed_orders, "aspirin 75,28,1"), () => {
    write_file("s", "product,fast\naspirin 75,90\nmetformin 500,25\n")
    expect run_command("fill t o --settings s --slow 30")
      == refused_with(`"s": slow (30) is above fast (25), on line 3`)
    expect run_command("fill t o --settings x") == refused_with(`"x": no such file or folder`)
  })
}

test "a check may reach the largest seed, but not go past it" with scenarios {
  with_orders(each("sound,5,1", ""), () => {
    expect run_command("tune t o --seed {Int.max_value() - 20}").exit_code == 0
    expect run_command("tune t o --seed {Int.max_value()} --check 0").exit_code == 0
    expect run_command("tune t o --seed={Int.min_value()}").exit_code == 0
    expect run_command("fill t o --seed {Int.max_value()}").exit_code == 0
    expect run_command("--seed {Int.max_value() - 19} tune t o")
      == refused_with("--seed plus --check is above the largest seed (see --help)")
  })
}

// Each option, with a value that it accepts.
const common_options: List<(Text, Text)> = [
  ("--seed", "3"),
  ("--fast", "60"),
  ("--slow", "10"),
  ("--slow-at", "2"),
  ("--tolerance", "9"),
  ("--samples", "5"),
  ("--queue", "8"),
  ("--poll", "2ms"),
  ("--gate-delay", "5ms"),
  ("--coast", "0s"),
]

const own_options: List<(Text, List<(Text, Text)>)> = [
  ("fill", [("--settings", "s")]),
  ("tune", [("--review-time", "1s"), ("--check", "0"), ("--save", "s")]),
]

test "any option that's given twice is refused, even with the same value" with scenarios {
  with_orders("sound,5,1", () => {
    for (command, own) in own_options {
      for (name, value) in common_options + own {
        write_file("s", settings_header)
        once = "{command} t o {name} {value}"
        for again in ["{name} {value}", "{name}={value}"] {
          expect run_command("{once} {again}")
            == refused_with("{name} was given twice (see --help)")
          expect read_file("s") == settings_header
        }

        expect run_command(once).exit_code == 0
      }
    }
  })
}

test "a second list or seed is refused, but a repeat inside one list isn't" with scenarios {
  with_orders("aspirin 75,28,1", () => {
    expect run_command("tune t o --fast 60 --save s --fast 80")
      == refused_with("--fast was given twice (see --help)")
    expect read_file("s") is none
    expect run_command("--seed 1 {each("fill", "tune")} t o --seed 2")
      == refused_with("--seed was given twice (see --help)")
    expect run_command("tune t o --fast 60,60") == run_command("tune t o --fast 60")
  })
}
