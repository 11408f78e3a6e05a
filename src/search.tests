fn parse(line: Str) -> Search { cli.parse<Search>("tune", line.words().list()) }

fn refusal(line: Str) -> Text {
  _ = parse(line) catch e { return "{e}" }
  "accepted"
}

fn tried(line: Str) -> List<Text> {
  parse(line).combinations().map(one => "{one.fast} {one.slow} {one.slow_at} {one.tolerance}")
}

test "with no options, the one combination is fill's defaults" {
  search = parse("")
  expect search.combinations() == [default_settings]
    and search.review_time == 60s
    and search.check == 20
}

test "fast varies slowest, then slow, slow-at and tolerance" {
  expect tried("--fast 90,50 --slow 20,10")
    == ["50 10 6 12", "50 20 6 12", "90 10 6 12", "90 20 6 12"]
  expect tried("--slow 20,10 --slow-at 3,0")
    == ["80 10 0 12", "80 10 3 12", "80 20 0 12", "80 20 3 12"]
  expect tried("--slow-at 3,0 --tolerance 9,8")
    == ["80 20 0 8", "80 20 0 9", "80 20 3 8", "80 20 3 9"]
}

test "a list is sorted by number, and loses its repeats" {
  expect tried("--fast 100,60,100,060") == ["60 20 6 12", "100 20 6 12"]
}

test "slow may equal fast, but a combination with slow above fast is skipped" {
  expect tried("--fast 10,20,30 --slow 20,21,31") == ["20 20 6 12", "30 20 6 12", "30 21 6 12"]
  expect tried("--fast 20") == ["20 20 6 12"]
  expect refusal(each("--fast 19", "--fast 10,15 --slow 20,30"))
    == "every --slow is above every --fast"
}

test "a list can't have an empty item, or one that's out of range" {
  expect refusal("--fast={each("", ",", "60,", ",60", "60,,80", "60,x", "60.5")}")
    == "--fast has to be integers with commas between them"
  expect refusal("--fast 60,{each(0, 101)}") == "--fast: each must be 1 to 100"
  expect refusal("--tolerance 12,{each(0, 50)}") == "--tolerance: each must be 1 to 49"
}

test "each of fill's options has the same limits and the same effect here" {
  option =
    each("fast", "slow", "slow-at", "tolerance", "samples", "queue", "poll", "gate-delay", "coast")
  value = each(
    "-1",
    "0",
    "1",
    "2",
    "3",
    "49",
    "50",
    "64",
    "65",
    "100",
    "101",
    "256",
    "257",
    "{1 << 56}",
    "{(1 << 56) + 1}",
    "0s",
    "1us",
    "10s",
    "10001ms",
  )

  line = "{each("--fast 100 --slow 1", "")} --{option}={value}"
  settings = cli.parse<Settings>("fill", line.words().list()) catch _ {
    expect refusal(line) != "accepted"
    return
  }

  expect parse(line).combinations() == [settings]
}

fn help_for(option: Str) -> Text {
  _ = parse("--help") catch e {
    lines = e.help.map(line => "{line.unquoted()}")
    return lines.first_where(line => line.contains("{option} ")) else panic("no such option")
  }

  panic("--help was taken for a setting")
}

test "a list's help and refusal give the limits of its items' type" {
  numbers = List.filled_by(1000, number => number)
  drives = numbers.filter(number => FeedLevel.of(number) is not none)
  tolerances = numbers.filter(number => Tolerance.of(number) is not none)
  (option, accepted) = each(("--fast", drives), ("--slow", drives), ("--tolerance", tolerances))
  (low, high) = (accepted[0], accepted[accepted.size - 1])
  expect help_for(option).contains("(each {low} to {high})")
  expect refusal("{option}={high + 1}") == "{option}: each must be {low} to {high}"
}

test "a review takes up to an hour, and a check up to 1,000 seeds" {
  expect refusal(each("--review-time 0s --check 0", "--review-time 1h --check 1000")) == "accepted"
  option = each("--review-time=-1us", "--review-time=1h1us", "--check=-1", "--check=1001")
  expect refusal(option).starts_with(option.cut('=').0)
}
