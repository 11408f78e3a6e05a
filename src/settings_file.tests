import ./catalog { read_catalog }
import ./settings { Setup }

const common = Settings {
  fast: 70,
  slow: 30,
  slow_at: 9,
  tolerance: 15,
  setup: Setup { samples: 5, coast: 1s },
}

fn read(text: Str) -> ProductSettings {
  catalog = read_catalog("product,length_mm,width_mm,thickness_mm\na,7,7,3\nb,7,7,3\nc,7,7,3")
  read_settings(text, catalog, common)
}

fn refusal(text: Str) -> Text {
  _ = read(text) catch e { return "{e}" }
  "accepted"
}

test "each product gets its own row, and one with none gets the command line's settings" {
  all = read("tolerance, product,slow_at,slow,fast\r\n8, b ,0,10,20\r\n9,a,2,90,100\r\n")
  expect all.for_product("a")
    == Settings { ..common, fast: 100, slow: 90, slow_at: 2, tolerance: 9 }
  expect all.for_product("b") == Settings { ..common, fast: 20, slow: 10, slow_at: 0, tolerance: 8 }
  expect all.for_product("c") == common
}

test "an empty cell or an absent column takes the command line's value, and not the last row's" {
  var header = "product", full_row = "a", row = "b", expected = List<Int>()
  for (column, fallback) in [("fast", 70), ("slow", 30), ("slow_at", 9), ("tolerance", 15)] {
    cell = each("absent", "", "40")
    expected.push(cell.to_int() else fallback)
    if cell == "absent" { continue }
    header.add(",{column}")
    full_row.add(",35")
    row.add(",{cell}")
  }

  used = read("{header}\n{full_row}\n{row}").for_product("b")
  expect [used.fast, used.slow, used.slow_at, used.tolerance] == expected
}

test "a header needs the product column, and no unknown one" {
  expect refusal("product\n") == "accepted"
  expect refusal("") == "the header is missing, on line 1"
  expect refusal("fast\n") == `missing column "product", on line 1`
  column = each("slow-at", "coast")
  expect refusal("product,{column}\n") == "unknown column \"{column}\", on line 1"
}

test "a value has its option's limits" {
  (column, low, high) =
    each(("fast", 1, 100), ("slow", 1, 100), ("slow_at", 0, 1 << 56), ("tolerance", 1, 49))

  other = if column == "slow" { "fast" } else { "slow" }
  start = "product,{other},{column}\na,{if column == "slow" { 100 } else { 1 }},"
  expect refusal("{start}{each(low, high)}") == "accepted"
  message = refusal(start + each("{low - 1}", "{high + 1}", "1.5", "x"))
  expect message.starts_with("{column}: ") and message.ends_with(", on line 2")
}

test "a product is listed at most once, and has sizes" {
  expect refusal("product\na\nb\n a") == "a is listed twice, on line 4"
  expect refusal("product\na\nA") == "no sizes were given for A, on line 3"
}

test "slow can't end up above fast, wherever each comes from" {
  expect refusal("product,fast,slow\na,30,\nb,,70\nc,5,5") == "accepted"
  expect refusal("product,fast,slow\na,,\nb,29,") == "slow (30) is above fast (29), on line 3"
  expect refusal("product,fast,slow\na,,71") == "slow (71) is above fast (70), on line 2"
  expect refusal("product,fast,slow\na,40,41") == "slow (41) is above fast (40), on line 2"
}

test "each product reads back the settings that were written for it" (
  drawn: List<(Name, Settings)>,
) {
  var sizes = csv.Writer.for_programs(','), written = Map<Text, Settings>()
  sizes.write_row(["product", "length_mm", "width_mm", "thickness_mm"])
  for (spelling, one) in drawn {
    // Every name has been read from a file, and so has lost its surrounding spaces.
    name = spelling.trim()
    if name.is_empty() or written.has(name) { continue }
    sizes.write_row([name, "7", "7", "3"])
    written[name] = Settings {
      ..common,
      fast: one.fast,
      slow: one.slow,
      slow_at: one.slow_at,
      tolerance: one.tolerance,
    }
  }

  text = format(written.map((name, one) => (name, one)))
  expect read_settings(text, read_catalog(sizes.take_text()), common).own == written
}

test "a name is quoted if it has to be, and otherwise written as it is" {
  expect format([(`a, "b"`, common), ("=1", common)]) == """
    product,fast,slow,slow_at,tolerance
    "a, ""b\"\"\",70,30,9,15
    =1,70,30,9,15

    """
}
