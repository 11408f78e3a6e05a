// These tests read the sizes and the orders together, so they cover catalog.stet and csv_rows.stet
// too.
import ./catalog { read_catalog }
import ./firmware/calibration { ProductId }
import ./sim/hopper { Stock }

const header = "product,length_mm,width_mm,thickness_mm"
const twins = "{header}\na,7,7,3\nb,7,7,3\n"

fn refusal(tablets: Str, orders: Str = "product,tablets") -> Text {
  _ = read_orders(orders, read_catalog(tablets)) catch e { return "{e}" }
  "accepted"
}

test "columns are found by name, and missing or empty ones get their defaults" {
  catalog = read_catalog("broken_percent, {header},spread_percent\r\n1.5, a, 7.25, 6, 3,\r\n")
  stock = Stock { length: 7.25, width: 6, thickness: 3, spread: 2, touching: 10, broken: 1.5 }
  product = StockedProduct { id: ProductId(0), stock }
  expect read_orders("tablets,product\n28,a", catalog)
    == [Order { name: "a", product, tablets: 28, bottles: 1 }]
}

test "a given spread and chance of touching are used, and one piece in 1,000 is broken by default" {
  catalog = read_catalog("{header},spread_percent,touching_percent\na,7,6,3,4.5,30")
  expect read_orders("product,tablets\na,1", catalog)[0].product.stock
    == Stock { length: 7, width: 6, thickness: 3, spread: 4.5, touching: 30, broken: 0.1 }
}

test "a name can't forge a line of the report" {
  name = each("a\nb", "a\rb", "a\u{1b}[2Kb")
  expect refusal("{header}\n\"{name}\",7,7,3")
    == "product: can't be blank, or have control characters, on line 2"
}

test "two products of the same size are still two products" {
  orders = read_orders("product,tablets,bottles\na,1,2\nb,1,2\na,5,", read_catalog(twins))
  expect orders[0].product.id != orders[1].product.id
    and orders[0].product.id == orders[2].product.id
}

test "names that differ in any way but surrounding spaces are different products" {
  other = each("A b", "a  b", "ab", "á b")
  catalog = read_catalog("{header}\na b,7,7,3\n{other},7,7,3")
  orders = read_orders("product,tablets\na b,1\n{other},1\n  a b ,1", catalog)
  expect orders[0].product.id != orders[1].product.id
    and orders[0].product.id == orders[2].product.id
  expect refusal("{twins} a ,7,7,3") == "a is listed twice, on line 4"
}

test "mistakes are refused with their line" {
  expect refusal("{twins}a,8,8,3") == "a is listed twice, on line 4"
  expect refusal("{header},broken\na,7,7,3,5") == `unknown column "broken", on line 1`
  expect refusal("{header}\na,0.99,7,3") == "length_mm: must be 1 to 50, on line 2"
  expect refusal("{header}\n,7,7,3")
    == "product: can't be blank, or have control characters, on line 2"
  expect refusal(twins, "product,tablets\na,1\nc,1") == "no sizes were given for c, on line 3"
  expect refusal(twins, "product,tablets\na,0") == "tablets: must be at least 1, on line 2"
  expect refusal(twins, "product,tablets,bottles\na,1,0")
    == "bottles: must be at least 1, on line 2"
  expect refusal(twins, "product\na") == `missing column "tablets", on line 1`
}

test "an empty file isn't taken for a day with no orders" {
  expect refusal(twins, each("", "\n")) == "the header is missing, on line 1"
  expect refusal(twins, "product,tablets\n") == "accepted"
}

test "nor is a file that was cut off in its header" {
  expect refusal(twins, "product") == `missing column "tablets", on line 1`
}

test "a header is accepted exactly when it has every column without a default, rows or no rows" {
  is_tablets_file = each(true, false)
  (required, optional) = if is_tablets_file {
    (header, "spread_percent,touching_percent,broken_percent")
  } else {
    ("product,tablets", "bottles")
  }

  names = "{required},{optional}".split(',').filter(_ => each(true, false))
  row = names.map(_ => "1").join(",")
  file = "{names.join(",")}\n{each("", row)}"
  answer = if is_tablets_file { refusal(file) } else { refusal("{header}\n1,7,7,3", file) }
  expect (answer == "accepted") == required.split(',').all(name => names.has(name))
}
