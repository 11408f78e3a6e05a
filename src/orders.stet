// Reads the two CSV files: the tablet sizes, and the bottle orders.
import csv
import ./firmware/bottle { OrderSize }
import ./firmware/calibration { ProductId }
import ./machine { Millimeters }
import ./sim/hopper { Percent, Spread, Stock }

pub type Name = Text
  where not it.is_empty() and not it.chars.any(c => c.is_unsafe_to_print()),
    "can't be blank, or have control characters"

pub type BottleCount = Int where it >= 1

data TabletRow {
  product: Name,
  length_mm: Millimeters,
  width_mm: Millimeters,
  thickness_mm: Millimeters,
  spread_percent: Spread?,
  touching_percent: Percent?,
  broken_percent: Percent?,
}

data OrderRow { product: Name, tablets: OrderSize, bottles: BottleCount? }

TabletRow is csv.Csv
OrderRow is csv.Csv

pub type Catalog { products: Map<Text, (ProductId, Stock)> }
  claim has_distinct_ids(@products)

spec fn has_distinct_ids(products: Map<Text, (ProductId, Stock)>) -> Bool {
  every name, (id, _) in products {
    every other_name, (other_id, _) in products { name == other_name or id != other_id }
  }
}

pub data Order { name: Text, id: ProductId, stock: Stock, tablets: OrderSize, bottles: BottleCount }

pub data Mistake { line: Int, message: Text }

pub Mistake is Shown {
  fn text(self) -> Text { "{@message}, on line {@line}" }
}

pub fn read_catalog(text: Str) -> Catalog {
  var products = Map<Text, (ProductId, Stock)>()
  optional: [Str] = ["spread_percent", "touching_percent", "broken_percent"]
  for (line, row) in read_rows<TabletRow>(text, optional) {
    invariant every _, (id, _) in products { Int(id) < products.size }

    if products.has(row.product) {
      fail Mistake { line, message: "{row.product} is listed twice" }
    }

    stock = Stock {
      length: row.length_mm,
      width: row.width_mm,
      thickness: row.thickness_mm,
      spread: row.spread_percent else 2,
      touching: row.touching_percent else 10,
      broken: row.broken_percent else 0.1,
    }

    products[row.product] = (ProductId(products.size), stock)
  }

  Catalog { products }
}

// Finds the product that's named on a line of another file.
pub fn Catalog.look_up(self, name: Str, line: Int) -> (ProductId, Stock) {
  @products.get(name) else fail Mistake { line, message: "no sizes were given for {name}" }
}

pub fn read_orders(text: Str, catalog: Catalog) -> List<Order> {
  // A calibration goes by the id, so two products must never share one.
  claim if succeeds {
    every a in result {
      every b in result { (a.id == b.id) == (a.name == b.name) }
    }
  }

  read_rows<OrderRow>(text, ["bottles"]).map(((line, row)) => {
    (id, stock) = catalog.look_up(row.product, line)
    Order { name: row.product, id, stock, tablets: row.tablets, bottles: row.bottles else 1 }
  })
}

// Returns each row with its line number.
pub fn read_rows<Row: csv.Csv + Owned>(text: Str, optional: [Str]) -> List<(Int, Row)> {
  var reader = csv.named_reader(text, ','), rows = List<(Int, Row)>()
  reader.rename_columns(name => name.trim())
  if reader.names.is_empty() { fail Mistake { line: 1, message: "the header is missing" } }

  // A misspelled optional column would otherwise get its default, and nobody would know.
  known = csv.column_names<Row>()
  if reader.names.first_where(name => not known.has(name)) is some(unknown) {
    fail Mistake { line: reader.line, message: "unknown column \"{unknown}\"" }
  }

  required = known.filter(name => not optional.has(name))
  if required.first_where(name => not reader.names.has(name)) is some(missing) {
    fail Mistake { line: reader.line, message: "missing column \"{missing}\"" }
  }

  options = csv.RecordOptions { allow_missing: optional, trim_cells: true }
  while reader.next() { rows.push((reader.line, reader.decode<Row>(options))) }
  rows
}
