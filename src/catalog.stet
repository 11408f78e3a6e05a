// Reads the file of tablet sizes, which says what products there are.
import csv
import ./csv_rows { Mistake, Name, read_rows, refuse_repeat }
import ./firmware/calibration { ProductId }
import ./machine { Millimeters }
import ./sim/hopper { Percent, Spread, Stock }

data TabletRow {
  product: Name,
  length_mm: Millimeters,
  width_mm: Millimeters,
  thickness_mm: Millimeters,
  spread_percent: Spread?,
  touching_percent: Percent?,
  broken_percent: Percent?,
}

TabletRow is csv.Csv

// A product as the bench needs it: which one it is, and what its tablets are really like. The
// firmware's own Product has only the id and the length.
pub data StockedProduct { id: ProductId, stock: Stock }

pub type Catalog { products: Map<Text, StockedProduct> }
  claim has_distinct_ids(@products)

spec fn has_distinct_ids(products: Map<Text, StockedProduct>) -> Bool {
  every name, product in products {
    every other_name, other in products { name == other_name or product.id != other.id }
  }
}

pub fn read_catalog(text: Str) -> Catalog {
  var products = Map<Text, StockedProduct>()
  optional: [Str] = ["spread_percent", "touching_percent", "broken_percent"]
  for (line, row) in read_rows<TabletRow>(text, optional) {
    invariant every _, product in products { Int(product.id) < products.size }

    refuse_repeat(products, row.product, line)

    stock = Stock {
      length: row.length_mm,
      width: row.width_mm,
      thickness: row.thickness_mm,
      spread: row.spread_percent else 2,
      touching: row.touching_percent else 10,
      broken: row.broken_percent else 0.1,
    }

    products[row.product] = StockedProduct { id: ProductId(products.size), stock }
  }

  Catalog { products }
}

// Finds the product that's named on a line of another file.
pub fn Catalog.look_up(self, name: Str, line: Int) -> StockedProduct {
  @products.get(name) else fail Mistake { line, message: "no sizes were given for {name}" }
}
