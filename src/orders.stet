// Reads the file of bottle orders.
import csv
import ./catalog { Catalog, StockedProduct }
import ./csv_rows { Name, read_rows }
import ./firmware/bottle { OrderSize }

pub type BottleCount = Int where it >= 1

data OrderRow { product: Name, tablets: OrderSize, bottles: BottleCount? }

OrderRow is csv.Csv

pub data Order { name: Text, product: StockedProduct, tablets: OrderSize, bottles: BottleCount }

pub fn read_orders(text: Str, catalog: Catalog) -> List<Order> {
  // A calibration goes by the id, so two products must never share one.
  claim if succeeds {
    every a in result {
      every b in result { (a.product.id == b.product.id) == (a.name == b.name) }
    }
  }

  read_rows<OrderRow>(text, ["bottles"]).map(((line, row)) => {
    product = catalog.look_up(row.product, line)
    Order { name: row.product, product, tablets: row.tablets, bottles: row.bottles else 1 }
  })
}
