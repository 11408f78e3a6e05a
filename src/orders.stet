// Reads the file of bottle orders.
import csv
import ./catalog { Catalog }
import ./csv_rows { Name, read_rows }
import ./firmware/bottle { OrderSize }
import ./firmware/calibration { ProductId }
import ./sim/hopper { Stock }

pub type BottleCount = Int where it >= 1

data OrderRow { product: Name, tablets: OrderSize, bottles: BottleCount? }

OrderRow is csv.Csv

pub data Order { name: Text, id: ProductId, stock: Stock, tablets: OrderSize, bottles: BottleCount }

pub fn read_orders(text: Str, catalog: Catalog) -> List<Order> {
  // A calibration goes by the id, so two products must never share one.
  claim if succeeds {
    every a in result {
      every b in result { (a.id == b.id) == (a.name == b.name) }
    }
  }

  read_rows<OrderRow>(text, ["bottles"]).map(((line, row)) => {
    (id, stock) = catalog.look_up(row.product, line)
    Order { name: row.product, id, stock, tablets: row.tablets, bottles: row.bottles else 1 }
  })
}
