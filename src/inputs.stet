// Loads the files that the command line names.
import cli
import io
import ./catalog { Catalog, read_catalog }
import ./orders { Order, read_orders }
import ./settings { Settings }
import ./settings_file { ProductSettings, read_settings }

// The two files that every command reads.
pub data InputFiles { tablets: cli.File, orders: cli.File }

pub InputFiles is cli.Cli { tablets as "TABLETS", orders as "ORDERS" }

data BadFile { name: Text, reason: Text }

BadFile is Shown {
  fn text(self) -> Text { "\"{@name}\": {@reason}" }
}

fn parse_file<T: Owned, E: Shown>(file: cli.File, parse: fn(Str) -> T fails E) -> T {
  text = io.read_text(file.path())
  parse(text) catch e { fail BadFile { name: file.text(), reason: "{e}" } }
}

pub fn InputFiles.load(self) -> (Catalog, List<Order>) {
  catalog = parse_file(@tablets, text => read_catalog(text))
  all_orders = parse_file(@orders, text => read_orders(text, catalog))
  (catalog, all_orders)
}

pub fn load_settings(file: cli.File?, catalog: Catalog, common: Settings) -> ProductSettings {
  claim if file is none {
    succeeds and result.common == common and result.own.is_empty()
  }

  claim before read_settings(_, _, fallback) { fallback == common }
  claim if file is not none and succeeds {
    last read_settings returned found and identical(found, result)
  }

  given = file else return ProductSettings { common }
  parse_file(given, text => read_settings(text, catalog, common))
}
