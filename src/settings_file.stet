// The CSV file that gives products settings of their own.
import csv
import ./catalog { Catalog }
import ./csv_rows { Mistake, Name, read_rows, refuse_repeat }
import ./firmware/classifier { Tolerance }
import ./settings { FeedLevel, Settings }

// The fields of Settings that `tune` varies. They're declared again because any cell may be empty.
data SettingsRow {
  product: Name,
  fast: FeedLevel?,
  slow: FeedLevel?,
  slow_at: Size?,
  tolerance: Tolerance?,
}

SettingsRow is csv.Csv

// `common` is the command line's, and serves each product that has none of its own.
pub data ProductSettings { common: Settings, own: Map<Text, Settings> = Map() }

pub fn ProductSettings.for_product(self, name: Str) -> Settings { @own.get(name) else @common }

// Whether `used` has each value that the row gives, and the command line's for all the rest.
spec fn SettingsRow.gives(self, used: Settings, common: Settings) -> Bool {
  used.fast == (@fast else common.fast)
    and used.slow == (@slow else common.slow)
    and used.slow_at == (@slow_at else common.slow_at)
    and used.tolerance == (@tolerance else common.tolerance)
    and used.setup == common.setup
}

pub fn read_settings(text: Str, catalog: Catalog, common: Settings) -> ProductSettings {
  // A product gets its own row, or else the command line's settings, and never another's row.
  claim if succeeds {
    last read_rows<SettingsRow> returned listed
      and every (_, row) in listed { row.gives(result.for_product(row.product), common) }
      and every name: Text {
        result.for_product(name) == common or any (_, row) in listed { row.product == name }
      }
  }

  rows = read_rows<SettingsRow>(text, ["fast", "slow", "slow_at", "tolerance"])
  var own = Map<Text, Settings>()
  for (line, row) in rows {
    _ = catalog.look_up(row.product, line)
    refuse_repeat(own, row.product, line)

    (fast, slow) = (row.fast else common.fast, row.slow else common.slow)
    if slow > fast {
      fail Mistake { line, message: "slow ({slow}) is above fast ({fast})" }
    }

    own[row.product] = Settings {
      ..common,
      fast,
      slow,
      slow_at: row.slow_at else common.slow_at,
      tolerance: row.tolerance else common.tolerance,
    }
  }

  ProductSettings { common, own }
}

// The file is for `read_settings`, so names aren't altered to suit a spreadsheet.
pub fn format(choices: [(Text, Settings)]) -> Text {
  var writer = csv.Writer.for_programs(',', line_ending: :lf)
  writer.write_header<SettingsRow>()
  for (name, chosen) in choices {
    writer.write_row([
      name,
      "{chosen.fast}",
      "{chosen.slow}",
      "{chosen.slow_at}",
      "{chosen.tolerance}",
    ])
  }

  writer.take_text()
}
