// What the three CSV files have in common: a header, rows that name a product, and their mistakes.
import csv

pub type Name = Text
  where not it.is_empty() and not it.chars.any(c => c.is_unsafe_to_print()),
    "can't be blank, or have control characters"

pub data Mistake { line: Int, message: Text }

pub Mistake is Shown {
  fn text(self) -> Text { "{@message}, on line {@line}" }
}

// Returns each row with its line number.
pub fn read_rows<Row: csv.Csv + Owned>(text: Str, optional: [Str]) -> List<(Int, Row)> {
  var reader = csv.named_reader(text, ','), rows = List<(Int, Row)>()
  reader.rename_columns(name => name.trim())
  if reader.names.is_empty() { fail Mistake { line: 1, message: "the header is missing" } }

  // A misspelled optional column would otherwise get its default, and nobody would know.
  known = csv.column_names<Row>()
  if reader.names.first_where(name => not known.has(name)) is some(unknown) {
    fail Mistake { line: reader.line, message: "unknown column \"{unknown}\"" }
  }

  required = known.filter(name => not optional.has(name))
  if required.first_where(name => not reader.names.has(name)) is some(missing) {
    fail Mistake { line: reader.line, message: "missing column \"{missing}\"" }
  }

  options = csv.RecordOptions { allow_missing: optional, trim_cells: true }
  while reader.next() { rows.push((reader.line, reader.decode<Row>(options))) }
  rows
}

// For a file that may list each product only once. `listed` has those of the earlier rows.
pub fn refuse_repeat<V>(listed: Map<Text, V>, name: Str, line: Int) {
  if listed.has(name) { fail Mistake { line, message: "{name} is listed twice" } }
}
