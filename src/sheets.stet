// A CSV file that a person keeps, with a heading over each column.
import csv
import unicode

// The failure for a file that can't be used at all. It holds the reason, in her terms.
pub data Unusable { reason: Text }

// `number` is the one that a spreadsheet shows beside the row.
pub data Row { number: Size, cells: List<Text> }

// A row may leave off its last cells, which are then blank.
pub fn Row.cell(self, column: Size) -> Str {
  if column < @cells.size { @cells[column] } else { "" }
}

// A column that the sheet doesn't have is blank too.
pub fn Row.optional_cell(self, column: Size?) -> Str {
  if column is some(index) { @cell(index) } else { "" }
}

pub data Sheet {
  separator: csv.Separator,
  headings: List<Text>,
  rows: List<Row>,
  unended_row: Size?,  // the number of the last row, which may be blank, if it has no line end
}

pub fn decode(contents: [u8]) -> Str {
  contents.utf8() else fail Unusable { reason: "it isn't UTF-8 text; save it as CSV UTF-8" }
}

const separators: List<csv.Separator> = [',', ';', '\t', '|']

fn has_heading(text: Str, separator: csv.Separator, heading: Str) -> Bool {
  var reader = csv.reader(text, separator)
  while (reader.next() catch _ { false }) {
    if not is_blank_row(reader.row) { return reader.row.map(heading_of).has(heading) }
  }

  false
}

fn is_blank_row(cells: [Text]) -> Bool { cells.all(cell => cell.is_blank()) }

fn heading_of(cell: Str) -> Text { unicode.name_key(cell).replace(" ", "_").replace("-", "_") }

// The separator is the one that sets `known_heading` apart, since flawed rows can sway a guess.
pub fn Sheet.read(text: Str, known_heading: Str) -> Sheet {
  separator = separators.first_where(candidate => has_heading(text, candidate, known_heading))
    else csv.guess_separator(text)
  var reader = csv.reader(text, separator), rows = List<Row>(), last_row: Size = 0
  while (reader.next() catch e { fail Unusable { reason: "{e}" } }) {
    last_row = reader.row_number
    if is_blank_row(reader.row) { continue }
    rows.push(Row { number: reader.row_number, cells: reader.row })
  }

  if rows.is_empty() { fail Unusable { reason: "it's empty" } }
  headings = rows.remove(0).cells.map(heading_of)
  Sheet {
    separator,
    headings,
    rows,
    unended_row: if text.ends_with("\n") { none } else { last_row },
  }
}

// Finds the column that has one of these headings.
pub fn Sheet.optional_column(self, names: [Str]) -> Size? {
  if @headings.count(heading => names.has(heading)) > 1 {
    fail Unusable { reason: "it has more than one {names[0]} column" }
  }

  @headings.find_where(heading => names.has(heading))
}

pub fn Sheet.column(self, name: Str) -> Size {
  @optional_column([name]) else fail Unusable { reason: "it has no {name} column" }
}

// A stray separator pushes cells under the wrong headings, so such a row can't be trusted.
pub fn Sheet.overflows(self, row: Row) -> Bool { row.cells.size > @headings.size }
