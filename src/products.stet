// The product file: reading its rows, and changing prices without touching anything else.
import csv
import unicode
import ./money { Cents, DecimalMark, Price }
import ./promotions { Item }
import ./sheets { Row, Sheet }

// `stated` is its regular_price, unless that cell is blank or missing.
pub data Product { row: Size, price: Price?, stated: Price? = none, item: Item }
  where price is not none or stated is not none

pub fn Product.shown(self) -> Cents? { @price?.cents }

// Its price, unless it has a regular_price.
pub spec fn Product.lone_price(self) -> Cents? {
  if @stated is none { @shown() } else { none }
}

// The amounts in a row's price and regular_price cells.
pub data Amounts { price: Cents? = none, stated: Cents? = none }

pub table Flaw       | message: Str {
  cut_short          | "looks cut short, so it's left alone; save the file again, or add a line end if the row is right"
  extra_cells        | "has more cells than there are headings, so it's left alone"
  no_sku             | "has no SKU, so it's left alone"
  repeated_sku       | "shares its SKU with another row, so it's left alone"
  unreadable_price   | "has no readable price, so it's left alone"
  unreadable_regular | "has an unreadable regular_price, so it's left alone"
  unreadable_minimum | "has an unreadable minimum price, so it gets no discount"
}

pub data FlawedRow { row: Size, sku: Text, flaw: Flaw }

pub type MinimumColumn =
  | filled  // Some row has something in it, even if that row is flawed.
  | blank
  | absent  // It's missing, and had nothing in it when it was last seen, if it ever was.
  | lost    // It's missing, and was filled when it was last seen.

// She may have meant any amount, so no sale is safe.
const unknown_minimum: Cents = Int.max_value()

pub type Catalog {
  pub readonly text: Text,
  pub readonly products: Map<Text, Product>,  // by SKU
  pub readonly flawed: List<FlawedRow>,
  pub readonly minimums: MinimumColumn,
  separator: csv.Separator,
  price_column: Size,
}
  claim if @minimums is :lost {
    every _, product in @products { product.item.minimum == unknown_minimum }
  }

data Columns { sku: Size, price: Size, category: Size, size: Size, stated: Size?, minimum: Size? }

fn find_columns(sheet: Sheet) -> Columns {
  Columns {
    sku: sheet.column("sku"),
    price: sheet.column("price"),
    category: sheet.column("category"),
    size: sheet.column("size"),
    stated: sheet.optional_column(["regular_price"]),
    minimum: sheet.optional_column(["min_price", "minimum_price", "minimum"]),
  }
}

fn judge_minimum_column(sheet: Sheet, columns: Columns, had_minimums: Bool) -> MinimumColumn {
  match columns.minimum {
    some(column) if sheet.rows.all(row => row.cell(column).is_blank()) => :blank
    some(_) => :filled
    none => if had_minimums { :lost } else { :absent }
  }
}

fn read_sku(row: Row, columns: Columns) -> Str { unicode.trim(row.cell(columns.sku)) }

// Whether the row ends in this column, with a lower amount than `earlier`.
fn ends_lower(row: Row, column: Size?, earlier: Cents?) -> Bool {
  column is some(last)
    and last == row.cells.size - 1
    and Price.read(row.cell(last)) is some(found)
    and earlier is some(cents)
    and found.cents < cents
}

// A missing line end isn't enough, since some spreadsheets always leave the last one off.
fn is_cut_short(
  sheet: Sheet,
  row: Row,
  columns: Columns,
  last_amounts: fn(Str) -> Amounts,
) -> Bool {
  if row.number != sheet.unended_row { return false }

  earlier = last_amounts(read_sku(row, columns))
  row.cells.size < sheet.headings.size
    or ends_lower(row, columns.price, earlier.price)
    or ends_lower(row, columns.stated, earlier.stated)
}

// Returns none if it's unreadable.
fn read_minimum(row: Row, columns: Columns, minimums: MinimumColumn) -> Cents? {
  if minimums is :lost { return unknown_minimum }

  cell = row.optional_cell(columns.minimum)
  if cell.is_blank() { 0 } else { Price.read(cell)?.cents }
}

fn read_product(row: Row, columns: Columns, minimum: Cents) -> Product fails Flaw {
  (price_cell, stated_cell) = (row.cell(columns.price), row.optional_cell(columns.stated))
  stated = Price.read(stated_cell)
  if stated is none and not stated_cell.is_blank() { fail :unreadable_regular }

  // A price may only be blank beside a regular_price.
  price = Price.read(price_cell)
  if price is none and (stated is none or not price_cell.is_blank()) { fail :unreadable_price }

  item = Item {
    category: unicode.name_key(row.cell(columns.category)),
    size: unicode.name_key(row.cell(columns.size)),
    minimum,
  }

  Product { row: row.number, price, stated, item }
}

pub fn never_seen(_sku: Str) -> Amounts { Amounts {} }

// `had_minimums` says that the minimum's column was filled when it was last seen, and
// `last_amounts` gives what a SKU's cells had after its row was last usable.
pub fn Catalog.read(
  contents: [u8],
  had_minimums: Bool = false,
  last_amounts: fn(Str) -> Amounts = never_seen,
) -> Catalog {
  claim if succeeds {
    result.minimums != if had_minimums { :absent } else { :lost }
  }

  text = sheets.decode(contents)
  sheet = Sheet.read(text, known_heading: "sku")
  columns = find_columns(sheet)
  minimums = judge_minimum_column(sheet, columns, had_minimums)

  var row_counts = Map<Text, Int>()
  for row in sheet.rows { row_counts.increment(read_sku(row, columns)) }

  var products = Map<Text, Product>(), flawed = List<FlawedRow>()
  for row in sheet.rows {
    sku = read_sku(row, columns)
    minimum = read_minimum(row, columns, minimums)
    product = {
      if is_cut_short(sheet, row, columns, last_amounts) { fail Flaw.cut_short }
      if sheet.overflows(row) { fail Flaw.extra_cells }
      if sku.is_empty() { fail Flaw.no_sku }
      if row_counts.get(sku) != 1 { fail Flaw.repeated_sku }
      read_product(row, columns, minimum else unknown_minimum)
    } catch flaw {
      flawed.push(FlawedRow { row: row.number, sku, flaw })
      continue
    }

    products[sku] = product
    if minimum is none {
      flawed.push(FlawedRow { row: row.number, sku, flaw: :unreadable_minimum })
    }
  }

  Catalog {
    text,
    products,
    flawed,
    minimums,
    separator: sheet.separator,
    price_column: columns.price,
  }
}

// The SKUs that are in the file, but only in rows that are left alone.
pub fn Catalog.unusable_skus(self) -> List<Text> {
  Set.of(@flawed.map(row => row.sku)).keys().filter(sku => not @products.has(sku))
}

fn Catalog.usual_mark(self) -> DecimalMark {
  for _, product in @products {
    if product.price is some(price) and price.decimal_mark() is some(mark) { return mark }
  }

  for _, product in @products {
    if product.stated is some(price) and price.decimal_mark() is some(mark) { return mark }
  }

  if @separator == ';' { :comma } else { :point }
}

pub type NewPrice = exactly(Price) | amount(Cents)

// The file's text with these SKUs' prices changed, and every other byte as it was.
pub fn Catalog.with_prices(self, prices: Map<Text, NewPrice>) -> Text {
  mark = @usual_mark()
  var changes = List<csv.Change>()
  for sku, new_price in prices {
    product = @products.get(sku) else panic("only a product in the file is repriced")
    style = product.price else product.stated else never
    cell = match new_price {
      :exactly(price) => price.text
      :amount(cents) => style.with_amount(cents, mark).text
    }

    changes.push(:set(product.row, @price_column, cell))
  }

  csv.with_changes(@text, csv.Writer.for_programs(@separator), changes) catch _ {
    panic("these rows were read from this text")
  }
}
