// Reads promotions.csv.
import time
import unicode
import zone { Zone }
import ./money { CentsPart, Price, read_hundredths }
import ./promotions { BasisPoints, Discount, Promotion }
import ./sheets { Row, Sheet, Unusable }

// Reads "20%" or "5.00 off". A bare number is refused, since it could mean either.
fn read_discount(cell: Str) -> Discount? {
  if cell.strip_suffix("%") is some(percent) {
    return :percent(try BasisPoints.of(try read_hundredths(unicode.trim(percent))))
  }

  amount = try Price.read(try cell.lower_ascii().strip_suffix("off"))
  if amount.cents > 0 { :amount(amount.cents) } else { none }
}

// Reads ".99", or what a spreadsheet makes of such a cell, such as "0,99", "0.5" or "0".
fn read_cents_part(cell: Str) -> CentsPart? {
  if cell == "0" { return 0 }
  fraction = cell.strip_prefix("0") else cell
  if not fraction.starts_with(".") and not fraction.starts_with(",") { return none }
  CentsPart.of(try read_hundredths("0{fraction}"))
}

type Edge = start | end

// A date alone stands for the whole of that day.
fn read_time(cell: Str, edge: Edge, local: Zone) -> Moment? {
  if time.Date.read(cell) is some(date) {
    if edge is :start { return local.start_of_day(date) }
    next_day = date.plus_days(1) else return local.start_of_day(date) + 24h  // 9999-12-31 has none.
    return local.start_of_day(next_day)
  }

  if not cell.has(':') { return none }
  match (try zone.parse_iso8601(cell)).moment_in(local) {
    :unique(moment) | :ambiguous(moment, _) | :skipped(_, moment) => moment
  }
}

// Reads "S|M". A blank cell gives an empty list, which stands for all.
fn read_choices(cell: Str) -> List<Text> {
  if cell.is_empty() { [] } else { cell.split('|').map(choice => unicode.name_key(choice)) }
}

const headings: List<Text> = ["name", "category", "size", "discount", "starts", "ends"]

fn mistake(row: Row, reason: Str) -> Unusable { Unusable { reason: "row {row.number}: {reason}" } }

fn read_promotion(row: Row, columns: [Size], rounding_column: Size?, local: Zone) -> Promotion {
  claim if succeeds { result.starts < result.ends }

  cells = columns.map(column => unicode.trim(row.cell(column)))
  [name, category, size, discount, starts, ends] = cells else panic("each heading has a column")
  if name.is_empty() { fail mistake(row, "it has no name") }

  rounding = unicode.trim(row.optional_cell(rounding_column))
  round_to = read_cents_part(rounding)
  if round_to is none and not rounding.is_empty() {
    fail mistake(row, "write round_to as cents, such as .99 or .00, or leave it blank")
  }

  time_forms = "2027-01-31 or 2027-01-31 18:00"
  promotion = Promotion {
    name,
    categories: read_choices(category),
    sizes: read_choices(size),
    discount: read_discount(discount)
      else fail mistake(row, "write the discount as 20% (under 100%) or 5.00 off"),
    round_to,
    starts: read_time(starts, :start, local)
      else fail mistake(row, "write the start as {time_forms}"),
    ends: read_time(ends, :end, local) else fail mistake(row, "write the end as {time_forms}"),
  }

  if promotion.ends <= promotion.starts { fail mistake(row, "it has to end after it starts") }
  promotion
}

// One mistake refuses the whole file, since skipping its row would end a running sale early.
pub fn read_schedule(contents: [u8], local: Zone) -> List<Promotion> {
  sheet = Sheet.read(sheets.decode(contents), known_heading: "name")
  columns = headings.map(heading => sheet.column(heading))
  rounding_column = sheet.optional_column(["round_to"])
  sheet.rows.map(row => {
    if sheet.overflows(row) {
      fail mistake(row, "it has more cells than there are headings")
    }

    read_promotion(row, columns, rounding_column, local)
  })
}

pub fn blank_schedule() -> Text { "{headings.join(",")}\n" }
