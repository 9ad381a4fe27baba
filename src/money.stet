// Prices as a spreadsheet spells them, such as 20, 19.99, $19.99 or 19,99 €.
import unicode

pub type Cents = Int where it >= 0

// The cents that an amount ends in.
pub type CentsPart = Int where 0 <= it <= 99

spec fn distance(a: Int, b: Int) -> Int { max(a - b, b - a) }

// The nearest amount that ends in `part`, or the lower of two. It's none if that's too large to be
// a price.
pub fn nearest_ending_in(cents: Cents, part: CentsPart) -> Cents? {
  claim result is not none or cents > Int.max_value() - 50
  claim if result is some(nearest) {
    nearest % 100 == part and every other: Cents {
      if other % 100 == part {
        distance(nearest, cents) < distance(other, cents)
          or (distance(nearest, cents) == distance(other, cents) and nearest <= other)
      }
    }
  }

  excess = (cents - part).floor_mod(100)
  lower = cents - excess
  if lower >= 0 and excess <= 50 { lower } else { Cents.of(try lower.checked_add(100)) }
}

// An amount with its spelling, so that a regular price can be put back exactly as it was written.
pub data Price { cents: Cents, text: Text }

// Reads digits with up to two decimal places, after a point or a comma. 1,299 is refused, since
// it's a different amount in different countries.
pub fn read_hundredths(text: Str) -> Cents? {
  (whole, fraction) = if text.has(',') { text.cut(',') } else { text.cut('.') }
  places = fraction else "00"
  if whole.is_empty() or places.size is not 1 | 2 { return none }
  Cents.of(try "{whole}{places.pad_end(2, '0')}".parse_digits(10))
}

// A cell, split around the stretch from its first digit to its last.
data Spelling { before: Str, number: Str, after: Str }

fn spelling(cell: Str) -> Spelling? {
  start = try cell.bytes.find_where(byte => byte.is_digit())
  end = (try cell.bytes.find_last_where(byte => byte.is_digit())) + 1
  Spelling { before: cell[..start], number: cell[start..end], after: cell[end..] }
}

fn is_currency_or_blank(text: Str) -> Bool { unicode.trim(text) is "" | "$" | "£" | "€" }

pub fn Price.read(cell: Str) -> Price? {
  parts = try spelling(cell)
  if not is_currency_or_blank(parts.before) or not is_currency_or_blank(parts.after) { return none }
  Price { cents: try read_hundredths(parts.number), text: cell }
}

pub table DecimalMark | symbol: Str {
  point               | "."
  comma               | ","
}

pub fn Price.decimal_mark(self) -> DecimalMark? {
  if @text.has('.') { :point } else if @text.has(',') { :comma } else { none }
}

// Spells another amount in this price's style. `usual_mark` is for a price that has no decimals.
pub fn Price.with_amount(self, cents: Cents, usual_mark: DecimalMark) -> Price {
  claim result.cents == cents

  parts = spelling(@text) else panic("a price that was read has a digit")
  mark = @decimal_mark() else usual_mark
  number = "{cents / 100}{mark.symbol}{(cents % 100).zero_pad(2)}"
  Price { cents, text: "{parts.before}{number}{parts.after}" }
}
