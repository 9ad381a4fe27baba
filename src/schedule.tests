fn berlin() -> Zone {
  zone.parse_posix("CET-1CEST,M3.5.0,M10.5.0/3") else panic("that's a zone")
}

fn utc(text: Str) -> Moment { time.parse("{text}:00Z") else panic("that's a time") }
fn read_row(row: Str) -> List<Promotion> { read_schedule("{blank_schedule()}{row}", berlin()) }

expect read_row("").is_empty()

test "dates are local, and the last day is included" {
  expect read_row("Winter, Tops ,S | M,12.5%,2027-01-10,2027-01-10") == [
    Promotion {
      name: "Winter",
      categories: ["tops"],
      sizes: ["s", "m"],
      discount: :percent(1250),
      starts: utc("2027-01-09T23:00"),
      ends: utc("2027-01-10T23:00"),
    },
  ]
}

test "a time that the clocks skip comes later, and one that they repeat comes first" {
  promotion = read_row("Summer,,,$5 Off,2027-03-28 02:30,2027-10-31 02:30")[0]
  expect promotion.discount == :amount(500)
  expect (promotion.starts, promotion.ends) == (utc("2027-03-28T01:30"), utc("2027-10-31T00:30"))
}

test "a discount that's unclear, empty or total is refused" {
  discount = each("20", "0.2", "", "0%", "100%", "-5%", "0 off", "off")
  expect read_row("A,,,{discount},2027-01-10,2027-01-11") fails Unusable {
    reason: "row 2: write the discount as 20% (under 100%) or 5.00 off",
  }
}

test "other mistakes are refused" {
  row = each(
    ",,,5%,2027-01-10,2027-01-11",
    "A,,,5%,01/10/27,2027-01-11",
    "A,,,5%,2027-01-10",
    "A,,,5%,2027-01-10,2027-02-30",
    "A,,,5%,2027-01-10,2027-01-09",
    "A,,S,M,5%,2027-01-10,2027-01-11",
  )
  expect read_row(row) fails Unusable { .. }
}

test "a misspelled heading doesn't put everything on sale" {
  expect read_schedule("name,catgory,size,discount,starts,ends\n", berlin()) fails Unusable {
    reason: "it has no category column",
  }
}

expect blank_schedule() == "name,category,size,discount,starts,ends\n"

fn read_round_to(cell: Str, heading: Str = "round_to") -> CentsPart? {
  text = "{heading},{blank_schedule()}\"{cell}\",A,,,5%,2027-01-10,2027-01-11"
  read_schedule(text, berlin())[0].round_to
}

test "round_to is read as she or her spreadsheet spells it" {
  (cell, part) = each(
    (".99", 99),
    ("0.99", 99),
    (" 0,95 ", 95),
    (",05", 5),
    ("0.5", 50),
    (".5", 50),
    (".00", 0),
    ("0", 0),
  )
  expect read_round_to(cell, each("round_to", "Round To", " ROUND-TO")) == part
}

test "a round_to that's blank or left off means no rounding" {
  expect read_round_to(each("", " ")) is none
  short_row = "name,category,size,discount,starts,ends,round_to\nA,,,5%,2027-01-10,2027-01-11"
  expect read_schedule(short_row, berlin())[0].round_to is none
}

test "any other round_to is refused" {
  cell = each(
    "99",
    "1",
    ".999",
    "0.990",
    "yes",
    "1.99",
    "00",
    "099",
    "00.99",
    ".",
    "0.",
    "-.5",
    ".-5",
    ".9,9",
    "$0.99",
  )
  expect read_round_to(cell) fails Unusable {
    reason: "row 2: write round_to as cents, such as .99 or .00, or leave it blank",
  }
}
