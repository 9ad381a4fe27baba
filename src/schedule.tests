fn berlin() -> Zone {
  zone.parse_posix("CET-1CEST,M3.5.0,M10.5.0/3") else panic("that's a zone")
}

fn utc(text: Str) -> Moment { time.parse("{text}:00Z") else panic("that's a time") }
fn read_row(row: Str) -> List<Promotion> { read_schedule("{blank_schedule()}{row}", berlin()) }

expect read_row("").is_empty()

test "dates are local, and the last day is included" {
  expect read_row("Winter, Tops ,S | M,12.5%,2027-01-10,2027-01-10") == [
    Promotion {
      name: "Winter",
      categories: ["tops"],
      sizes: ["s", "m"],
      discount: :percent(1250),
      starts: utc("2027-01-09T23:00"),
      ends: utc("2027-01-10T23:00"),
    },
  ]
}

test "a time that the clocks skip comes later, and one that they repeat comes first" {
  promotion = read_row("Summer,,,$5 Off,2027-03-28 02:30,2027-10-31 02:30")[0]
  expect promotion.discount == :amount(500)
  expect (promotion.starts, promotion.ends) == (utc("2027-03-28T01:30"), utc("2027-10-31T00:30"))
}

test "a discount that's unclear, empty or total is refused" {
  discount = each("20", "0.2", "", "0%", "100%", "-5%", "0 off", "off")
  expect read_row("A,,,{discount},2027-01-10,2027-01-11") fails Unusable {
    reason: "row 2: write the discount as 20% (under 100%) or 5.00 off",
  }
}

test "other mistakes are refused" {
  row = each(
    ",,,5%,2027-01-10,2027-01-11",
    "A,,,5%,01/10/27,2027-01-11",
    "A,,,5%,2027-01-10",
    "A,,,5%,2027-01-10,2027-02-30",
    "A,,,5%,2027-01-10,2027-01-09",
    "A,,S,M,5%,2027-01-10,2027-01-11",
  )
  expect read_row(row) fails Unusable { .. }
}

test "a misspelled heading doesn't put everything on sale" {
  expect read_schedule("name,catgory,size,discount,starts,ends\n", berlin()) fails Unusable {
    reason: "it has no category column",
  }
}
