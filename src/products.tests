import ./samples { price, top }
import ./sheets { Unusable }

test "columns are found however their headings are typed" {
  catalog = Catalog.read("Price, SKU ,Minimum Price,Size,Category\n20.00, A ,7,M,Tops\n")
  expect catalog.products.get("A") == Product { row: 2, price: price(2000), item: top(700) }
  expect catalog.flawed.is_empty() and catalog.minimums is :filled
}

test "the minimum is found under each of its headings" {
  heading = each("min_price", "Min-Price", "minimum_price", "Minimum")
  catalog = Catalog.read("sku,category,size,price,{heading}\nA,tops,M,20,7\n")
  expect catalog.products.get("A")?.item == top(700)
}

test "anything in the minimum's column counts, even in a flawed row" {
  (row, expected) = each(
    ("A,tops,M,20,0", MinimumColumn.filled),
    ("A,tops,M,20,cost", MinimumColumn.filled),
    (",tops,M,20,7", MinimumColumn.filled),
    ("A,tops,M,call,7", MinimumColumn.filled),
    ("A,tops,M,20,7,stray", MinimumColumn.filled),
    ("A,tops,M,20, ", MinimumColumn.blank),
    ("A,tops,M,20", MinimumColumn.blank),
    ("", MinimumColumn.blank),
  )
  contents = "sku,category,size,price,min_price\n{row}\n"
  expect Catalog.read(contents, had_minimums: each(true, false)).minimums == expected
}

test "only the price cells change" {
  before = "\u{feff}sku,name,category,size,price\r\n\r\nA,\"Tee,\n\"\"red\"\"\",tops,M,\"$20\"\r\n,,,,\r\nB,=1+1,tops,S,9.5"
  changed = Catalog.read(before)
    .with_prices(Map.of_pairs([("A", :amount(1600)), ("B", :exactly(price(1200)))]))
  expect changed == before.replace("$20", "$16.00").replace("9.5", "12.00")
}

test "a whole price takes the decimal mark of the rest of the file" {
  (other, expected) = each(("9,50", "16,00"), ("9.50", "16.00"), ("9", "16,00"))
  before = "sku;category;size;price\nA;tops;M;20\nB;tops;S;{other}\n"
  expect Catalog.read(before).with_prices(Map.of_pairs([("A", :amount(1600))]))
    == before.replace("20", expected)
}

test "a flawed row doesn't hold up the others" {
  catalog = Catalog.read("""
    sku,category,size,price,min_price
    A,tops,M,1,2,3
    ,tops,M,5
    B,tops,M,5
    B,tops,L,5
    C,tops,M,call
    D,tops,M,5,cost
    E,tops,M,5

    """)
  expect catalog.flawed.map(flawed => (flawed.row, flawed.flaw)) == [
    (2, :extra_cells),
    (3, :no_sku),
    (4, :repeated_sku),
    (5, :repeated_sku),
    (6, :unreadable_price),
    (7, :unreadable_minimum),
  ]
  expect catalog.products.keys() == ["D", "E"]
}

test "stray notes beside two rows don't make a decimal comma the separator" {
  catalog = Catalog.read("""
    sku;category;size;price
    A;tops;M;80,00
    B;tops;S;40,00
    C;tops;L;24,00;reorder
    D;hats;M;24,00;reorder
    """)
  expect catalog.products.keys() == ["A", "B"]
  expect catalog.flawed.map(flawed => flawed.flaw) == [:extra_cells, :extra_cells]
}

table Punctuation | symbol: Str {
  comma           | ","
  semicolon       | ";"
  tab             | "\t"
  bar             | "|"
}

test "a sound row is read, whatever is in the rows around it" (
  separator: Punctuation,
  in_notes: Punctuation,
  has_stray_cell: List<Bool>,
) {
  note = if in_notes == separator { "red" } else { "red{in_notes.symbol}blue" }
  var lines: List<Text> = ["sku category size price notes"], sound = List<Text>()
  for index, is_flawed in has_stray_cell {
    lines.push("P{index} tops M 20 {note}{if is_flawed { " stray" } else { "" }}")
    if not is_flawed { sound.push("P{index}") }
  }

  expect Catalog.read(lines.join("\n").replace(" ", separator.symbol)).products.keys() == sound
}

test "a file that can't be used says why" {
  expect Catalog.read("") fails Unusable { reason: "it's empty" }
  expect Catalog.read("sku,size,price\n") fails Unusable { reason: "it has no category column" }
  expect Catalog.read("sku,price,Price\n") fails Unusable {
    reason: "it has more than one price column",
  }

  expect Catalog.read("sku,category,size,price\nA,\"tops") fails Unusable { .. }
  expect Catalog.read([0xff]) fails Unusable { .. }
}

test "a damaged file is refused, or its prices can be changed and read back" (
  position: u16,
  new_byte: u8?,
) {
  var contents =
    copy "sku,category,size,price,min_price\r\nA,\"to,ps\",M,$20,5\r\n\r\nB,hats,S,\"9,50\"".bytes
  index = Int(position) % contents.size
  if new_byte is some(byte) { contents[index] = byte } else { contents.truncate(index) }

  catalog = Catalog.read(contents) catch _ { return }
  skus = catalog.products.keys()
  reread = Catalog.read(catalog.with_prices(Map.of(skus, sku => (sku, NewPrice.amount(123)))))
  expect reread.products.keys() == skus
  expect reread.products.all((_, product) => product.shown() == 123)
}

test "regular_price is read like the other columns, and only the price beside it is written" {
  heading = each("regular_price", "Regular Price", " REGULAR-PRICE")
  before = "sku;{heading};category;size;price\nA;19,99 €;tops;M;20\nB; ;tops;M;5\nC;ask;tops;M;5\n"
  catalog = Catalog.read(before)
  expect catalog.products.map((_, product) => product.stated?.cents) == [1999, none]
  expect catalog.flawed == [FlawedRow { row: 4, sku: "C", flaw: :unreadable_regular }]
  expect catalog.with_prices(Map.of_pairs([("A", :amount(1600))])) == before.replace("20", "16,00")
}

test "a blank price is filled in the style of regular_price, even if the row leaves it off" {
  heading = "sku\tcategory\tsize\tregular_price\tprice\n"
  blank = each("", "\t", "\t ")
  catalog = Catalog.read("{heading}A\ttops\tM\t20 €{blank}\nB\ttops\tM\t9,50{blank}\n")
  expect catalog.with_prices(Map.of_pairs([("A", :amount(1600)), ("B", :amount(760))]))
    == "{heading}A\ttops\tM\t20 €\t16,00 €\nB\ttops\tM\t9,50\t7,60\n"
}

test "a price may only be blank beside a regular_price, and may never be unreadable" {
  catalog = Catalog.read("sku,category,size,price,regular_price\nA,tops,M,{each(",", "call,20")}")
  expect catalog.products.is_empty() and catalog.flawed[0].flaw is :unreadable_price
}

test "only a last row with no line end, and too few cells or a lower last amount, is cut short" {
  (headings, cells, is_cut) = each(
    ("price,notes", "90", true),
    ("price,notes", "90\n", false),
    ("price,notes", "90\r\n,", false),
    ("price,notes", "9,", false),
    ("notes,price", "\"two\nlines\",$89.99", true),
    ("price", "90", false),
    ("price", "91", false),
    ("price", "9,9", false),
    ("price,regular_price", "90,119.99", true),
    ("price,regular_price", "9,120", false),
    ("price,regular_price", "9,", false),
    ("price,min_price", "90,1", false),
  )
  catalog = Catalog.read(
    "sku,category,size,{headings}\n\nB,t,M,{cells}",
    last_amounts: _ => Amounts { price: 9000, stated: 12_000 },
  )
  expect catalog.flawed.has(FlawedRow { row: 3, sku: "B", flaw: :cut_short }) == is_cut
  if is_cut { expect catalog.products.is_empty() }
}
