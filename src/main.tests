// What the tests in end_to_end/ share. They run the real main on a simulated machine, and have a
// file for each topic.
import time
import server/scenarios {
  CommandResult, checkpoint, move_clock, read_file, run_command, write_file,
}

// --- Building her files ---

pub const all_headings = "sku,category,size,price,regular_price,min_price"

// A product file with these rows. It has as many of the headings as its first row has cells, and
// `last_heading` replaces the last of those.
pub fn sheet(rows: [Str], last_heading: Str? = none) -> Text {
  var headings = all_headings.split(',').list()
  headings.truncate(rows[0].split(',').count())
  if last_heading is some(heading) { headings[headings.size - 1] = heading }
  "{headings.join(",")}\n{rows.join("\n")}\n"
}

// A sheet of products A, B and perhaps C, given each one's cells from the price on.
pub fn lettered(a: Str, b: Str, c: Str? = none, last_heading: Str? = none) -> Text {
  contents = sheet(["A,tops,M,{a}", "B,hats,S,{b}"], last_heading)
  if c is some(cells) { "{contents}C,tops,L,{cells}\n" } else { contents }
}

// The sheet that `schedule` is for, given the prices that it changes.
pub fn clothes(tee: Str = "100", vest: Str = "50") -> Text {
  sheet(["TEE,tops,M,{tee},", "VEST,tops,S,{vest},45", "HAT,hats,S,10,"], "min_price")
}

// A row of promotions.csv that covers every product.
pub fn promotion(
  name: Str,
  discount: Str,
  starts: Str = "2020-01-01",
  ends: Str = "2999-01-01",
  round_to: Str? = none,
) -> Text {
  last_cell = if round_to is some(cents) { ",\"{cents}\"" } else { "" }
  "{name},,,{discount},{starts},{ends}{last_cell}\n"
}

// A promotions.csv with these rows.
pub fn listing(rows: Str, rounding_heading: Str? = none) -> Text {
  last_heading = if rounding_heading is some(heading) { ",{heading}" } else { "" }
  "name,category,size,discount,starts,ends{last_heading}\n{rows}"
}

// --- Acting as she does ---

pub fn product_file() -> Text {
  read_file("products.csv") else panic("the product file is gone")
}

pub fn retype(before: Str, after: Str) {
  expect product_file().count(before) == 1
  write_file("products.csv", product_file().replace(before, after))
}

pub fn list_promotions(rows: Str, rounding_heading: Str? = none) {
  write_file("promotions.csv", listing(rows, rounding_heading))
}

// Sets the clock to a day and a time in January 2030, such as 12T09:00.
pub fn go_to(day_and_time: Str) {
  moment = time.parse("2030-01-{day_and_time}:00Z") else panic("that's a time")
  move_clock(moment - Moment.from_ms(checkpoint().at))
}

pub fn apply_at(day_and_time: Str) -> CommandResult {
  go_to(day_and_time)
  run_command("apply")
}

// Runs `apply`, and returns its exit code and the product file.
pub fn applied() -> (Int, Text) { (run_command("apply").exit_code, product_file()) }

// Saves the product file, and then runs `apply`.
pub fn applied_to(contents: Str) -> (Int, Text) {
  write_file("products.csv", contents)
  applied()
}

pub fn printed(lines: [Str]) -> CommandResult { CommandResult { stdout: "{lines.join("\n")}\n" } }

// This is more file operations than `apply` has.
pub const last_operation = 200

// --- Setting the scene ---

pub fn before_init(contents: Str, scene: fn()) {
  scenarios.run(main, autostart: false, files: [("products.csv", contents)], scene)
}

pub fn with_shop(contents: Str, scene: fn()) {
  before_init(contents, () => {
    expect run_command("init").exit_code == 0
    scene()
  })
}

// A promotions.csv, and the product file before and during its first sale.
pub data Sale {
  promotions: Text,
  starts: Text? = none,  // for `go_to`, unless it has begun already
  before: Text,
  during: Text,
}

// The sale is listed, and no pass has seen it.
pub fn before_sale(sale: Sale, scene: fn()) {
  with_shop(sale.before, () => {
    write_file("promotions.csv", sale.promotions)
    scene()
  })
}

pub fn in_sale(sale: Sale, scene: fn()) {
  before_sale(sale, () => {
    if sale.starts is some(day_and_time) { go_to(day_and_time) }
    expect applied() == (0, sale.during)
    scene()
  })
}

// The sale has been applied, and then deleted.
pub fn after_sale(sale: Sale, scene: fn()) {
  in_sale(sale, () => {
    list_promotions("")
    expect applied() == (0, sale.before)
    scene()
  })
}

// --- The sales that several topics start from ---

pub const schedule = """
  name,category,size,discount,starts,ends
  Winter,tops,,20%,2030-01-10,2030-01-20
  Flash,,M,30%,2030-01-12 09:00,2030-01-12 18:00
  """

pub const clothes_sale = Sale {
  promotions: schedule,
  starts: "10T00:00",
  before: clothes(),
  during: clothes("80.00", "45.00"),
}

// A has a regular_price, and B has none.
pub const stated_sale = Sale {
  promotions: listing(promotion("Winter", "20%")),
  before: lettered("100,100", "40,"),
  during: lettered("80.00,100", "32.00,"),
}

pub const rounded_sale = Sale {
  promotions: listing(promotion("Winter", "25%", round_to: ".99"), "round_to"),
  before: lettered("100,100", "34.99,", "$22.50,$22.50"),
  during: lettered("74.99,100", "25.99,", "$16.99,$22.50"),
}

// Winter takes 25% off everything.
pub fn quarter_off(before: Str, during: Str) -> Sale {
  Sale { promotions: listing(promotion("Winter", "25%")), before, during }
}

pub const sale_of_a = quarter_off(sheet(["A,t,M,100,,"]), sheet(["A,t,M,75.00,,"]))
