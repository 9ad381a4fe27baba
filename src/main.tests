// These tests run the real main on a simulated machine, as do those in end_to_end/.
import sim
import tasks
import time
import server/scenarios {
  CommandResult, check_concurrent, checkpoint, kill, move_clock, power_loss, read_file, run_command,
  start_command, write_file,
}

// --- Building her files ---

pub const all_headings = "sku,category,size,price,regular_price,min_price"

// A product file with these rows. It has as many of the headings as its first row has cells, and
// `last_heading` replaces the last of those.
pub fn sheet(rows: [Str], last_heading: Str? = none) -> Text {
  var headings = all_headings.split(',').list()
  headings.truncate(rows[0].split(',').count())
  if last_heading is some(heading) { headings[headings.size - 1] = heading }
  "{headings.join(",")}\n{rows.join("\n")}\n"
}

// A sheet of products A, B and perhaps C, given each one's cells from the price on.
pub fn lettered(a: Str, b: Str, c: Str? = none, last_heading: Str? = none) -> Text {
  contents = sheet(["A,tops,M,{a}", "B,hats,S,{b}"], last_heading)
  if c is some(cells) { "{contents}C,tops,L,{cells}\n" } else { contents }
}

// The sheet that `schedule` is for, given the prices that it changes.
pub fn clothes(tee: Str = "100", vest: Str = "50") -> Text {
  sheet(["TEE,tops,M,{tee},", "VEST,tops,S,{vest},45", "HAT,hats,S,10,"], "min_price")
}

// A row of promotions.csv that covers every product.
pub fn promotion(
  name: Str,
  discount: Str,
  starts: Str = "2020-01-01",
  ends: Str = "2999-01-01",
  round_to: Str? = none,
) -> Text {
  last_cell = if round_to is some(cents) { ",\"{cents}\"" } else { "" }
  "{name},,,{discount},{starts},{ends}{last_cell}\n"
}

// A promotions.csv with these rows.
pub fn listing(rows: Str, rounding_heading: Str? = none) -> Text {
  last_heading = if rounding_heading is some(heading) { ",{heading}" } else { "" }
  "name,category,size,discount,starts,ends{last_heading}\n{rows}"
}

// --- Acting as she does ---

pub fn product_file() -> Text {
  read_file("products.csv") else panic("the product file is gone")
}

pub fn retype(before: Str, after: Str) {
  expect product_file().count(before) == 1
  write_file("products.csv", product_file().replace(before, after))
}

pub fn list_promotions(rows: Str, rounding_heading: Str? = none) {
  write_file("promotions.csv", listing(rows, rounding_heading))
}

// Sets the clock to a day and a time in January 2030, such as 12T09:00.
pub fn go_to(day_and_time: Str) {
  moment = time.parse("2030-01-{day_and_time}:00Z") else panic("that's a time")
  move_clock(moment - Moment.from_ms(checkpoint().at))
}

pub fn apply_at(day_and_time: Str) -> CommandResult {
  go_to(day_and_time)
  run_command("apply")
}

// Runs `apply`, and returns its exit code and the product file.
pub fn applied() -> (Int, Text) { (run_command("apply").exit_code, product_file()) }

// Saves the product file, and then runs `apply`.
pub fn applied_to(contents: Str) -> (Int, Text) {
  write_file("products.csv", contents)
  applied()
}

pub fn printed(lines: [Str]) -> CommandResult { CommandResult { stdout: "{lines.join("\n")}\n" } }

// This is more file operations than `apply` has.
pub const last_operation = 200

// --- Setting the scene ---

pub fn before_init(contents: Str, scene: fn()) {
  scenarios.run(main, autostart: false, files: [("products.csv", contents)], scene)
}

pub fn with_shop(contents: Str, scene: fn()) {
  before_init(contents, () => {
    expect run_command("init").exit_code == 0
    scene()
  })
}

// A promotions.csv, and the product file before and during its first sale.
pub data Sale {
  promotions: Text,
  starts: Text? = none,  // for `go_to`, unless it has begun already
  before: Text,
  during: Text,
}

// The sale is listed, and no pass has seen it.
pub fn before_sale(sale: Sale, scene: fn()) {
  with_shop(sale.before, () => {
    write_file("promotions.csv", sale.promotions)
    scene()
  })
}

pub fn in_sale(sale: Sale, scene: fn()) {
  before_sale(sale, () => {
    if sale.starts is some(day_and_time) { go_to(day_and_time) }
    expect applied() == (0, sale.during)
    scene()
  })
}

// The sale has been applied, and then deleted.
pub fn after_sale(sale: Sale, scene: fn()) {
  in_sale(sale, () => {
    list_promotions("")
    expect applied() == (0, sale.before)
    scene()
  })
}

// --- The sales that several topics start from ---

pub const schedule = """
  name,category,size,discount,starts,ends
  Winter,tops,,20%,2030-01-10,2030-01-20
  Flash,,M,30%,2030-01-12 09:00,2030-01-12 18:00
  """

pub const clothes_sale = Sale {
  promotions: schedule,
  starts: "10T00:00",
  before: clothes(),
  during: clothes("80.00", "45.00"),
}

// A has a regular_price, and B has none.
pub const stated_sale = Sale {
  promotions: listing(promotion("Winter", "20%")),
  before: lettered("100,100", "40,"),
  during: lettered("80.00,100", "32.00,"),
}

pub const rounded_sale = Sale {
  promotions: listing(promotion("Winter", "25%", round_to: ".99"), "round_to"),
  before: lettered("100,100", "34.99,", "$22.50,$22.50"),
  during: lettered("74.99,100", "25.99,", "$16.99,$22.50"),
}

// Winter takes 25% off everything.
pub fn quarter_off(before: Str, during: Str) -> Sale {
  Sale { promotions: listing(promotion("Winter", "25%")), before, during }
}

pub const sale_of_a = quarter_off(sheet(["A,t,M,100,,"]), sheet(["A,t,M,75.00,,"]))

test "a sale starts completely or not at all" with scenarios {
  before_sale(clothes_sale, () => {
    go_to("10T12:00")
    _ = simulate(() => run_command("apply"))
    expect product_file() == clothes() or product_file() == clothes("80.00", "45.00")
    expect apply_at("11T00:00").exit_code == 0
    expect product_file() == clothes("80.00", "45.00")
    expect apply_at("25T00:00").exit_code == 0
    expect product_file() == clothes()
  })
}

test "after any fault and then an edit, her price stays and the others come back" with scenarios {
  in_sale(clothes_sale, () => {
    go_to(each("12T12:00", "22T00:00"))
    _ = simulate(() => run_command("apply"))
    write_file("products.csv", product_file().replace("45.00", "47").replace("S,50", "S,47"))
    expect apply_at("25T00:00").exit_code == 0
    expect product_file() == clothes(vest: "47")
  })
}

test "a fault while settling an interrupted save loses nothing either" with scenarios {
  before_sale(clothes_sale, () => {
    go_to("10T12:00")
    kill_after_exchange()
    _ = simulate(() => run_command("apply"))
    expect apply_at("25T00:00").exit_code == 0
    power_loss()
    expect product_file() == clothes()
  })
}

// The killed run never synced its exchange, so the next one mustn't take it for durable.
test "a power cut while settling a sale's end leaves no price on hold" with scenarios {
  in_sale(clothes_sale, () => {
    go_to("22T00:00")
    kill_after_exchange()
    _ = simulate(() => run_command("apply"))
    power_loss()
    expect apply_at("25T00:00").exit_code == 0
    expect product_file() == clothes()
  })
}

// Runs `apply`, and kills it as soon as the product file has changed.
fn kill_after_exchange() {
  before = product_file()
  for operation in 1..=last_operation {
    _ = sim.pause_at_file_operation(operation, 1m, () => run_command("apply"), _ => kill())
    if product_file() != before { return }
  }

  panic("the product file never changed")
}

test "a restart says what an interrupted save had done" with scenarios {
  in_sale(clothes_sale, () => {
    go_to("22T00:00")
    kill_after_exchange()
    expect run_command("apply") == printed([
      "An interrupted save had changed:",
      "  TEE: 80.00 -> 100.00 (Winter ended 2030-01-21 00:00; regular price)",
      "  VEST: 45.00 -> 50.00 (Winter ended 2030-01-21 00:00; regular price)",
    ])
  })
}

const late_prices = """
    TEE: 80.00 -> 100.00 (Winter ended 2030-01-21 00:00; regular price)
    VEST: 45.00 -> 50.00 (Winter ended 2030-01-21 00:00; regular price)
  """

test "a restart lists the late prices, if the run before was killed as it finished" with scenarios {
  in_sale(clothes_sale, () => {
    go_to("22T00:00")
    (killed, _) = sim.pause_at_file_operation(
      each(1..=last_operation),
      1m,
      () => run_command("apply"),
      _ => kill(),
    )
    expect (killed.stdout + run_command("apply").stdout).contains(late_prices)
    expect run_command("apply") == CommandResult {}
  })
}

type Mishap = fault | fault_in_recovery | lost_output

test "whatever fails, late prices are listed, but not for ever" with scenarios {
  in_sale(clothes_sale, () => {
    go_to("22T00:00")
    told = match each(Mishap.all) {
      :fault => simulate(() => run_command("apply")).stdout
      :fault_in_recovery => {
        kill_after_exchange()
        simulate(() => run_command("status")).stdout
      }
      :lost_output => {
        command = start_command("apply")
        command.close_output()
        expect command.wait_for_exit(1m) == 1
        ""
      }
    }

    expect (told + run_command("apply").stdout).contains(late_prices)

    // If the note that they were listed was never synced, a power cut brings them back once.
    power_loss()
    expect run_command("apply").exit_code == 0
    expect run_command("apply") == CommandResult {}
  })
}

test "a price that she saves at any point while a sale is ending is kept" with scenarios {
  in_sale(clothes_sale, () => {
    go_to("21T00:00")
    operation = each(1..=last_operation)
    (outcome, saved) = sim.pause_at_file_operation(
      operation,
      1m,
      () => run_command("apply"),
      _ => {
        write_file("products.csv", product_file().replace("80.00", "75").replace("100", "75"))
      },
    )
    if operation == last_operation { expect saved is none }
    expect outcome.exit_code == 0
    expect run_command("apply").exit_code == 0
    expect product_file() == if saved is none { clothes() } else { clothes("75") }
  })
}

test "a price that she saves at any point while a sale is starting is kept" with scenarios {
  before_sale(clothes_sale, () => {
    go_to("10T00:00")
    operation = each(1..=last_operation)
    (outcome, saved) = sim.pause_at_file_operation(
      operation,
      1m,
      () => run_command("apply"),
      _ => write_file("products.csv", product_file().replace("80.00", "75").replace("100", "75")),
    )
    if operation == last_operation { expect saved is none }
    expect outcome.exit_code == 0
    expect apply_at("21T00:00").exit_code == 0
    expect product_file() == if saved is none { clothes() } else { clothes("75") }
  })
}

test "a save of hers that was displaced is put back, whatever fails meanwhile" with scenarios {
  in_sale(clothes_sale, () => {
    go_to("21T00:00")
    kill_after_exchange()
    write_file(".prices-back.draft", clothes("75", "45.00"))
    _ = simulate(() => run_command("apply"))
    expect apply_at("25T00:00").exit_code == 0
    expect product_file() == clothes("75")
  })
}

test "a second rescued version doesn't replace the first" with scenarios {
  in_sale(clothes_sale, () => {
    write_file("products.csv.rescued-1", "earlier")
    go_to("21T00:00")
    kill_after_exchange()
    write_file(".prices-back.draft", clothes("75", "45.00"))
    write_file("products.csv", clothes("100", "48"))
    expect run_command("apply").stderr.lines().size == 2
    expect read_file("products.csv.rescued-1") == "earlier"
    expect read_file("products.csv.rescued-2") == clothes("75", "45.00")
  })
}

test "two saves of hers around a crash are both kept, in the file or beside it" with scenarios {
  in_sale(clothes_sale, () => {
    go_to("21T00:00")
    kill_after_exchange()

    // This is how things stand if her first save came just before the exchange.
    (first, second) = (clothes("75", "45.00"), clothes("100", "48"))
    write_file(".prices-back.draft", first)
    write_file("products.csv", second)
    _ = simulate(() => run_command("apply"))
    expect apply_at("25T00:00").stderr
      .contains("products.csv.rescued-1 is a version that you saved")

    // A power cut may undo the exchange, which was never synced, and so trade their places.
    kept = (read_file("products.csv.rescued-1") else "", product_file())
    expect kept == (first, second) or kept == (second, first)
  })
}

test "prices come back if a power cut undid the exchange under an edit of hers" with scenarios {
  in_sale(clothes_sale, () => {
    go_to("21T00:00")
    kill_after_exchange()
    write_file(".prices-back.draft", clothes("95"))
    write_file("products.csv", clothes("80.00", "45.00"))
    expect run_command("apply").stdout.starts_with("An interrupted save was dropped.")
    expect product_file() == clothes()
    expect read_file("products.csv.rescued-1") == clothes("95")
  })
}

test "a fault while her edit is being rescued doesn't keep the prices from coming back"
    with scenarios {
  in_sale(clothes_sale, () => {
    go_to("21T00:00")
    kill_after_exchange()
    power_loss()
    expect product_file() == clothes("80.00", "45.00")
    write_file(".prices-back.draft", clothes("95"))
    _ = simulate(() => run_command("apply"))
    expect apply_at("25T00:00").stderr
      == "prices-back: products.csv.rescued-1 is a version that you saved just as prices changed; copy what you need from it, and delete it\n"
    expect product_file() == clothes()
    expect read_file("products.csv.rescued-1") == clothes("95")
  })
}

test "two commands at once act as if one ran after the other" with scenarios {
  before_sale(clothes_sale, () => {
    go_to("10T12:00")
    check_concurrent("apply", each("apply", "init", "status", "rejoin --all"))
  })
}

test "late prices are listed and then forgotten, with two commands at once" with scenarios {
  in_sale(clothes_sale, () => {
    go_to("22T00:00")
    (first, second) =
      simulate(only: [], () => tasks.all(() => run_command("apply"), () => run_command("status")))
    expect first.exit_code == 0 and second.exit_code == 0
    expect first.stdout.contains(late_prices)
    expect run_command("apply") == CommandResult {}
    expect product_file() == clothes()
  })
}

// This was written by a build that didn't remember the minimum's column.
const earlier_ledger = `{"product_file":"products.csv","ledger":{"tags":{"A":{"state":{"regular":{"cents":10000,"text":"100"}},"sale_prices":[],"sits_out":[]},"B":{"state":{"regular":{"cents":4000,"text":"40"}},"sale_prices":[],"sits_out":[]}},"in_effect":[]}}`

test "an earlier build's shop is protected once a pass has seen its minimums" with scenarios {
  with_shop(lettered("100,90", "40,", last_heading: "min_price"), () => {
    write_file(".prices-back/ledger.json", earlier_ledger)
    expect run_command("apply") == CommandResult {}
    retype("min_price", "min_prise")
    list_promotions(promotion("Winter", "50%"))
    expect applied() == (3, lettered("100,90", "40,", last_heading: "min_prise"))
  })
}

// This was written during Winter, by a build that had no regular_price, after she typed 30 for B.
const ledger_in_sale = `{"product_file":"products.csv","ledger":{"tags":{"A":{"state":{"on_sale":[{"cents":10000,"text":"100"},{"cents":8000,"run":{"name":"Winter","ends":"2999-01-02T00:00:00.000Z"}}]},"sale_prices":[8000],"sits_out":[]},"B":{"state":{"regular":{"cents":3000,"text":"30"}},"sale_prices":[3200],"sits_out":[{"name":"Winter","ends":"2027-01-08T02:42:04.585474Z"}]}},"in_effect":[{"name":"Winter","categories":[],"sizes":[],"discount":{"percent":2000},"starts":"2020-01-01T00:00:00.000Z","ends":"2999-01-02T00:00:00.000Z"}],"had_minimums":false}}`

test "an earlier build's shop can add regular_price during its sale" with scenarios {
  with_shop(lettered("100", "40"), () => {
    write_file(".prices-back/ledger.json", ledger_in_sale)
    list_promotions(promotion("Winter", "20%"))
    expect applied_to(lettered("80.00,80", "30,30")).0 == 3
    expect applied_to(lettered("100,110", "30,35")) == (0, lettered("88.00,110", "35,35"))
  })
}

test "a cut in regular_price is seen by the first pass after an earlier build's" with scenarios {
  with_shop(lettered("100,100", "40,"), () => {
    write_file(".prices-back/ledger.json", ledger_in_sale)
    cut = "sku,category,size,price,regular_price\nA,tops,M,80.00,10"
    expect applied_to(cut) == (3, cut)
  })
}
