// Starting a ledger.
import server/scenarios { CommandResult, read_file, remove_file, run_command, write_file }
import ../main {
  applied, apply_at, before_init, clothes, clothes_sale, go_to, in_sale, list_promotions, printed,
  product_file, promotion, retype, sale_of_a, schedule, sheet,
}

test "init counts the regular prices, and leaves the sales that are to come" with scenarios {
  before_init(clothes(), () => {
    write_file("promotions.csv", schedule)
    expect run_command("init")
      == printed(["Remembered 3 regular prices. List your sales in promotions.csv."])
    expect apply_at("10T00:00").exit_code == 0
    expect product_file() == clothes("80.00", "45.00")
  })
}

test "a second init can't take sale prices for regular ones" with scenarios {
  in_sale(clothes_sale, () => {
    expect run_command("init")
      == CommandResult { exit_code: 1, stderr: "prices-back: this shop is already set up\n" }
    expect run_command("init other/products.csv").exit_code == 2
  })
}

test "init is refused once a sale has begun, or while the schedule has a mistake" with scenarios {
  in_sale(sale_of_a, () => {
    remove_file(".prices-back/ledger.json")
    (winter, reason) = each(
      (promotion("Winter", "25%"), "Winter has begun"),
      (promotion("Winter", "25%", ends: "2021-01-01"), "Winter has begun"),
      (promotion("Winter", "x"), "row 2: write the discount as 20% (under 100%) or 5.00 off"),
    )
    list_promotions(winter)
    expect run_command("init") == CommandResult {
      exit_code: 1,
      stderr: "prices-back: promotions.csv: {reason}; no ledger was started, since some prices may be sale prices; check that every price is regular, and take out the rows that have begun or have a mistake until `init` is done\n",
    }

    expect run_command("apply").stderr.contains("there's no .prices-back/ledger.json")
    expect product_file() == sheet(["A,t,M,75.00,,"])

    retype("75.00", "100")
    list_promotions(promotion("Winter", "25%", starts: "2998-01-01"))
    listed = read_file("promotions.csv")
    expect run_command("init").exit_code == 0 and read_file("promotions.csv") == listed
  })
}

test "init names each sale from the moment that it begins, and leaves nothing behind"
    with scenarios {
  before_init(clothes(), () => {
    write_file("promotions.csv", schedule)
    (moment, reason) = each(("10T00:00", "Winter has"), ("12T09:00", "Winter and Flash have"))
    go_to(moment)
    expect run_command("init").stderr.starts_with("prices-back: promotions.csv: {reason} begun;")
    expect not scenarios.main_host().edit_disk(disk => disk.is_folder(".prices-back"))
    go_to("09T23:59")
    expect run_command("init").exit_code == 0
  })
}

test "init reports an unreadable price, and the row joins the sales once it's mended"
    with scenarios {
  before_init(sheet(["A,t,M,100", "B,t,M,call"]), () => {
    expect run_command("init") == CommandResult {
      exit_code: 3,
      stdout: """
        Remembered 1 regular price. List your sales in promotions.csv.
        There's no min_price column, so no product has a minimum.

        """,
      stderr: "prices-back: products.csv: row 3 (B) has no readable price, so it's left alone\n",
    }

    retype("call", "40")
    list_promotions(promotion("Winter", "25%"))
    expect applied() == (0, sheet(["A,t,M,75.00", "B,t,M,30.00"]))
  })
}

test "init refuses an empty promotions.csv, but not one with only its headings" with scenarios {
  before_init(sheet(["A,t,M,100,,"]), () => {
    write_file("promotions.csv", "")
    refused = run_command("init")
    expect refused.exit_code == 1
    expect refused.stderr.starts_with("prices-back: promotions.csv: it's empty;")
    expect not scenarios.main_host().edit_disk(disk => disk.is_folder(".prices-back"))
    list_promotions("")
    expect run_command("init").exit_code == 0
  })
}
