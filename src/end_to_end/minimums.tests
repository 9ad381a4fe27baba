// Losing the min_price column.
import server/scenarios { run_command, start_command, wait, write_file }
import ../main {
  Sale, applied, in_sale, lettered, list_promotions, listing, product_file, promotion, retype,
  sheet, with_shop,
}

const sale_to_her_minimum = Sale {
  promotions: listing(promotion("Winter", "50%")),
  before: lettered("100,90", "40,", last_heading: "min_price"),
  during: lettered("90.00,90", "20.00,", last_heading: "min_price"),
}

const lost_column = "prices-back: products.csv: its min_price column has gone, so nothing is discounted; correct the heading or put the column back (to drop your minimums, put it back empty and `apply`)\n"

test "a mistyped heading stops the discounts until it's corrected" with scenarios {
  in_sale(sale_to_her_minimum, () => {
    retype("min_price", "min_prise")
    for command in ["apply", "apply", "status", "keep --all", "restore --all", "rejoin --all"] {
      told = run_command(command)
      expect product_file() == lettered("100,90", "40,", last_heading: "min_prise")
      expect told.exit_code == 3 and told.stderr == lost_column
    }

    retype("min_prise", each("min_price", "Minimum"))
    expect run_command("apply").exit_code == 0
    expect product_file().replace("Minimum", "min_price")
      == lettered("90.00,90", "20.00,", last_heading: "min_price")
  })
}

test "minimums that only init has seen are missed too" with scenarios {
  with_shop(lettered("100,90", "40,", last_heading: "min_price"), () => {
    write_file("products.csv", lettered("100", "40"))
    list_promotions(promotion("Winter", "50%"))
    expect applied() == (3, lettered("100", "40"))
  })
}

test "she drops her minimums by emptying the column before she deletes it" with scenarios {
  in_sale(sale_to_her_minimum, () => {
    retype(",90\n", ",\n")
    expect applied() == (0, lettered("50.00,", "20.00,", last_heading: "min_price"))
    write_file("products.csv", lettered("50.00", "20.00"))
    expect applied() == (0, lettered("50.00", "20.00"))
  })
}

test "a price that she types while the column is missing sits out the sale" with scenarios {
  in_sale(sale_to_her_minimum, () => {
    retype("min_price", "min_prise")
    expect applied() == (3, lettered("100,90", "40,", last_heading: "min_prise"))
    retype("40", "35")
    expect applied() == (3, lettered("100,90", "35,", last_heading: "min_prise"))
    retype("min_prise", "min_price")
    expect applied() == (0, lettered("90.00,90", "35,", last_heading: "min_price"))
    list_promotions("")
    expect applied() == (0, lettered("100,90", "35,", last_heading: "min_price"))
  })
}

test "a price stays on hold while the column is missing, and her answer is taken" with scenarios {
  in_sale(sale_to_her_minimum, () => {
    write_file("products.csv", lettered("20.00", "20.00"))
    expect applied() == (3, lettered("20.00", "40"))
    expect run_command("restore A").stderr == lost_column
    expect product_file() == lettered("100", "40")
  })
}

test "run mentions the missing column once, and discounts again when it's back" with scenarios {
  in_sale(sale_to_her_minimum, () => {
    daemon = start_command("run")
    retype("min_price", "min_prise")
    wait(2m)
    expect product_file() == lettered("100,90", "40,", last_heading: "min_prise")
    retype("min_prise", "min_price")
    wait(2s)
    expect product_file() == lettered("90.00,90", "20.00,", last_heading: "min_price")
    expect daemon.stderr() == lost_column
    daemon.signal(:term)
    expect daemon.wait_for_exit(1s) == 0
  })
}

test "a minimum is missed if a pass has seen it, but not if only status has" with scenarios {
  with_shop(sheet(["A,t,M,100,,"]), () => {
    (command, exit_code, price) = each(("status", 0, "75.00"), ("apply", 3, "100"))
    write_file("products.csv", sheet(["A,t,M,100,,90"]))
    expect run_command(command).exit_code == 0

    write_file("products.csv", sheet(["A,t,M,100,"]))
    list_promotions(promotion("Winter", "25%"))
    told = run_command("apply")
    expect told.exit_code == exit_code and product_file() == sheet(["A,t,M,{price},"])
    expect told.stderr == if exit_code == 3 { lost_column } else { "" }
  })
}
