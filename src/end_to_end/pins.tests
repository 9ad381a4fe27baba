// A price that she types beside a regular_price.
import sim
import server/scenarios { CommandResult, run_command, write_file }
import ../main {
  applied, applied_to, before_init, go_to, in_sale, last_operation, lettered, list_promotions,
  printed, product_file, promotion, retype, stated_sale, with_shop,
}

const pin_listing = "Your pinned prices (no sale changes them, until you `unpin`):\n  A: pinned at 75.00, regularly 100.00\n"

test "a pinned price stands through sales and other answers, until she unpins it" with scenarios {
  in_sale(stated_sale, () => {
    expect applied_to(lettered("75,100", "32.00,")) == (0, lettered("75,100", "32.00,"))
    status = run_command("status")
    expect status.exit_code == 0 and status.stdout.contains("A    75.00  100.00   pinned\n")
    list_promotions(promotion("Winter", "20%") + promotion("Flash", "50%", "2021-01-01"))
    expect applied() == (0, lettered("75,100", "20.00,"))
    for answer in ["keep", "restore", "rejoin"] {
      expect run_command("{answer} --all") == CommandResult {}
    }

    expect run_command("unpin B").exit_code == 3
    expect run_command(each("unpin", "unpin A --all")).exit_code == 2
    list_promotions("")
    expect applied() == (0, lettered("75,100", "40,"))
    expect run_command("unpin A") == printed([
      "A: its price is no longer pinned",
      "Changed:",
      "  A: 75.00 -> 100.00 (regular price)",
    ])
    expect product_file() == lettered("100,100", "40,")
  })
}

test "a pin outlasts changes of regular_price, and the column itself" with scenarios {
  in_sale(stated_sale, () => {
    for cell in ["100", "75", "120", ""] {
      expect applied_to(lettered("75,{cell}", "32.00,")) == (0, lettered("75,{cell}", "32.00,"))
    }

    list_promotions("")
    expect applied_to(lettered("75", "32.00")) == (0, lettered("75", "40"))
    expect run_command("status").stdout.ends_with("A    75.00  120.00   pinned\n")

    // With no regular_price, the next price that she types is the regular one.
    list_promotions(promotion("Flash", "50%"))
    expect applied_to(lettered("70", "40")) == (0, lettered("35.00", "20.00"))
  })
}

test "a price that she types during a hold is pinned, and keep leaves it" with scenarios {
  in_sale(stated_sale, () => {
    held = lettered("75,80", "32.00,")
    expect applied_to(lettered("80.00,80", "32.00,")).0 == 3
    expect applied_to(held) == (3, held)
    expect run_command("status").stdout.contains("A    75.00  100.00   pinned, on hold\n")
    expect run_command("keep A").exit_code == 0 and product_file() == held
    expect run_command("unpin A").exit_code == 0
    expect product_file() == lettered("80,80", "32.00,")
  })
}

test "a pin is listed when it's made and when its sale ends, and not in between" with scenarios {
  in_sale(stated_sale, () => {
    for price in ["70", "75"] {
      write_file("products.csv", lettered("{price},100", "32.00,"))
      expect run_command("status").exit_code == 0
      expect run_command("apply") == CommandResult { stdout: pin_listing.replace("75", price) }
    }

    list_promotions(promotion(each("Winter", "January"), "20%", ends: "2030-01-20"))
    expect run_command("apply") == CommandResult {}
    if each(true, false) { list_promotions("") } else { go_to("21T00:00") }
    told = run_command("apply")
    expect told.exit_code == 0 and told.stdout.starts_with(pin_listing)
    expect run_command("apply") == CommandResult {}
  })
}

test "a pin is listed once, though she saves at any point as its sale ends" with scenarios {
  in_sale(stated_sale, () => {
    expect applied_to(lettered("75,100", "32.00,")).0 == 0
    list_promotions("")
    (told, _) = sim.pause_at_file_operation(
      each(1..=last_operation),
      1m,
      () => run_command("apply"),
      _ => retype("hats", "caps"),
    )
    expect told.exit_code == 0 and told.stdout.count(pin_listing) == 1
  })
}

test "a price that differs at init is pinned, even under her minimum" with scenarios {
  with_shop(lettered("85,100,90", "40,,"), () => {
    list_promotions(promotion("Winter", "20%"))
    expect applied() == (0, lettered("85,100,90", "32.00,,"))
    expect run_command("unpin --all").exit_code == 0
    expect product_file() == lettered("90.00,100,90", "32.00,,")
    retype("min_price", "min_prise")
    expect applied() == (3, lettered("100,100,90", "40,,", last_heading: "min_prise"))
  })
}

test "init lists its pins" with scenarios {
  before_init(lettered("75,100", "40,"), () => {
    expect run_command("init").stdout.ends_with(pin_listing)
    expect run_command("apply") == CommandResult {}
  })
}
