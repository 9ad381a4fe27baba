// A promotion's round_to.
import server/scenarios { CommandResult, run_command }
import ../main {
  applied, applied_to, in_sale, lettered, list_promotions, product_file, promotion, rounded_sale,
  with_shop,
}

fn list_winter(round_to: Str, discount: Str = "25%", heading: Str = "round_to") {
  list_promotions(promotion("Winter", discount, round_to: round_to), heading)
}

test "a sale's prices end in its round_to, and the regular ones come back" with scenarios {
  in_sale(rounded_sale, () => {
    expect run_command("apply") == CommandResult {}
    expect product_file() == lettered("74.99,100", "25.99,", "$16.99,$22.50")
    list_promotions("")
    expect applied() == (0, lettered("100,100", "34.99,", "$22.50,$22.50"))
  })
}

test "round_to can be added, changed and emptied during a sale" with scenarios {
  with_shop(lettered("100,100", "34.99,", "$22.50,$22.50"), () => {
    list_promotions(promotion("Winter", "25%"))
    expect applied() == (0, lettered("75.00,100", "26.24,", "$16.88,$22.50"))
    list_winter("0,95", heading: "Round To")
    expect run_command("status").stdout.lines().last_items(4) == [
      "SKU  PRICE  REGULAR  WHY     DUE",
      "A    75.00  100.00   Winter  74.95",
      "B    26.24  34.99    Winter  25.95",
      "C    16.88  22.50    Winter  16.95",
    ]
    expect applied() == (0, lettered("74.95,100", "25.95,", "$16.95,$22.50"))
    list_winter("0")
    expect applied() == (0, lettered("75.00,100", "26.00,", "$17.00,$22.50"))
    list_winter("0.5")
    expect applied() == (0, lettered("74.50,100", "26.50,", "$16.50,$22.50"))
    list_winter("")
    expect applied() == (0, lettered("75.00,100", "26.24,", "$16.88,$22.50"))
  })
}

test "an amount off is rounded too" with scenarios {
  with_shop(lettered("100,100", "34.99,", "$22.50,$22.50"), () => {
    list_winter(".99", "5.00 off")
    expect applied() == (0, lettered("94.99,100", "29.99,", "$17.99,$22.50"))
    list_winter(".99", "5.01 off")
    expect applied() == (0, lettered("94.99,100", "29.99,", "$16.99,$22.50"))
  })
}

test "a mistake in round_to leaves the sale rounded as it was" with scenarios {
  in_sale(rounded_sale, () => {
    for cell in ["99", "1", ".999", "yes"] {
      list_winter(cell)
      told = run_command("apply")
      expect told.exit_code == 3
        and product_file() == lettered("74.99,100", "25.99,", "$16.99,$22.50")
      expect told.stderr.starts_with("prices-back: promotions.csv: row 2: write round_to as")
    }
  })
}

test "a change of round_to leaves a pin, and a price that sits the sale out" with scenarios {
  in_sale(rounded_sale, () => {
    expect applied_to(lettered("70,100", "30,", "$16.99,$22.50"))
      == (0, lettered("70,100", "30,", "$16.99,$22.50"))
    list_winter(".95")
    expect applied() == (0, lettered("70,100", "30,", "$16.95,$22.50"))
    expect run_command("rejoin B").exit_code == 0
    expect product_file() == lettered("70,100", "22.95,", "$16.95,$22.50")
    expect run_command("unpin A").exit_code == 0
    expect product_file() == lettered("74.95,100", "22.95,", "$16.95,$22.50")
  })
}

test "a change of round_to leaves both kinds of hold" with scenarios {
  in_sale(rounded_sale, () => {
    held = lettered("74.99,74.99", "74.99,")
    expect applied_to(held) == (3, held)
    list_winter(".95")
    expect applied() == (3, held)
  })
}
