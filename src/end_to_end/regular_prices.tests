// Rows that have a regular_price, and the blank and left-over prices beside one.
import server/scenarios { CommandResult, run_command, write_file }
import ../main {
  applied, applied_to, apply_at, in_sale, lettered, list_promotions, printed, product_file,
  promotion, retype, stated_sale, with_shop,
}

test "a shop can add regular_price during a sale, and sits out what it did" with scenarios {
  with_shop(lettered("100", "40"), () => {
    list_promotions(promotion("Winter", "20%"))
    expect applied() == (0, lettered("80.00", "32.00"))
    expect applied_to(lettered("80.00", "30")) == (0, lettered("80.00", "30"))
    added = lettered("80.00,100", "30,30")
    expect applied_to(added) == (0, added)
    expect applied_to(lettered("80.00,110", "30,35")) == (0, lettered("88.00,110", "35,35"))
    expect run_command("rejoin B").exit_code == 0
    expect product_file() == lettered("88.00,110", "28.00,35")
  })
}

test "a price is still late if its regular_price has changed meanwhile" with scenarios {
  in_sale(stated_sale, () => {
    list_promotions(promotion("Winter", "20%", ends: "2030-01-20"))
    expect run_command("apply") == CommandResult {}
    retype("100", "$110")
    expect apply_at("25T00:00").stdout.lines()[..2] == [
      "Changed late, after their sale had ended:",
      "  A: 80.00 -> 110.00 (Winter ended 2030-01-21 00:00; regular price)",
    ]
    expect product_file() == lettered("$110,$110", "40,")
  })
}

test "a new regular_price is written as she spelled it, and styles a blank price" with scenarios {
  with_shop(lettered("100,100", "40,"), () => {
    for _ in 0..2 {
      expect applied_to(lettered("100,$120", "40,")) == (0, lettered("$120,$120", "40,"))
    }

    list_promotions(promotion("Winter", "20%"))
    expect applied() == (0, lettered("$96.00,$120", "32.00,"))
    retype("$96.00", "75")
    expect applied() == (0, lettered("75,$120", "32.00,"))
    retype("75", "")
    expect run_command("status").stdout.contains("A    blank  120.00   regular  96.00\n")
    expect run_command("apply")
      == printed(["Changed:", "  A: blank -> 96.00 (Winter until 2999-01-02 00:00)"])
    expect product_file() == lettered("$96.00,$120", "32.00,")
  })
}

test "a price that's blank at init is filled in by the first pass" with scenarios {
  with_shop(lettered(",100", "40,"), () => {
    expect product_file() == lettered(",100", "40,")
    expect applied() == (0, lettered("100,100", "40,"))
  })
}

test "an old window's prices are replaced, in the rows that have a regular_price" with scenarios {
  in_sale(stated_sale, () => {
    write_file("products.csv", lettered("100,100", "40,"))
    expect run_command("status").stdout.contains("A    100.00  100.00   left over   80.00\n")
    expect run_command("apply") == printed([
      "Your new regular prices (left out of Winter, until you `rejoin`):",
      "  B: 40.00",
      "Replaced, since they were left over:",
      "  A: 100.00 -> 80.00 (Winter until 2999-01-02 00:00)",
    ])
    expect product_file() == lettered("80.00,100", "40,")
    list_promotions("")
    expect applied() == (0, lettered("100,100", "40,"))
    expect applied_to(lettered("80.00,100", "32.00,")) == (3, lettered("100,100", "32.00,"))
  })
}

test "a price that hasn't changed isn't called left over" with scenarios {
  with_shop(lettered("100,100", "40,40"), () => {
    list_promotions(promotion("Winter", "20%"))
    write_file("products.csv", lettered("100,100", "40,60"))
    expect run_command("apply") == printed([
      "Changed:",
      "  A: 100.00 -> 80.00 (Winter until 2999-01-02 00:00)",
      "  B: 40.00 -> 48.00 (Winter until 2999-01-02 00:00)",
    ])
  })
}

test "an earlier regular price is left over, even one from before the column" with scenarios {
  with_shop(lettered("100", "40"), () => {
    expect applied_to(lettered("90", "40")) == (0, lettered("90", "40"))
    for price in ["90", "100", "90"] {
      expect applied_to(lettered("{price},$120", "40,")) == (0, lettered("$120,$120", "40,"))
    }

    expect applied_to(lettered("130.0,$130", "40,")) == (0, lettered("130.0,$130", "40,"))
  })
}
