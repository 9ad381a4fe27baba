// Promotions that she renames while they're running.
import server/scenarios { CommandResult, run_command, write_file }
import ../main {
  Sale, applied, applied_to, apply_at, clothes, clothes_sale, in_sale, lettered, list_promotions,
  listing, printed, product_file, promotion, retype, sale_of_a, schedule, sheet, with_shop,
}

const misnamed_sale = Sale {
  promotions: listing(promotion("Wnter", "20%")),
  before: lettered("100", "40"),
  during: lettered("80.00", "32.00"),
}

fn sitting_out_misnamed_sale(scene: fn()) {
  in_sale(misnamed_sale, () => {
    retype("80.00", "75")
    expect applied() == (0, lettered("75", "32.00"))
    scene()
  })
}

test "her price sits out a sale however often it's renamed, until she rejoins" with scenarios {
  sitting_out_misnamed_sale(() => {
    for name in ["Winter", "January"] {
      list_promotions(promotion(name, "20%"))
      expect applied() == (0, lettered("75", "32.00"))
    }

    expect run_command("rejoin A").exit_code == 0
    expect product_file() == lettered("60.00", "32.00")
  })
}

test "a price that she types as she renames and changes a sale sits it out" with scenarios {
  in_sale(misnamed_sale, () => {
    retype("80.00", "75")
    list_promotions(promotion("Winter", "30%"))
    expect run_command("apply") == printed([
      "Your new regular prices (left out of Winter, until you `rejoin`):",
      "  A: 75.00",
      "Changed:",
      "  B: 32.00 -> 28.00 (Winter until 2999-01-02 00:00)",
    ])
    expect applied() == (0, lettered("75", "28.00"))
  })
}

test "a sale that's added, or has another name and start, discounts her price" with scenarios {
  sitting_out_misnamed_sale(() => {
    list_promotions(
      each(
        promotion("Wnter", "20%") + promotion("Flash", "50%"),
        promotion("Spring", "50%", starts: "2021-01-01"),
      )
    )
    expect applied() == (0, lettered("37.50", "20.00"))
  })
}

test "a price that she keeps as she renames a sale sits it out" with scenarios {
  in_sale(misnamed_sale, () => {
    retype("80.00", "32")
    list_promotions(promotion("Winter", "20%"))
    expect run_command("keep A") == printed(["A: its price is now the regular one"])
    expect applied() == (0, lettered("32", "32.00"))
  })
}

test "she can rejoin a sale in the pass that finds its new name" with scenarios {
  sitting_out_misnamed_sale(() => {
    list_promotions(promotion("Winter", "20%"))
    expect run_command("rejoin A").exit_code == 0
    expect applied() == (0, lettered("60.00", "32.00"))
  })
}

test "her price sits out each row that could be the renamed sale" with scenarios {
  in_sale(misnamed_sale, () => {
    retype("80.00", "75")
    if each(true, false) { expect applied() == (0, lettered("75", "32.00")) }
    other = each(promotion("Flash", "50%"), promotion("Wnter", "50%", starts: "2021-01-01"))
    list_promotions(promotion("Winter", "20%") + other)
    expect applied() == (0, lettered("75", "20.00"))
  })
}

test "her price still sits out a renamed sale once its dates change" with scenarios {
  sitting_out_misnamed_sale(() => {
    list_promotions(promotion("Winter", "20%", ends: each("2999-01-01", "2020-01-02")))
    expect run_command("apply").exit_code == 0
    list_promotions(promotion("Winter", "20%", starts: each("2020-01-01", "2021-01-01")))
    expect applied() == (0, lettered("75", "32.00"))
  })
}

test "a renaming keeps no product out of a sale that it had joined" with scenarios {
  sitting_out_misnamed_sale(() => {
    list_promotions(promotion("Wnter", "20%") + promotion("Flsh", "10%"))
    expect applied() == (0, lettered("67.50", "32.00"))
    list_promotions(promotion("Wnter", "20%") + promotion("Flash", "10%"))
    expect applied() == (0, lettered("67.50", "32.00"))
    list_promotions(promotion("Winter", "20%") + promotion("Flash", "10%"))
    expect applied() == (0, lettered("67.50", "32.00"))
    list_promotions(promotion("Flash", "10%"))
    expect applied() == (0, lettered("67.50", "36.00"))
  })
}

test "a renaming is followed whatever fails in the pass that finds it" with scenarios {
  in_sale(misnamed_sale, () => {
    retype("80.00", "75")
    list_promotions(promotion("Winter", "30%"))
    _ = simulate(() => run_command("apply"))
    expect applied() == (0, lettered("75", "28.00"))
  })
}

test "status uses a sale's new name, before a pass and after" with scenarios {
  sitting_out_misnamed_sale(() => {
    list_promotions(promotion("Winter", "20%"))
    if each(true, false) { expect run_command("apply") == CommandResult {} }
    expect run_command("status").stdout.lines().last_items(3) == [
      "SKU  PRICE  REGULAR  WHY         DUE",
      "A    75.00  75.00    your price",
      "B    32.00  40.00    Winter",
    ]
  })
}

test "a sale that's renamed as it ends is reported by its new name" with scenarios {
  in_sale(clothes_sale, () => {
    write_file("promotions.csv", schedule.replace("Winter", "January"))
    write_file("products.csv", each(product_file(), clothes("call", "45.00"), ""))
    told = apply_at("25T00:00")
    expect (told.stdout + told.stderr).count("January ended 2030-01-21") == 2
  })
}

test "status names the right one of two sales, when either or both are renamed" with scenarios {
  with_shop(lettered("100", "40"), () => {
    (small, large, starts) = each(("Wnter", "Flsh", "2020-01-01"), ("Sale", "Sale", "2021-01-01"))
    list_promotions(promotion(small, "20%") + promotion(large, "50%", starts, "2998-01-01"))
    expect applied() == (0, lettered("50.00", "20.00"))

    name = each(large, "Flash")
    list_promotions(
      promotion(each(small, "Winter"), "20%") + promotion(name, "50%", starts, "2998-01-01")
    )
    expect run_command("status").stdout.ends_with("B    20.00  40.00    {name}\n")
  })
}

test "status tells two renamed sales apart by their round_to" with scenarios {
  with_shop(lettered("100,100", "34.99,", "$22.50,$22.50"), () => {
    list_promotions(
      promotion("Wnter", "25%", round_to: ".99") + promotion("Flsh", "25%", round_to: ".50"),
      "round_to",
    )
    expect applied() == (0, lettered("74.50,100", "25.99,", "$16.50,$22.50"))
    list_promotions(
      promotion("Winter", "25%", round_to: ".99") + promotion("Flash", "25%", round_to: ".50"),
      "round_to",
    )
    expect run_command("status").stdout.lines().last_items(3)
      == ["A    74.50  100.00   Flash", "B    25.99  34.99    Winter", "C    16.50  22.50    Flash"]
  })
}

test "a renamed sale's start may be respelled, but not moved by a minute" with scenarios {
  in_sale(sale_of_a, () => {
    typed = sheet(["A,t,M,60,,"])
    expect applied_to(typed) == (0, typed)
    list_promotions(promotion("January", "25%", starts: "2020-01-01 00:00"))
    expect run_command("apply") == CommandResult {} and product_file() == typed
    list_promotions(promotion("Spring", "25%", starts: "2020-01-01 00:01"))
    expect applied() == (0, sheet(["A,t,M,45.00,,"]))
  })
}
