// A known product whose price or regular_price looks like a sale price, and her answers.
import server/scenarios { CommandResult, run_command, write_file }
import ../main {
  after_sale, applied, applied_to, apply_at, clothes, clothes_sale, in_sale, lettered,
  list_promotions, printed, product_file, promotion, quarter_off, retype, sale_of_a, sheet,
  stated_sale,
}

test "a window saved after the sale raises questions, which she answers" with scenarios {
  in_sale(clothes_sale, () => {
    window = product_file()
    expect apply_at("21T00:00").exit_code == 0
    write_file("products.csv", window)
    asked = run_command("apply")
    expect asked.exit_code == 3 and product_file() == window
    expect asked.stderr.lines()[0]
      == "prices-back: TEE: 80.00 looks like a sale price, so it's on hold; use `keep` if it's yours, or `restore` for 100.00"

    expect run_command("keep VEST").stdout == "VEST: its price is now the regular one\n"
    expect run_command("restore --all") == printed([
      "TEE: it goes by its earlier regular price again",
      "Changed:",
      "  TEE: 80.00 -> 100.00 (regular price)",
    ])
    expect product_file() == clothes(vest: "45.00")
  })
}

test "a price that she keeps stands through the running sale, and joins the next" with scenarios {
  in_sale(clothes_sale, () => {
    write_file("products.csv", clothes("45.00", "45.00"))
    expect run_command("apply").exit_code == 3
    expect run_command("keep TEE") == printed(["TEE: its price is now the regular one"])
    expect apply_at("11T00:00") == CommandResult {}
    expect product_file() == clothes("45.00", "45.00")
    expect apply_at("12T09:00").exit_code == 0
    expect product_file() == clothes("31.50", "45.00")
    expect apply_at("21T00:00").exit_code == 0
    expect product_file() == clothes("45.00")
  })
}

test "keep can't make a running sale's price the regular one" with scenarios {
  in_sale(clothes_sale, () => {
    expect run_command("keep TEE COAT") == CommandResult {
      exit_code: 3,
      stderr: "prices-back: TEE: it isn't on hold\nprices-back: COAT: products.csv has no usable row with this SKU\n",
    }

    expect run_command(each("keep", "keep TEE --all")).exit_code == 2
    expect apply_at("21T00:00").exit_code == 0
    expect product_file() == clothes()
  })
}

test "a kept price is a sale price again, once she has typed another" with scenarios {
  regular = sale_of_a.before
  after_sale(sale_of_a, () => {
    retype("100", "75")
    expect run_command("keep A").exit_code == 0
    expect applied_to(regular) == (0, regular)

    window = sheet(["A,t,M,75.00,,"])
    expect applied_to(window) == (3, window)
    expect run_command("restore A").exit_code == 0 and product_file() == regular
    write_file("products.csv", "{regular}D,t,M,75.00,,\n")
    expect run_command("apply").stderr.starts_with("prices-back: D: 75.00 looks like a sale price")
  })
}

test "a sale price in regular_price is held until that cell is corrected or emptied"
    with scenarios {
  in_sale(stated_sale, () => {
    retype("100", "80")
    list_promotions(promotion("Flash", "50%"))
    for command in ["apply", "restore --all", "status"] {
      told = run_command(command)
      expect told.exit_code == 3 and product_file() == lettered("80.00,80", "20.00,")
      expect told.stderr
        == "prices-back: A: its regular_price of 80.00 looks like a sale price, so it's on hold; correct that cell, or use `keep` if it's right\n"
    }

    (cell, price) = each(("100", "50.00"), ("", "50.00"), ("90", "45.00"))
    expect applied_to(lettered("80.00,{cell}", "20.00,"))
      == (0, lettered("{price},{cell}", "20.00,"))
  })
}

test "she copies sale prices into regular_price, and then corrects one and keeps one"
    with scenarios {
  in_sale(stated_sale, () => {
    copied = lettered("80.00,80.00", "32.00,32.00")
    expect applied_to(copied) == (3, copied)
    corrected = lettered("80.00,100", "32.00,32.00")
    write_file("products.csv", corrected)
    expect run_command("keep B") == printed(["B: its regular_price is accepted"])
    expect applied() == (0, corrected)
    list_promotions("")
    expect applied() == (0, lettered("100,100", "32.00,32.00"))
    list_promotions(promotion("Flash", "50%"))
    expect applied() == (0, lettered("50.00,100", "16.00,32.00"))
  })
}

test "keep takes the amount in regular_price, and not the one in the price cell" with scenarios {
  in_sale(stated_sale, () => {
    list_promotions(promotion("Winter", "50%"))
    expect applied() == (0, lettered("50.00,100", "20.00,"))
    retype("100", "$80")
    expect run_command("keep --all").exit_code == 0
    expect product_file() == lettered("$80,$80", "20.00,")
  })
}

test "a kept regular_price is a sale price again, once she has stated another" with scenarios {
  regular = sheet(["A,t,M,100,100,"])
  after_sale(quarter_off(regular, sheet(["A,t,M,75.00,100,"])), () => {
    doubted = sheet(["A,t,M,100,75,"])
    for _ in 0..2 {
      expect applied_to(doubted) == (3, doubted)
      expect run_command("keep A").exit_code == 0 and product_file() == sheet(["A,t,M,75,75,"])
      expect applied_to(sheet(["A,t,M,75,100,"])) == (0, regular)
    }
  })
}

test "a price that was only held as another product's sale price can be pinned or stated"
    with scenarios {
  in_sale(stated_sale, () => {
    expect applied_to(lettered("80.00,100", "80,")) == (3, lettered("80.00,100", "80,"))
    if each(true, false) { expect applied_to(lettered("80.00,100", "80,80")).0 == 3 }

    pinned = lettered("80.00,100", "80,40")
    for _ in 0..2 {
      expect applied_to(pinned) == (0, pinned)
      expect run_command("unpin B").exit_code == 0
    }

    (cell, price) = each(("80", "64.00"), ("100", "80.00"))
    expect applied_to(lettered("80.00,100", "32.00,{cell}"))
      == (0, lettered("80.00,100", "{price},{cell}"))

    // Either way, 80 is now a price that B has had.
    expect applied_to(lettered("80.00,100", "{price},40")).0 == 0
    expect applied_to(pinned) == (0, lettered("80.00,100", "32.00,40"))
  })
}
