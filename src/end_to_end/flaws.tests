// A product file that's broken, has flawed rows or is cut short.
import server/scenarios { CommandResult, read_file_bytes, run_command, write_file }
import ../main {
  all_headings, applied_to, apply_at, clothes, clothes_sale, in_sale, lettered, list_promotions,
  printed, product_file, quarter_off, retype, sheet, stated_sale,
}

fn told_of_cut(row: Int) -> CommandResult {
  CommandResult {
    exit_code: 3,
    stderr: "prices-back: products.csv: row {row} (B) looks cut short, so it's left alone; save the file again, or add a line end if the row is right\n",
  }
}

test "a broken product file is left alone, and the overdue prices are listed" with scenarios {
  in_sale(clothes_sale, () => {
    write_file("products.csv", "")
    expect apply_at("25T00:00") == CommandResult {
      exit_code: 1,
      stderr: """
        prices-back: TEE: last seen at 80.00, regularly 100.00, though Winter ended 2030-01-21 00:00
        prices-back: VEST: last seen at 45.00, regularly 50.00, though Winter ended 2030-01-21 00:00
        prices-back: products.csv: it's empty

        """,
    }

    expect product_file() == ""
  })
}

test "a flawed row is reported at its sale's end, and comes back once it's mended" with scenarios {
  in_sale(clothes_sale, () => {
    twin = "TEE,tops,L,80.00,\n"
    write_file("products.csv", product_file() + twin)
    expect apply_at("21T00:00").stderr.lines() == [
      "prices-back: products.csv: row 2 (TEE) shares its SKU with another row, so it's left alone",
      "prices-back: products.csv: row 5 (TEE) shares its SKU with another row, so it's left alone",
      "prices-back: TEE: last seen at 80.00, regularly 100.00, though Winter ended 2030-01-21 00:00",
    ]
    expect product_file() == clothes("80.00") + twin

    renamed = twin.replace("TEE", "TEE-L")
    write_file("products.csv", clothes("80.00") + renamed)
    expect run_command("apply").stderr.starts_with("prices-back: TEE-L: 80.00 looks like a sale")
    expect product_file() == clothes() + renamed
  })
}

test "whatever is wrong with a row or the file, an overdue price is listed" with scenarios {
  in_sale(clothes_sale, () => {
    (sound, damaged) = each(
      ("80.00,", "80.00,,stray"),
      ("80.00,", "80.00,cost"),
      ("80.00", "80.00 USD"),
      ("HAT", "TEE"),
      ("HAT", "\"HAT"),
      ("sku", "code"),
    )
    write_file("products.csv", product_file().replace(sound, damaged))
    told = apply_at("25T00:00")
    expect (told.stdout + told.stderr).lines().any(line => {
      line.contains("TEE: ") and line.contains("100.00") and line.contains("Winter ended")
    })
  })
}

test "status doesn't say that nothing is on sale, when a flawed row still is" with scenarios {
  in_sale(clothes_sale, () => {
    write_file("products.csv", product_file() + "TEE,tops,L,80.00,\n")
    expect apply_at("25T00:00").exit_code == 3
    status = run_command("status")
    expect status.stderr.contains("TEE: last seen at 80.00, regularly 100.00")
    expect not status.stdout.contains("Nothing is on sale")
  })
}

test "an unreadable regular_price leaves its row alone, and the last one is kept" with scenarios {
  in_sale(stated_sale, () => {
    retype("100", "ask")
    list_promotions("")
    told = run_command("apply")
    expect told.exit_code == 3 and product_file() == lettered("80.00,ask", "40,")
    expect told.stderr
      == "prices-back: products.csv: row 2 (A) has an unreadable regular_price, so it's left alone\n"
    expect applied_to(lettered("80.00", "40")) == (0, lettered("100", "40"))
  })
}

test "a row that's cut short is left alone, and keeps its regular price" with scenarios {
  regular = sheet(["A,t,M,100,,", "B,t,M,120.00,,"])
  in_sale(quarter_off(regular, sheet(["A,t,M,75.00,,", "B,t,M,90.00,,"])), () => {
    cut = "{all_headings}\nA,t,M,75.00,,\nB,t,M,9"
    write_file("products.csv", cut)
    expect run_command("apply") == told_of_cut(3) and product_file() == cut
    expect run_command("status").stderr == told_of_cut(3).stderr

    list_promotions("")
    expect run_command("apply").stderr == told_of_cut(3).stderr
    expect product_file() == cut.replace("75.00", "100")
    expect applied_to(sheet(["A,t,M,100,,", "B,t,M,90.00,,"])) == (0, regular)
  })
}

test "a regular_price that's cut short isn't discounted" with scenarios {
  (headings, regular, on_sale, cut) = each(
    (all_headings, "120.00,120.00,100.00\n", "100.00,120.00,100.00\n", "100.00,12"),
    ("sku,category,size,price,regular_price", "120.00,120.00\n", "90.00,120.00\n", "90.00,12"),
  )
  start = "{headings}\nB,t,M,"
  in_sale(quarter_off(start + regular, start + on_sale), () => {
    write_file("products.csv", start + cut)
    expect run_command("apply") == told_of_cut(2) and product_file() == start + cut
  })
}

test "a file needs no last line end, until its last price is lowered" with scenarios {
  start = "sku,category,size,price\nB,t,M,"
  in_sale(quarter_off("{start}120.00", "{start}90.00"), () => {
    expect applied_to("{start}90") == (0, "{start}90")
    write_file("products.csv", "{start}9")
    for _ in 0..2 { expect run_command("apply") == told_of_cut(2) }

    write_file("products.csv", "{start}9\n")
    expect run_command("apply")
      == printed(["Your new regular prices (left out of Winter, until you `rejoin`):", "  B: 9.00"])
  })
}

test "wherever her save is cut, no wrong price is written and every price comes back"
    with scenarios {
  (regular, whole) = each(
    (sheet(["A,t,M,100", "AB,t,M,$120.50"]), sheet(["A,t,M,75.00", "AB,t,M,$90.38"])),
    (sheet(["A,t,M,100,", "B,t,M,120.50,120.50"]), sheet(["A,t,M,75.00,", "B,t,M,90.38,120.50"])),
    (
      "regular_price,size,category,sku,price\r\n,M,t,A,100\r\n120.50,M,t,B,120.50\r\n",
      "regular_price,size,category,sku,price\r\n,M,t,A,75.00\r\n120.50,M,t,B,90.38\r\n",
    ),
    (
      "sku;price;regular_price;min_price;category;size\nA;100 €;;80;t;M\nB;120,50;120,50;100;t;M\n",
      "sku;price;regular_price;min_price;category;size\nA;80,00 €;;80;t;M\nB;100,00;120,50;100;t;M\n",
    ),
  )
  in_sale(quarter_off(regular, whole), () => {
    write_file("products.csv", whole.bytes[..each(0..whole.size)])
    _ = run_command("apply")
    expect read_file_bytes("products.csv") is some(left) and whole.bytes.starts_with(left)

    list_promotions("")
    expect applied_to(whole) == (0, regular)
  })
}

test "a SKU that's cut down to another's has both rows left alone" with scenarios {
  regular = sheet(["A,t,M,100,,", "AB,t,M,40,,"])
  whole = sheet(["A,t,M,75.00,,", "AB,t,M,30.00,,"])
  in_sale(quarter_off(regular, whole), () => {
    cut = "{all_headings}\nA,t,M,75.00,,\nA"
    write_file("products.csv", cut)
    list_promotions("")
    expect run_command("apply") == CommandResult {
      exit_code: 3,
      stderr: """
        prices-back: products.csv: row 2 (A) shares its SKU with another row, so it's left alone
        prices-back: products.csv: row 3 (A) looks cut short, so it's left alone; save the file again, or add a line end if the row is right

        """,
    }

    expect product_file() == cut
    expect applied_to(whole) == (0, regular)
  })
}
