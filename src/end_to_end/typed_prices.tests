// A price that she types in a row with no regular_price, and the sales that it sits out.
import server/scenarios { CommandResult, run_command, write_file }
import ../main {
  applied, apply_at, clothes, clothes_sale, go_to, in_sale, list_promotions, printed, product_file,
  quarter_off, retype, schedule, sheet,
}

test "a price that she changed is discounted once she rejoins, and comes back" with scenarios {
  in_sale(clothes_sale, () => {
    write_file("products.csv", clothes("120", "45.00"))
    expect run_command("rejoin TEE").exit_code == 0
    expect product_file() == clothes("96.00", "45.00")
    expect apply_at("21T00:00").exit_code == 0
    expect product_file() == clothes("120")
  })
}

test "her price also stands through a sale that began without changing a price" with scenarios {
  in_sale(clothes_sale, () => {
    write_file("promotions.csv", schedule.replace("30%", "10%"))
    expect apply_at("12T09:00") == CommandResult {}
    write_file("products.csv", clothes("75", "45.00"))
    expect apply_at("12T10:00").exit_code == 0
    expect product_file() == clothes("75", "45.00")
  })
}

test "a sale that began since the last pass starts from her price, and isn't said to skip it"
    with scenarios {
  in_sale(clothes_sale, () => {
    go_to("12T10:00")
    write_file("products.csv", clothes("90", "45.00"))
    expect run_command("apply") == printed([
      "Your new regular prices (left out of Winter, until you `rejoin`):",
      "  TEE: 90.00",
      "Changed:",
      "  TEE: 90.00 -> 63.00 (Flash until 2030-01-12 18:00)",
    ])
    expect apply_at("12T18:00").exit_code == 0
    expect product_file() == clothes("90", "45.00")
  })
}

test "her price joins a later sale that has a running one's name" with scenarios {
  in_sale(clothes_sale, () => {
    write_file("promotions.csv", schedule.replace("Flash", "Winter"))
    (typed, command, discounted) = each(("90", "apply", "63.00"), ("45.00", "keep TEE", "31.50"))
    write_file("products.csv", clothes(typed, "45.00"))
    expect run_command(command).exit_code == 0
    expect apply_at("12T09:00").exit_code == 0
    expect product_file() == clothes(discounted, "45.00")
    expect apply_at("12T18:00").exit_code == 0
    expect product_file() == clothes(typed, "45.00")
  })
}

test "a window from before the sale takes products out of it, and she's told how to rejoin"
    with scenarios {
  in_sale(clothes_sale, () => {
    write_file("products.csv", clothes())
    expect run_command("apply").stdout.contains("until you `rejoin`")
    expect product_file() == clothes()
    expect run_command("rejoin --all").exit_code == 0
    expect product_file() == clothes("80.00", "45.00")
  })
}

test "changing only a currency symbol isn't an edit" with scenarios {
  regular = sheet(["A,t,M,$100,,"])
  in_sale(quarter_off(regular, sheet(["A,t,M,$75.00,,"])), () => {
    retype("$", "€")
    expect run_command("apply") == CommandResult {}
    expect product_file() == sheet(["A,t,M,€75.00,,"])
    list_promotions("")
    expect applied() == (0, regular)
  })
}
