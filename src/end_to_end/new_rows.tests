// Rows that she adds, which may be copies of ones that were on sale.
import server/scenarios { CommandResult, run_command, write_file }
import ../main {
  applied, applied_to, apply_at, clothes, clothes_sale, in_sale, lettered, list_promotions, printed,
  product_file, promotion, retype, rounded_sale, sale_of_a, sheet, stated_sale,
}

fn new_rows(c: Str, d: Str, e: Str, f: Str) -> Text {
  "C,tops,M,{c},80\nD,tops,M,{d},50\nE,tops,M,{e},32\nF,tops,M,{f},50\n"
}

fn row_d(price: Str, regular: Str = "200") -> Text { "D,tops,M,{price},{regular}\n" }

// The scene is given the other rows.
fn with_copied_row(scene: fn(Str)) {
  in_sale(rounded_sale, () => {
    others = product_file()
    expect applied_to(others + row_d("74.99")) == (0, others + row_d("149.99"))
    scene(others)
  })
}

fn beside_a(d: Str, a: Str = "75.00") -> Text { sheet(["A,t,M,{a},,", "D,t,M,{d},"]) }

// D is a new row that's held at A's sale price, and `restore` offers A's 100 for it.
fn with_suggestion(scene: fn()) {
  in_sale(sale_of_a, () => {
    write_file("products.csv", beside_a("75,"))
    expect run_command("apply").stderr.ends_with("or `restore` for 100.00\n")
    scene()
  })
}

test "a row that's copied in one sale and pasted in the next isn't discounted twice"
    with scenarios {
  in_sale(clothes_sale, () => {
    copied = "TEE-2,tops,M,80.00,\n"
    expect apply_at("12T09:00").exit_code == 0
    write_file("products.csv", product_file() + copied)
    asked = run_command("apply")
    expect product_file() == clothes("70.00", "45.00") + copied
    expect asked.stderr
      == "prices-back: TEE-2: 80.00 looks like a sale price, so it's on hold; use `keep` if it's yours, or type the regular price\n"

    // It may be a new product after all, so another's regular price mustn't replace its own.
    expect run_command("restore --all") == asked
  })
}

test "a copied row that only gets its SKU after the sale is held" with scenarios {
  in_sale(clothes_sale, () => {
    write_file("products.csv", product_file() + ",tops,L,80.00,\n")
    expect apply_at("21T00:00").exit_code == 3
    write_file("products.csv", clothes() + "TEE-L,tops,L,80.00,\n")
    expect run_command("apply").stderr.starts_with("prices-back: TEE-L: 80.00 looks like a sale")
  })
}

test "a regular_price ends a hold, unless it's the price that's held" with scenarios {
  in_sale(stated_sale, () => {
    others = product_file()
    expect applied_to("{others}C,tops,L,80.00,\n").0 == 3
    write_file("products.csv", "{others}C,tops,L,80.00,80\n")
    expect run_command("restore C").stderr.starts_with("prices-back: C: `restore` doesn't apply")
    expect applied() == (3, "{others}C,tops,L,80.00,80\n")
    expect applied_to("{others}C,tops,L,80.00,\n") == (3, "{others}C,tops,L,80.00,\n")
    expect applied_to("{others}C,tops,L,80.00,50\n") == (0, "{others}C,tops,L,40.00,50\n")
  })
}

test "a held row whose regular price was never known stays as she leaves it" with scenarios {
  in_sale(stated_sale, () => {
    // Once A has moved on from 80.00, its regular price isn't suggested for a copy.
    list_promotions(promotion("Winter", "50%"))
    (_, others) = applied()
    for cells in ["80.00,", "80.00,80", ",80", "80,80", "75,80"] {
      expect applied_to("{others}C,tops,L,{cells}\n") == (3, "{others}C,tops,L,{cells}\n")
    }

    expect applied_to("{others}C,tops,L,75,\n") == (0, "{others}C,tops,L,75,\n")
    expect run_command("status").stdout.ends_with("C    75.00  unknown  pinned\n")
    expect run_command("unpin C").exit_code == 3
    retype("75,", "75,50")
    expect run_command("unpin C").exit_code == 0
    expect product_file() == "{others}C,tops,L,25.00,50\n"
  })
}

test "unpin doesn't give a new row the regular price that was suggested for it" with scenarios {
  with_suggestion(() => {
    write_file("products.csv", beside_a("60,75"))
    expect run_command("apply").stdout.ends_with("  D: pinned at 60.00, regularly unknown\n")
    refused = run_command("unpin D")
    expect refused.exit_code == 3 and refused.stderr.contains("its regular price isn't known")

    list_promotions("")
    expect applied_to(beside_a("60,")) == (0, beside_a("60,", "100"))
    expect run_command("status").stdout.ends_with("D    60.00  unknown  pinned\n")
    expect applied_to(beside_a("60,80", "100")) == (0, beside_a("60,80", "100"))
    expect run_command("unpin D").exit_code == 0 and product_file() == beside_a("80,80", "100")
  })
}

test "retyping a held price and then emptying regular_price doesn't take up a suggestion"
    with scenarios {
  with_suggestion(() => {
    for cells in ["60,75", "75,75", "75,"] {
      expect applied_to(beside_a(cells)) == (3, beside_a(cells))
    }

    list_promotions("")
    expect applied() == (3, beside_a("75,", "100"))
    expect run_command("restore D").exit_code == 0 and product_file() == beside_a("100,", "100")
  })
}

test "a suggested price that she types beside a regular_price is pinned" with scenarios {
  with_suggestion(() => {
    expect applied_to(beside_a("75,80")) == (0, beside_a("60.00,80"))
    expect applied_to(beside_a("100,80")) == (0, beside_a("100,80"))
  })
}

test "a suggested price that she types is held if another product is on sale at it" with scenarios {
  with_suggestion(() => {
    on_sale = "B,t,M,100.00,133.33,\n"
    expect applied_to(beside_a("75,") + "B,t,M,,133.33,\n") == (3, beside_a("75,") + on_sale)
    write_file("products.csv", beside_a("100,") + on_sale)
    expect run_command("restore --all").stderr.ends_with("or type the regular price\n")
  })
}

test "a new row with a regular_price is never held, whatever fails as it's added" with scenarios {
  in_sale(stated_sale, () => {
    write_file("products.csv", product_file() + new_rows("80", "80.00", "", "45"))
    if each(false, true) { _ = simulate(() => run_command("apply")) }
    expect applied()
      == (0, lettered("80.00,100", "32.00,") + new_rows("64.00", "40.00", "25.60", "45"))
    list_promotions("")
    expect applied() == (0, lettered("100,100", "40,") + new_rows("80", "50", "32", "45"))
  })
}

test "a price that was left over on a new row stays left over" with scenarios {
  with_copied_row(others => {
    write_file("products.csv", others + row_d("74.99"))
    expect run_command("apply") == printed([
      "Replaced, since they were left over:",
      "  D: 74.99 -> 149.99 (Winter until 2999-01-02 00:00)",
    ])
    expect product_file() == others + row_d("149.99")
    list_promotions("")
    expect applied() == (0, lettered("100,100", "34.99,", "$22.50,$22.50") + row_d("200"))
    expect applied_to(lettered("100,100", "34.99,", "$22.50,$22.50") + row_d("74.99"))
      == (0, lettered("100,100", "34.99,", "$22.50,$22.50") + row_d("200"))
    expect applied_to(lettered("100,100", "34.99,", "$22.50,$22.50") + row_d("25.99"))
      == (0, lettered("100,100", "34.99,", "$22.50,$22.50") + row_d("25.99"))
    expect applied_to(lettered("100,100", "34.99,", "$22.50,$22.50") + row_d("74.99", "210"))
      == (0, lettered("100,100", "34.99,", "$22.50,$22.50") + row_d("210", "210"))
  })
}

test "a new row's price stays left over, whatever fails as the row is added" with scenarios {
  in_sale(rounded_sale, () => {
    others = product_file()
    write_file("products.csv", others + row_d("74.99"))
    _ = simulate(() => run_command("apply"))
    expect applied_to(others + row_d("74.99")) == (0, others + row_d("149.99"))
  })
}

test "a new row's left-over price causes no hold in either cell" with scenarios {
  with_copied_row(_ => {
    list_promotions("")
    expect applied() == (0, lettered("100,100", "34.99,", "$22.50,$22.50") + row_d("200"))
    typed = lettered("100,100", "34.99,", "$22.50,$22.50") + row_d("74.99", each("", "74.99"))
    expect applied_to(typed) == (0, typed)
  })
}

test "a new row's left-over price is held without regular_price, and left over with it"
    with scenarios {
  with_copied_row(others => {
    expect applied_to(others + row_d("74.99", "")) == (3, others + row_d("74.99", ""))
    expect applied_to(others + row_d("74.99")) == (0, others + row_d("149.99"))
  })
}

test "spaces around a SKU don't make a new row, but another case does" with scenarios {
  in_sale(sale_of_a, () => {
    retype("A", " A ")
    expect run_command("apply") == CommandResult {}
    retype(" A ", "a")
    expect run_command("apply") == CommandResult {
      exit_code: 3,
      stderr: "prices-back: a: 75.00 looks like a sale price, so it's on hold; use `keep` if it's yours, or `restore` for 100.00\n",
    }

    expect product_file() == sheet(["a,t,M,75.00,,"])
  })
}
