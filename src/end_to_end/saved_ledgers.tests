// Ledgers that earlier builds wrote, or that are damaged.
import server/scenarios { CommandResult, run_command, write_file }
import ../main {
  applied, applied_to, lettered, list_promotions, product_file, promotion, retype, with_shop,
}

// This was written by a build that didn't remember the minimum's column.
const earlier_ledger = `{"product_file":"products.csv","ledger":{"tags":{"A":{"state":{"regular":{"cents":10000,"text":"100"}},"sale_prices":[],"sits_out":[]},"B":{"state":{"regular":{"cents":4000,"text":"40"}},"sale_prices":[],"sits_out":[]}},"in_effect":[]}}`

// This was written during Winter, by a build that had no regular_price, after she typed 30 for B.
const ledger_in_sale = `{"product_file":"products.csv","ledger":{"tags":{"A":{"state":{"on_sale":[{"cents":10000,"text":"100"},{"cents":8000,"run":{"name":"Winter","ends":"2999-01-02T00:00:00.000Z"}}]},"sale_prices":[8000],"sits_out":[]},"B":{"state":{"regular":{"cents":3000,"text":"30"}},"sale_prices":[3200],"sits_out":[{"name":"Winter","ends":"2027-01-08T02:42:04.585474Z"}]}},"in_effect":[{"name":"Winter","categories":[],"sizes":[],"discount":{"percent":2000},"starts":"2020-01-01T00:00:00.000Z","ends":"2999-01-02T00:00:00.000Z"}],"had_minimums":false}}`

test "an earlier build's shop is protected once a pass has seen its minimums" with scenarios {
  with_shop(lettered("100,90", "40,", last_heading: "min_price"), () => {
    write_file(".prices-back/ledger.json", earlier_ledger)
    expect run_command("apply") == CommandResult {}
    retype("min_price", "min_prise")
    list_promotions(promotion("Winter", "50%"))
    expect applied() == (3, lettered("100,90", "40,", last_heading: "min_prise"))
  })
}

test "an earlier build's shop can add regular_price during its sale" with scenarios {
  with_shop(lettered("100", "40"), () => {
    write_file(".prices-back/ledger.json", ledger_in_sale)
    list_promotions(promotion("Winter", "20%"))
    expect applied_to(lettered("80.00,80", "30,30")).0 == 3
    expect applied_to(lettered("100,110", "30,35")) == (0, lettered("88.00,110", "35,35"))
  })
}

test "a cut in regular_price is seen by the first pass after an earlier build's" with scenarios {
  with_shop(lettered("100,100", "40,"), () => {
    write_file(".prices-back/ledger.json", ledger_in_sale)
    cut = "sku,category,size,price,regular_price\nA,tops,M,80.00,10"
    expect applied_to(cut) == (3, cut)
  })
}

test "a damaged ledger is reported by the names that are in the file" with scenarios {
  with_shop(lettered("100", "40"), () => {
    write_file(".prices-back/ledger.json", ledger_in_sale.replace("[8000]", "[]"))
    expect run_command("apply") == CommandResult {
      exit_code: 1,
      stderr: "prices-back: .prices-back/ledger.json is damaged (\"ledger.tags.*\": breaks a rule on \"state\" and \"sale_prices\"), so no price was changed\n",
    }
  })
}
