// The status command, which changes no price of its own.
import unicode
import ./ledgers { Ledger }
import ./passes { current_schedule, open_and_recover }
import ./products { Catalog }
import ./promotions { Promotion, running_at }
import ./reports { Report, amount_shown, regular_amount }
import ./tags { State, Tag }

fn add_table(edit report: Report, rows: [List<Text>], if_empty: Str) {
  if rows.size == 1 { return report.news.push(if_empty) }
  for line in unicode.format_table(rows, []).lines() { report.news.push(line.trim_end()) }
}

fn add_promotions(edit report: Report, schedule: [Promotion], catalog: Catalog, now: Moment) {
  var rows: List<List<Text>> = [["PROMOTION", "STATE", "FROM", "UNTIL", "PRODUCTS"]]
  for promotion in schedule {
    state = if now < promotion.starts {
      "to come"
    } else if now < promotion.ends {
      "running"
    } else {
      "over"
    }

    covered = catalog.products.count((_, product) => promotion.covers(product.item))
    rows.push([
      promotion.name,
      state,
      report.time(promotion.starts),
      report.time(promotion.ends),
      "{covered}",
    ])
  }

  add_table(edit report, rows, "There are no promotions.")
}

// Returns none for a product that's simply at its regular price.
fn explanation(tag: Tag, wanted: State, running: [Promotion]) -> Text? {
  is_right_anyway = tag.state is :left_over(_, cents) and wanted.shown() == cents
  state = if is_right_anyway { wanted } else { tag.state }
  match state {
    :pinned(_, _) => if tag.is_held() { "pinned, on hold" } else { "pinned" }
    _ if tag.doubted is not none => "on hold"
    :on_sale(_, sale) => sale.run.name
    :held(_, _) => "on hold"
    :restored(_, _) => "left over from a sale"
    :left_over(_, _) => "left over"
    :regular(_) | :superseded(_, _) | :blank(_)
      if running.any(promotion => tag.is_sitting_out(promotion)) => "your price"
    :regular(_) | :superseded(_, _) | :blank(_) => none
  }
}

fn add_prices(edit report: Report, ledger: Ledger, catalog: Catalog, running: [Promotion]) {
  var rows: List<List<Text>> = [["SKU", "PRICE", "REGULAR", "WHY", "DUE"]]
  for sku, product in catalog.products {
    tag = ledger.tags.get(sku) else panic("an observed product has a tag")
    wanted = tag.wanted(product.item, running)
    is_due = wanted.shown() != product.shown()
    why = explanation(tag, wanted, running)
    if why is none and not is_due { continue }

    regular = regular_amount(tag.state)
    due = if is_due { amount_shown(wanted) } else { "" }
    rows.push([sku, amount_shown(tag.state), regular, why else "regular", due])
  }

  subject = if catalog.flawed.is_empty() { "Nothing" } else { "No usable row" }
  add_table(edit report, rows, "{subject} is on sale, and no change is due.")
}

pub fn status(path: Path, edit report: Report) {
  var shop = open_and_recover(path, edit report)
  now = Clock.now()
  schedule = current_schedule(shop, edit report)
  shop.ledger.follow_renamings(schedule)
  catalog = shop.catalog()
  _ = shop.ledger.observe(catalog, now)

  add_promotions(edit report, schedule, catalog, now)
  report.news.push("")
  add_prices(edit report, shop.ledger, catalog, running_at(schedule, now))
  report.add_flaws(shop.product_file, catalog)
  report.add_stuck_prices(catalog.unusable_skus(), shop.ledger, now)
  report.add_holds(catalog, shop.ledger)
  report.add_rescued_files(shop.rescued_files())
}
