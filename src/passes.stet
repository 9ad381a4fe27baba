// One pass over a shop: settle any interrupted save, take in her edits, and write what's due.
import io
import tasks
import ./endings { find_endings }
import ./ledgers { Ledger }
import ./products { Catalog }
import ./promotions { Promotion, next_change, running_at }
import ./renamings { Renaming, find_renamings }
import ./reports { Report }
import ./rules
import ./shops { Shop, ShopError, explaining }
import ./tags { Answer }

// Together, these are how long a pass waits for her editor to finish saving.
const max_attempts = 20
const retry_delay = 250ms

// Opens a shop, and finishes whatever an earlier run left unsaid or unsettled.
pub fn open_and_recover(path: Path, edit report: Report) -> Shop {
  var shop = Shop.open(path)
  now = Clock.now()
  report.add_untold(shop.untold, now)
  report.add_settlement(shop.settle(now), now)
  shop
}

// A mistake in the schedule mustn't keep a sale from ending, so the promotions that are in effect
// stand in for it.
pub fn current_schedule(shop: Shop, edit report: Report) -> List<Promotion> {
  explaining(() => shop.promotions(report.local)) catch e {
    report.problems.push(
      "{e.message}; until that's mended, running sales end on time and no others start"
    )
    shop.ledger.in_effect
  }
}

// Her answer about these SKUs, or with none, about every product that it applies to.
pub data Reply { answer: Answer, skus: List<Text>? }

table outcome(answer: Answer, applies: Bool, was_doubted: Bool) -> Str {
  :keep    | true  | true  => "its regular_price is accepted"
  :keep    | true  | false => "its price is now the regular one"
  :keep    | false | _     => "it isn't on hold"
  :restore | true  | _     => "it goes by its earlier regular price again"
  :restore | false | true  => "`restore` doesn't apply to a regular_price"
  :restore | false | false => "it isn't on hold, or its regular price isn't known"
  :rejoin  | true  | _     => "the running sales may discount it again"
  :rejoin  | false | _     => "it isn't sitting out a sale"
  :unpin   | true  | _     => "its price is no longer pinned"
  :unpin   | false | _     => "it isn't pinned, or its regular price isn't known"
}

fn take_reply(edit shop: Shop, catalog: Catalog, reply: Reply, now: Moment, edit report: Report) {
  // Only the answer that she gave is taken, and only for the products that she named.
  claim before Ledger.answer(_, sku, answer) {
    answer == reply.answer and if reply.skus is some(named) { named.has(sku) }
  }

  // No answer changes what the file is believed to show, and only `keep` changes a known regular
  // price.
  claim shop.ledger.in_effect == (old shop).ledger.in_effect
  claim shop.ledger.had_minimums == (old shop).ledger.had_minimums
  claim every sku, before in (old shop).ledger.tags {
    shop.ledger.tags.get(sku) is some(tag)
      and tag.state.shown() == before.state.shown()
      and tag.planned == before.planned
      and tag.keeps_basis_and_pin(before, reply.answer)
      and tag.forgets_no_former_or_copied_price(before)
      and tag.has_regular_price_allowed_by(before, reply.answer)
  }

  claim shop.ledger.forgets_no_own_sale_price((old shop).ledger)
  claim every sku: Text {
    catalog.products.has(sku) or shop.ledger.tags.get(sku) == (old shop).ledger.tags.get(sku)
  }

  // Only `rejoin` lets a sale that was in effect discount a price that was sitting it out.
  claim every sku, tag in shop.ledger.tags {
    (old shop).ledger.tags.get(sku) is some(before)
      and (tag.sits_out == before.sits_out
        or tag.is_hers(tag.state.shown(), shop.ledger.in_effect, now)
        or (before.doubted is not none and tag.sits_out_just(shop.ledger.in_effect, now))
        or (reply.answer is :rejoin and tag.sits_out.is_empty()))
  }

  for sku in reply.skus else catalog.products.keys() {
    invariant shop.ledger.forgets_no_own_sale_price((old shop).ledger)

    if not catalog.products.has(sku) {
      report.problems.push("{sku}: {shop.product_file} has no usable row with this SKU")
      continue
    }

    was_doubted = shop.ledger.tags.get(sku)?.doubted is not none
    spec unanswered = shop.ledger
    applies = shop.ledger.answer(sku, reply.answer, now)
    proof rules.stays_remembered((old shop).ledger, unanswered, shop.ledger)
    line = "{sku}: {outcome(reply.answer, applies, was_doubted)}"
    if applies {
      report.news.push(line)
    } else if reply.skus is not none {
      report.problems.push(line)
    }
  }
}

// This takes the reply, so that another attempt doesn't apply it twice.
fn reprice(
  edit shop: Shop,
  schedule: [Promotion],
  renamings: [Renaming],
  edit reply: Reply?,
  edit report: Report,
) -> Moment? {
  claim if succeeds { Shop.save returned _ }
  claim take_reply never called or reply is none

  // The plan is for the file that was just read, and each of its rows gets the price that the
  // running promotions call for.
  claim before Shop.save(_, catalog) {
    last Shop.catalog returned latest and identical(latest, catalog)
  }

  claim before Shop.save(saved, _) {
    last Clock.now returned now and rules.follows_the_clock(saved.ledger, schedule, now)
  }

  claim before Shop.save(saved, catalog) {
    every sku, product in catalog.products {
      saved.ledger.tags.get(sku) is some(tag)
        and tag.state.shown() == product.shown()
        and tag.target() == tag.wanted(product.item, saved.ledger.in_effect)
    }
  }

  claim before Shop.save(saved, catalog) {
    rules.writes_no_harmful_price(saved.ledger, catalog)
      and rules.puts_prices_back(saved.ledger, catalog)
  }

  claim before Shop.save(saved, catalog) {
    rules.ignores_unusable_rows((old shop).ledger, saved.ledger, catalog)
  }

  claim before Shop.save(saved, catalog) {
    rules.loses_no_minimum((old shop).ledger, saved.ledger, catalog)
  }

  claim before Shop.save(saved, catalog) {
    (old reply)?.answer == :keep
      or rules.takes_no_sale_price_as_regular((old shop).ledger, saved.ledger, catalog)
  }

  claim before Shop.save(saved, catalog) {
    (old reply)?.answer == :keep
      or rules.trusts_no_copied_row((old shop).ledger, saved.ledger, catalog)
  }

  claim before Shop.save(saved, catalog) {
    (old reply)?.answer == :restore
      or rules.borrows_no_regular_price((old shop).ledger, saved.ledger, catalog)
  }

  // No edit and no answer makes a product forget an amount that it has been on sale at.
  claim before Shop.save(saved, _) { saved.ledger.forgets_no_own_sale_price((old shop).ledger) }

  // A renaming discounts no price that was sitting out, nor one that she has just typed or kept.
  claim before Shop.save(saved, _) {
    (old reply)?.answer == :rejoin
      or rules.outlasts_renaming((old shop).ledger, (old shop).ledger, saved.ledger, schedule)
  }

  claim before Shop.save(saved, _) {
    rules.outlasts_renaming((old shop).ledger, saved.ledger, saved.ledger, schedule)
  }

  claim before Shop.save(saved, catalog) {
    if old reply is none {
      last Clock.now returned now
        and rules.leaves_her_edits((old shop).ledger, saved.ledger, catalog)
        and rules.remembers_her_edits((old shop).ledger, saved.ledger, catalog, schedule, now)
        and rules.joins_later_sales((old shop).ledger, saved.ledger, catalog, now)
    }
  }

  claim before Shop.save(saved, catalog) {
    rules.goes_by_her_stated_price(saved.ledger, catalog)
      and rules.discounts_only_her_stated_price(saved.ledger, catalog)
  }

  claim before Shop.save(saved, catalog) {
    (old reply)?.answer == :keep
      or rules.holds_just_stated_sale_prices((old shop).ledger, saved.ledger, catalog)
  }

  claim before Shop.save(saved, catalog) {
    (old reply)?.answer == :unpin or rules.leaves_her_pins((old shop).ledger, saved.ledger, catalog)
  }

  claim before Shop.save(saved, catalog) {
    if old reply is none {
      rules.pins_what_she_types((old shop).ledger, saved.ledger, catalog)
        and rules.sits_out_no_more((old shop).ledger, saved.ledger, catalog, schedule)
    }
  }

  claim before Shop.save(saved, catalog) {
    rules.remembers_left_over_prices((old shop).ledger, saved.ledger, catalog)
  }

  shop.ledger.follow_renamings(schedule)
  spec renamed = shop.ledger
  catalog = shop.catalog()
  now = Clock.now()
  running = running_at(schedule, now)
  earlier_pins = shop.ledger.pins()
  edits = shop.ledger.observe(catalog, now)
  proof rules.stays_remembered((old shop).ledger, renamed, shop.ledger)
  spec observed = shop.ledger
  proof rules.takes_in_edits((old shop).ledger, renamed, shop.ledger, catalog, schedule, now)
  prove rules.remembers_left_over_prices((old shop).ledger, shop.ledger, catalog)
  report.add_edits(edits, shop.ledger.sat_out_by_edits(running))
  if reply.take() is some(given) {
    take_reply(edit shop, catalog, given, now, edit report)
    proof rules.outlast_answers((old shop).ledger, observed, shop.ledger, catalog, given.answer)
    proof rules.stays_remembered((old shop).ledger, observed, shop.ledger)
  }

  proof rules.stays_renamed((old shop).ledger, observed, shop.ledger, schedule, now)
  prove if (old reply)?.answer != :rejoin {
    rules.outlasts_renaming((old shop).ledger, (old shop).ledger, shop.ledger, schedule)
  } by {
    rules.stays_out((old shop).ledger, observed, shop.ledger, schedule, now)
  }

  prove rules.goes_by_her_stated_price(shop.ledger, catalog)
  prove rules.remembers_left_over_prices((old shop).ledger, shop.ledger, catalog)
  prove if (old reply)?.answer != :keep {
    rules.takes_no_sale_price_as_regular((old shop).ledger, shop.ledger, catalog)
      and rules.trusts_no_copied_row((old shop).ledger, shop.ledger, catalog)
      and rules.holds_just_stated_sale_prices((old shop).ledger, shop.ledger, catalog)
  }

  prove if (old reply)?.answer != :unpin {
    rules.leaves_her_pins((old shop).ledger, shop.ledger, catalog)
  }

  endings = find_endings(shop.ledger.in_effect, schedule, renamings, now)
  report.add_pins(catalog, shop.ledger, earlier_pins, endings)
  spec answered = shop.ledger
  shop.ledger.plan(catalog, running)
  proof rules.outlast_planning((old shop).ledger, answered, shop.ledger, catalog, schedule, now)

  // This is the last of the pass's four steps, none of which forgets a sale price.
  proof rules.stays_remembered((old shop).ledger, answered, shop.ledger)
  proof rules.spares_her_edits((old shop).ledger, shop.ledger, catalog, schedule, now)
  report.add_changes(shop.save(catalog, now), now)
  report.add_flaws(shop.product_file, catalog)
  report.add_stuck_prices(catalog.unusable_skus(), shop.ledger, now)
  report.add_holds(catalog, shop.ledger)
  next_change(schedule, now)
}

fn reprice_between_edits(
  edit shop: Shop,
  schedule: [Promotion],
  edit reply: Reply?,
  edit report: Report,
) -> Moment? {
  // These can't be found again once an attempt has followed them.
  renamings = find_renamings(shop.ledger.in_effect, schedule)
  for _ in 1..max_attempts {
    return reprice(
      edit shop,
      schedule,
      renamings,
      edit reply,
      edit report,
    ) catch ShopError.being_edited(_) {
      if tasks.sleep(retry_delay) is :woke { continue } else { break }
    }
  }

  reprice(edit shop, schedule, renamings, edit reply, edit report)
}

// Returns when a promotion next starts or ends. Whatever was done is in the report, even if this
// then fails.
pub fn apply(path: Path, edit report: Report, take reply: Reply? = none) -> Moment? {
  var shop = open_and_recover(path, edit report)
  schedule = current_schedule(shop, edit report)
  due = reprice_between_edits(edit shop, schedule, edit reply, edit report) catch e {
    report.add_stuck_prices(shop.ledger.tags.keys(), shop.ledger, Clock.now())
    fail e
  }

  report.add_rescued_files(shop.rescued_files())
  due
}

// Prints the news, and returns false if that failed.
pub fn tell(path: Path, edit report: Report) -> Bool {
  claim before shops.mark_told { Report.print_news returned _ }

  report.print_news() catch e {
    if e.reason is not :closed { report.problems.push(e.unquoted()) }
    return false
  }

  if report.late.is_empty() { return true }
  explaining(() => shops.mark_told(path, Set.of(report.late))) catch e {
    report.problems.push("{e.message}; the late prices may be listed again")
  }

  true
}
