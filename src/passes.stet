// One pass over a shop: settle any interrupted save, take in her edits, and write what's due.
import io
import tasks
import ./endings { find_endings }
import ./ledgers { Ledger }
import ./products { Catalog }
import ./promotions { Promotion, next_change, running_at }
import ./renamings { Renaming, find_renamings }
import ./reports { Report }
import ./rules
import ./shops { Shop, ShopError, explaining }
import ./tags { Answer }

// Together, these are how long a pass waits for her editor to finish saving.
const max_attempts = 20
const retry_delay = 250ms

// Opens a shop, and finishes whatever an earlier run left unsaid or unsettled.
pub fn open_and_recover(path: Path, edit report: Report) -> Shop {
  var shop = Shop.open(path)
  now = Clock.now()
  report.add_untold(shop.untold, now)
  report.add_settlement(shop.settle(now), now)
  shop
}

// A mistake in the schedule mustn't keep a sale from ending, so the promotions that are in effect
// stand in for it.
pub fn current_schedule(shop: Shop, edit report: Report) -> List<Promotion> {
  explaining(() => shop.promotions(report.local)) catch e {
    report.problems.push(
      "{e.message}; until that's mended, running sales end on time and no others start"
    )
    shop.ledger.in_effect
  }
}

// Her answer about these SKUs, or with none, about every product that it applies to.
pub data Reply { answer: Answer, skus: List<Text>? }

table outcome(answer: Answer, applies: Bool, was_doubted: Bool) -> Str {
  :keep    | true  | true  => "its regular_price is accepted"
  :keep    | true  | false => "its price is now the regular one"
  :keep    | false | _     => "it isn't on hold"
  :restore | true  | _     => "it goes by its earlier regular price again"
  :restore | false | true  => "`restore` doesn't apply to a regular_price"
  :restore | false | false => "it isn't on hold, or its regular price isn't known"
  :rejoin  | true  | _     => "the running sales may discount it again"
  :rejoin  | false | _     => "it isn't sitting out a sale"
  :unpin   | true  | _     => "its price is no longer pinned"
  :unpin   | false | _     => "it isn't pinned, or its regular price isn't known"
}

fn take_reply(edit shop: Shop, catalog: Catalog, reply: Reply, now: Moment, edit report: Report) {
  // Only the answer that she gave is taken, and only for the products that she named.
  claim before Ledger.answer(_, sku, answer) {
    answer == reply.answer and if reply.skus is some(named) { named.has(sku) }
  }

  claim shop.ledger.has_taken_answer((old shop).ledger, catalog, reply.answer, now)

  for sku in reply.skus else catalog.products.keys() {
    invariant shop.ledger.forgets_no_own_sale_price((old shop).ledger)

    if not catalog.products.has(sku) {
      report.problems.push("{sku}: {shop.product_file} has no usable row with this SKU")
      continue
    }

    was_doubted = shop.ledger.tags.get(sku)?.doubted is not none
    spec unanswered = shop.ledger
    applies = shop.ledger.answer(sku, reply.answer, now)
    proof rules.stays_remembered((old shop).ledger, unanswered, shop.ledger)
    line = "{sku}: {outcome(reply.answer, applies, was_doubted)}"
    if applies {
      report.news.push(line)
    } else if reply.skus is not none {
      report.problems.push(line)
    }
  }
}

// This takes the reply, so that another attempt doesn't apply it twice.
fn reprice(
  edit shop: Shop,
  schedule: [Promotion],
  renamings: [Renaming],
  edit reply: Reply?,
  edit report: Report,
) -> Moment? {
  claim if succeeds { Shop.save returned _ }
  claim take_reply never called or reply is none

  // The plan is for the file that was just read, and it keeps every one of the shop's rules.
  claim before Shop.save(_, catalog) {
    last Shop.catalog returned latest and identical(latest, catalog)
  }

  claim before Shop.save(saved, catalog) {
    last Clock.now returned now
      and rules.all_hold(
        (old shop).ledger,
        saved.ledger,
        catalog,
        schedule,
        (old reply)?.answer,
        now,
      )
  }

  // Follow the sales that she has renamed.
  shop.ledger.follow_renamings(schedule)
  spec renamed = shop.ledger

  // Take in her edits.
  catalog = shop.catalog()
  now = Clock.now()
  running = running_at(schedule, now)
  earlier_pins = shop.ledger.pins()
  edits = shop.ledger.observe(catalog, now)
  report.add_edits(edits, shop.ledger.sat_out_by_edits(running))
  spec observed = shop.ledger

  // Take her answer, and list the pins that are left.
  if reply.take() is some(given) { take_reply(edit shop, catalog, given, now, edit report) }
  endings = find_endings(shop.ledger.in_effect, schedule, renamings, now)
  report.add_pins(catalog, shop.ledger, earlier_pins, endings)
  spec answered = shop.ledger

  // Plan the prices.
  shop.ledger.plan(catalog, running)
  proof rules.kept_by_a_pass(
    (old shop).ledger,
    renamed,
    observed,
    answered,
    shop.ledger,
    catalog,
    schedule,
    (old reply)?.answer,
    now,
  )

  // Save them, and report.
  report.add_changes(shop.save(catalog, now), now)
  report.add_flaws(shop.product_file, catalog)
  report.add_stuck_prices(catalog.unusable_skus(), shop.ledger, now)
  report.add_holds(catalog, shop.ledger)
  next_change(schedule, now)
}

fn reprice_between_edits(
  edit shop: Shop,
  schedule: [Promotion],
  edit reply: Reply?,
  edit report: Report,
) -> Moment? {
  // These can't be found again once an attempt has followed them.
  renamings = find_renamings(shop.ledger.in_effect, schedule)
  for _ in 1..max_attempts {
    return reprice(
      edit shop,
      schedule,
      renamings,
      edit reply,
      edit report,
    ) catch ShopError.being_edited(_) {
      if tasks.sleep(retry_delay) is :woke { continue } else { break }
    }
  }

  reprice(edit shop, schedule, renamings, edit reply, edit report)
}

// Returns when a promotion next starts or ends. Whatever was done is in the report, even if this
// then fails.
pub fn apply(path: Path, edit report: Report, take reply: Reply? = none) -> Moment? {
  var shop = open_and_recover(path, edit report)
  schedule = current_schedule(shop, edit report)
  due = reprice_between_edits(edit shop, schedule, edit reply, edit report) catch e {
    report.add_stuck_prices(shop.ledger.tags.keys(), shop.ledger, Clock.now())
    fail e
  }

  report.add_rescued_files(shop.rescued_files())
  due
}

// Prints the news, and returns false if that failed.
pub fn tell(path: Path, edit report: Report) -> Bool {
  claim before shops.mark_told { Report.print_news returned _ }

  report.print_news() catch e {
    if e.reason is not :closed { report.problems.push(e.unquoted()) }
    return false
  }

  if report.late.is_empty() { return true }
  explaining(() => shops.mark_told(path, Set.of(report.late))) catch e {
    report.problems.push("{e.message}; the late prices may be listed again")
  }

  true
}
