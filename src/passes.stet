// One pass over a shop: settle any interrupted save, take in her edits, and write what's due.
import io
import tasks
import ./promotions { Promotion, running_at }
import ./reports { Report }
import ./schedule { read_schedule }
import ./sheets { Unusable }
import ./shops { Shop, ShopError, schedule_file }

// Together, these are how long a pass waits for her editor to finish saving.
const max_attempts = 20
const retry_delay = 250ms

// A mistake in the schedule mustn't keep a sale from ending, so the promotions that are in effect
// stand in for it.
fn current_schedule(shop: Shop, edit report: Report) -> List<Promotion> {
  read_schedule(shop.schedule_contents(), report.local) catch e {
    reason = match e {
      Unusable(unusable) => "{schedule_file}: {unusable.reason}"
      ShopError(failure) => failure.message()
      io.Error(failure) => failure.unquoted()
    }

    report.problems.push(
      "{reason}; until that's mended, running sales end on time and no others start"
    )
    shop.ledger.in_effect
  }
}

fn reprice(edit shop: Shop, schedule: [Promotion], edit report: Report) {
  catalog = shop.catalog()
  now = Clock.now()
  report.add_edits(shop.ledger.observe(catalog))
  shop.ledger.plan(catalog, running_at(schedule, now))
  report.add_changes(shop.save(catalog), now)
  report.add_flaws(shop.product_file, catalog)
  report.add_holds(catalog, shop.ledger)
}

fn reprice_between_edits(edit shop: Shop, schedule: [Promotion], edit report: Report) {
  for _ in 1..max_attempts {
    reprice(edit shop, schedule, edit report) catch ShopError.being_edited(_) {
      if tasks.sleep(retry_delay) is :woke { continue } else { break }
    }

    return
  }

  reprice(edit shop, schedule, edit report)
}

// Whatever was done is in the report, even if this then fails.
pub fn apply(path: Path, edit report: Report) {
  var shop = Shop.open(path)
  report.add_settlement(shop.settle(), Clock.now())
  schedule = current_schedule(shop, edit report)
  reprice_between_edits(edit shop, schedule, edit report) catch e {
    report.add_stuck_prices(shop.ledger, Clock.now())
    fail e
  }

  for name in shop.rescued_files() {
    report.problems.push(
      "{name} is a version that you saved just as prices changed; copy what you need from it, and delete it"
    )
  }
}
