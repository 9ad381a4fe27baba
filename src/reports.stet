// What she's told.
import io
import printf { replace_control_chars }
import zone { Zone }
import ./endings { Ending }
import ./ledgers { Change, Ledger }
import ./money { Cents }
import ./products { Catalog }
import ./promotions { Promotion }
import ./shops { Settlement }
import ./tags { State }

pub data Report {
  local: Zone,
  news: List<Text> = [],      // what has happened
  problems: List<Text> = [],  // what needs her, and will come up again until she sees to it
  late: List<Change> = [],    // the late changes that are in the news
}

pub fn Report.print_news(self) {
  if @news.is_empty() { return }
  io.write_stdout(@news.map(line => "{replace_control_chars(line)}\n").join(""))
}

pub fn Report.print_problems(self) {
  for line in @problems { io.print_error("prices-back: {replace_control_chars(line)}") }
}

pub fn amount(cents: Cents) -> Text { "{cents / 100}.{(cents % 100).zero_pad(2)}" }

pub fn amount_shown(state: State) -> Text { state.shown().map(amount) else "blank" }

pub fn regular_amount(state: State) -> Text {
  state.regular_price().map(price => amount(price.cents)) else "unknown"
}

pub fn Report.time(self, moment: Moment) -> Text { @local.format("%Y-%m-%d %H:%M", moment) }

fn Report.add_list(edit self, heading: Str, lines: [Text]) {
  if lines.is_empty() { return }
  @news.push("{heading}:")
  for line in lines { @news.push("  {line}") }
}

fn Report.describe(self, change: Change, now: Moment) -> Text {
  var reasons = List<Text>()
  if change.before is :on_sale(_, sale) and sale.run.ends <= now {
    reasons.push("{sale.run.name} ended {@time(sale.run.ends)}")
  }

  reasons.push(
    if change.after is :on_sale(_, sale) {
      "{sale.run.name} until {@time(sale.run.ends)}"
    } else {
      "regular price"
    }
  )
  "{change.sku}: {amount_shown(change.before)} -> {amount_shown(change.after)} ({reasons.join("; ")})"
}

fn Report.list_changes(edit self, heading: Str, changes: [Change], now: Moment) {
  @add_list(heading, changes.map(change => @describe(change, now)))
}

pub fn Report.add_changes(edit self, changes: [Change], now: Moment) {
  late = changes.filter(change => change.is_late(now))
  @list_changes("Changed late, after their sale had ended", late, now)
  left_over = changes.filter(change => change.before is :left_over(_, _))
  others =
    changes.filter(change => not change.is_late(now) and change.before is not :left_over(_, _))
  @list_changes("Changed", others, now)
  @list_changes("Replaced, since they were left over", left_over, now)
  @late.append(late)
}

pub fn Report.add_untold(edit self, untold: [Change], now: Moment) {
  @list_changes("Changed late by an earlier run, which may not have said so", untold, now)
  @late.extend(untold)
}

pub fn Report.add_settlement(edit self, settlement: Settlement, now: Moment) {
  match settlement {
    :no_save => {}
    :undone => @news.push("An interrupted save was dropped. The product file has none of it.")
    :landed(changes) => {
      @list_changes("An interrupted save had changed", changes, now)
      @late.append(changes.filter(change => change.is_late(now)))
    }
  }
}

// An edit that's held is reported by `add_holds` instead. `sat_out` is the running sales that
// leave these prices alone.
pub fn Report.add_edits(edit self, edits: [Change], sat_out: [Promotion]) {
  heading = "Your new regular prices"
  names = Set.of(sat_out.map(promotion => promotion.name)).keys().join(" and ")
  accepted = edits.filter(change => change.after is :regular(_))
  @add_list(
    if sat_out.is_empty() {
      heading
    } else {
      "{heading} (left out of {names}, until you `rejoin`)"
    },
    accepted.map(change => "{change.sku}: {amount_shown(change.after)}"),
  )
}

// Lists the pins that aren't among the `earlier` ones, and those that these sales covered.
pub fn Report.add_pins(
  edit self,
  catalog: Catalog,
  ledger: Ledger,
  earlier: Map<Text, Cents>,
  endings: [Ending],
) {
  var lines = List<Text>()
  for sku, tag in ledger.tags {
    :pinned(_, cents) = tag.state else continue
    product = catalog.products.get(sku) else continue
    if earlier.get(sku) != cents or endings.any(ending => ending.reaches(product.item)) {
      lines.push("{sku}: pinned at {amount(cents)}, regularly {regular_amount(tag.state)}")
    }
  }

  @add_list("Your pinned prices (no sale changes them, until you `unpin`)", lines)
}

// Lists the prices that should have come back, among these products whose rows couldn't be changed.
pub fn Report.add_stuck_prices(edit self, skus: [Text], ledger: Ledger, now: Moment) {
  for sku in skus {
    some(:on_sale(regular, sale)) = ledger.tags.get(sku)?.state else continue
    if sale.run.ends > now { continue }
    prices = "last seen at {amount(sale.cents)}, regularly {amount(regular.cents)}"
    @problems.push("{sku}: {prices}, though {sale.run.name} ended {@time(sale.run.ends)}")
  }
}

pub fn Report.add_flaws(edit self, file: Str, catalog: Catalog) {
  if catalog.minimums is :lost {
    advice = "correct the heading or put the column back (to drop your minimums, put it back empty and `apply`)"
    @problems.push("{file}: its min_price column has gone, so nothing is discounted; {advice}")
  }

  for flawed in catalog.flawed {
    label = if flawed.sku.is_empty() { "" } else { " ({flawed.sku})" }
    @problems.push("{file}: row {flawed.row}{label} {flawed.flaw.message}")
  }
}

pub fn Report.add_holds(edit self, catalog: Catalog, ledger: Ledger) {
  for sku, _ in catalog.products {
    tag = ledger.tags.get(sku) else panic("an observed product has a tag")
    if tag.doubted is some(stated) {
      @problems.push(
        "{sku}: its regular_price of {amount(stated.cents)} looks like a sale price, so it's on hold; correct that cell, or use `keep` if it's right"
      )
      continue
    }

    :held(_, found) = tag.state else continue
    otherwise = if tag.likely_regular() is some(price) {
      "`restore` for {amount(price.cents)}"
    } else {
      "type the regular price"
    }

    @problems.push(
      "{sku}: {amount(found.cents)} looks like a sale price, so it's on hold; use `keep` if it's yours, or {otherwise}"
    )
  }
}

pub fn Report.add_rescued_files(edit self, names: [Text]) {
  advice = "copy what you need from it, and delete it"
  for name in names {
    @problems.push("{name} is a version that you saved just as prices changed; {advice}")
  }
}
