// Why a pass keeps the rules. Nothing here is a rule itself. A rule is repeated in the lemma for
// each step that it has to get through, since the prover can't follow it across a pass at once.
part of rules

// The ledgers are those before a pass, and after each of its four steps.
pub proof fn kept_by_a_pass(
  was: Ledger,
  renamed: Ledger,
  observed: Ledger,
  answered: Ledger,
  plan: Ledger,
  catalog: Catalog,
  schedule: [Promotion],
  answer: Answer?,
  now: Moment,
) {
  require renamed.has_followed_renamings(was, schedule)
  require observed.has_observed(renamed, catalog, now)
  require match answer {
    some(given) => answered.has_taken_answer(observed, catalog, given, now)
    none => identical(answered, observed)
  }

  require plan.has_planned(answered, catalog, plan.in_effect),
    follows_the_clock(plan, schedule, now)
  require catalog.minimums != if was.had_minimums { :absent } else { :lost }
  claim all_hold(was, plan, catalog, schedule, answer, now)

  stays_remembered(was, renamed, observed)
  takes_in_edits(was, renamed, observed, catalog, schedule, now)
  prove remembers_left_over_prices(was, observed, catalog)

  if answer is some(given) {
    outlast_answers(was, observed, answered, catalog, given)
    stays_remembered(was, observed, answered)
  }

  stays_renamed(was, observed, answered, schedule, now)
  prove if answer != :rejoin { outlasts_renaming(was, was, answered, schedule) } by {
    stays_out(was, observed, answered, schedule, now)
  }

  prove goes_by_her_stated_price(answered, catalog)
  prove remembers_left_over_prices(was, answered, catalog)
  prove if answer != :keep {
    takes_no_sale_price_as_regular(was, answered, catalog)
      and holds_just_stated_sale_prices(was, answered, catalog)
  }

  prove if answer != :unpin { leaves_her_pins(was, answered, catalog) }

  outlast_planning(was, answered, plan, catalog, schedule, now)
  stays_remembered(was, answered, plan)
  spares_her_edits(was, plan, catalog, schedule, now)
}

// These rules hold once the renamings have been followed, and the product file has been observed.
proof fn takes_in_edits(
  was: Ledger,
  renamed: Ledger,
  observed: Ledger,
  catalog: Catalog,
  schedule: [Promotion],
  now: Moment,
) {
  require renamed.has_followed_renamings(was, schedule)
  require observed.has_observed(renamed, catalog, now)

  claim ignores_unusable_rows(was, observed, catalog)
  claim remembers_her_edits(was, observed, catalog, schedule, now)
  claim joins_later_sales(was, observed, catalog, now)
  claim leaves_her_pins(was, observed, catalog)
  claim takes_no_sale_price_as_regular(was, observed, catalog)
  claim borrows_no_regular_price(was, observed, catalog)
  claim makes_no_new_suggestion(was, observed, catalog)
  claim goes_by_her_stated_price(observed, catalog)
  claim holds_just_stated_sale_prices(was, observed, catalog)
  claim pins_what_she_types(was, observed, catalog)
  claim sits_out_no_more(was, observed, catalog, schedule)
  claim outlasts_renaming(was, was, observed, schedule)
  claim outlasts_renaming(was, observed, observed, schedule)

  prove every row in renamed.in_effect {
    any earlier in was.in_effect { earlier.starts == row.starts }
  }

  sits_out_new_names(was, renamed, schedule)
  stays_renamed(was, renamed, observed, schedule, now)
  stays_out(was, renamed, observed, schedule, now)
}

// These rules hold once her edits have been taken in, and each has one answer that can undo it.
proof fn outlast_answers(
  was: Ledger,
  before: Ledger,
  after: Ledger,
  catalog: Catalog,
  answer: Answer,
) {
  require every sku, product in catalog.products {
    before.tags.get(sku) is some(earlier)
      and after.tags.get(sku) is some(tag)
      and earlier.state.shown() == product.shown()
      and earlier.planned is none
      and tag.planned is none
      and tag.has_regular_price_allowed_by(earlier, answer)
  }

  require makes_no_new_suggestion(was, before, catalog), goes_by_her_stated_price(before, catalog)

  claim if answer is not :restore and borrows_no_regular_price(was, before, catalog) {
    borrows_no_regular_price(was, after, catalog)
  }

  claim if answer is not :keep and takes_no_sale_price_as_regular(was, before, catalog) {
    takes_no_sale_price_as_regular(was, after, catalog)
  }
}

// These rules hold once her edits and answers have been taken in, and planning can't undo them.
proof fn outlast_planning(
  was: Ledger,
  before: Ledger,
  after: Ledger,
  catalog: Catalog,
  schedule: [Promotion],
  now: Moment,
) {
  require every sku: Text { after.tags.has(sku) == before.tags.has(sku) }
  require every sku, earlier in before.tags {
    after.tags.get(sku) is some(tag) and tag.is_planned_from(earlier)
  }

  claim if takes_no_sale_price_as_regular(was, before, catalog) {
    takes_no_sale_price_as_regular(was, after, catalog)
  }

  claim if borrows_no_regular_price(was, before, catalog) {
    borrows_no_regular_price(was, after, catalog)
  }

  claim if outlasts_renaming(was, was, before, schedule) {
    outlasts_renaming(was, was, after, schedule)
  }

  claim if outlasts_renaming(was, before, before, schedule) {
    outlasts_renaming(was, after, after, schedule)
  }

  claim if remembers_her_edits(was, before, catalog, schedule, now) {
    remembers_her_edits(was, after, catalog, schedule, now)
  }

  claim if joins_later_sales(was, before, catalog, now) {
    joins_later_sales(was, after, catalog, now)
  }

  claim if holds_just_stated_sale_prices(was, before, catalog) {
    holds_just_stated_sale_prices(was, after, catalog)
  }

  claim if leaves_her_pins(was, before, catalog) { leaves_her_pins(was, after, catalog) }
  claim if pins_what_she_types(was, before, catalog) { pins_what_she_types(was, after, catalog) }
  claim if remembers_left_over_prices(was, before, catalog) {
    remembers_left_over_prices(was, after, catalog)
  }

  claim if sits_out_no_more(was, before, catalog, schedule) {
    sits_out_no_more(was, after, catalog, schedule)
  }

  claim if goes_by_her_stated_price(before, catalog) { goes_by_her_stated_price(after, catalog) }
}

// A regular price is only suggested when a row is new, so `restore` can't bring in a later one.
spec fn makes_no_new_suggestion(was: Ledger, plan: Ledger, catalog: Catalog) -> Bool {
  opaque
  every sku, product in catalog.products {
    if product.stated is none
        and was.tags.get(sku) is some(before)
        and plan.tags.get(sku)?.suggested is some(price) {
      before.suggested == price
    }
  }
}

// If no step of a pass forgets a sale price, the whole pass doesn't.
pub proof fn stays_remembered(was: Ledger, before: Ledger, after: Ledger) {
  require before.forgets_no_own_sale_price(was), after.forgets_no_own_sale_price(before)
  claim after.forgets_no_own_sale_price(was)
}

// Following the renamings has each product sit out the new names of the sales that it sits out.
proof fn sits_out_new_names(was: Ledger, renamed: Ledger, schedule: [Promotion]) {
  require every sku, tag in renamed.tags {
    was.tags.get(sku) is some(before) and tag.sits_out_like(before, was.in_effect, schedule)
  }

  claim outlasts_renaming(was, renamed, renamed, schedule)
}

// Once the renamings have been followed, her edits and answers can't undo that.
proof fn stays_renamed(
  was: Ledger,
  before: Ledger,
  after: Ledger,
  schedule: [Promotion],
  now: Moment,
) {
  require after.in_effect == was.in_effect + renamed_rows(was.in_effect, schedule)
  require outlasts_renaming(was, before, before, schedule)
  require every sku, tag in after.tags {
    tag.sits_out.is_empty()
      or (before.tags.get(sku) is some(earlier) and tag.sits_out == earlier.sits_out)
      or tag.sits_out_just(after.in_effect, now)
  }

  claim outlasts_renaming(was, after, after, schedule)
}

// Nor can they take a product back into a renamed sale, unless she answers `rejoin`.
proof fn stays_out(was: Ledger, before: Ledger, after: Ledger, schedule: [Promotion], now: Moment) {
  require after.in_effect == was.in_effect + renamed_rows(was.in_effect, schedule)
  require outlasts_renaming(was, was, before, schedule)
  require every sku, earlier in before.tags {
    after.tags.get(sku) is some(tag)
      and (tag.sits_out == earlier.sits_out or tag.sits_out_just(after.in_effect, now))
  }

  claim outlasts_renaming(was, was, after, schedule)
}

// A plan that remembers her edits also leaves them.
proof fn spares_her_edits(
  was: Ledger,
  plan: Ledger,
  catalog: Catalog,
  schedule: [Promotion],
  now: Moment,
) {
  require follows_the_clock(plan, schedule, now)
  require every sku, product in catalog.products {
    plan.tags.get(sku) is some(tag)
      and tag.target() == tag.wanted(product.item, plan.in_effect)
      and if tag.planned is some(next) { next.shown() != tag.state.shown() }
  }

  claim if remembers_her_edits(was, plan, catalog, schedule, now) {
    leaves_her_edits(was, plan, catalog)
  }
}
