// The shop's rules, as they apply to one pass. `was` is the ledger that the pass began with, and
// `plan` is the one that it saves for this catalog. `reprice` in passes.stet claims `all_hold`, and
// rules/lemmas.stet has the proof.
import ./ledgers { Ledger }
import ./products { Catalog }
import ./promotions { Promotion }
import ./renamings { is_renamed, renamed_rows }
import ./tags { Answer, Tag }

part rules/lemmas

// Every rule, with any `answer` of hers that it makes an exception for.
pub spec fn all_hold(
  was: Ledger,
  plan: Ledger,
  catalog: Catalog,
  schedule: [Promotion],
  answer: Answer?,
  now: Moment,
) -> Bool {
  // Sale prices
  follows_the_clock(plan, schedule, now)
    and plans_what_is_wanted(plan, catalog)
    and writes_no_harmful_price(plan, catalog)
    and puts_prices_back(plan, catalog)
    and loses_no_minimum(was, plan, catalog)
    and (answer == :restore or borrows_no_regular_price(was, plan, catalog))
    and ignores_unusable_rows(was, plan, catalog)
    and plan.forgets_no_own_sale_price(was)
    // Rows with a regular_price
    and goes_by_her_stated_price(plan, catalog)
    and discounts_only_her_stated_price(plan, catalog)
    and (answer == :keep or holds_just_stated_sale_prices(was, plan, catalog))
    and (answer is not none or sits_out_no_more(was, plan, catalog, schedule))
    // Rows without one
    and (answer == :keep or takes_no_sale_price_as_regular(was, plan, catalog))
    and (answer == :keep or trusts_no_copied_row(was, plan, catalog))
    and (answer is not none or leaves_her_edits(was, plan, catalog))
    and (answer is not none or remembers_her_edits(was, plan, catalog, schedule, now))
    and (answer is not none or joins_later_sales(was, plan, catalog, now))
    // Pins and left-over prices
    and (answer is not none or pins_what_she_types(was, plan, catalog))
    and (answer == :unpin or leaves_her_pins(was, plan, catalog))
    and remembers_left_over_prices(was, plan, catalog)
    // A renaming discounts no price that was sitting out, nor one that she has just typed or kept.
    and (answer == :rejoin or outlasts_renaming(was, was, plan, schedule))
    and outlasts_renaming(was, plan, plan, schedule)
}

// --- Sale prices ---

// The plan is for just the promotions that are running now.
spec fn follows_the_clock(plan: Ledger, schedule: [Promotion], now: Moment) -> Bool {
  (every promotion in plan.in_effect {
    schedule.has(promotion) and promotion.starts <= now < promotion.ends
  })
    and every promotion in schedule {
      if promotion.starts <= now < promotion.ends { plan.in_effect.has(promotion) }
    }
}

// Each row gets the price that those promotions call for. `Tag.wanted` claims that it's the best.
spec fn plans_what_is_wanted(plan: Ledger, catalog: Catalog) -> Bool {
  every sku, product in catalog.products {
    plan.tags.get(sku) is some(tag)
      and tag.state.shown() == product.shown()
      and tag.target() == tag.wanted(product.item, plan.in_effect)
  }
}

// What's written is the regular price, or a lower one that's above zero and not under her minimum.
spec fn writes_no_harmful_price(plan: Ledger, catalog: Catalog) -> Bool {
  every sku, product in catalog.products {
    if plan.tags.get(sku)?.planned is some(next) {
      next.regular_price() is some(regular)
        and next.shown() is some(cents)
        and (cents == regular.cents
          or (0 < cents < regular.cents and cents >= product.item.minimum))
    }
  }
}

// Whether the plan is for its regular price, or leaves alone one that's pinned or on hold.
spec fn is_undiscounted(plan: Ledger, sku: Text) -> Bool {
  plan.tags.get(sku) is some(tag)
    and (tag.target() is :regular(_) or (tag.stands() and tag.planned is none))
}

// With no sale running, each price goes back to the regular one, unless it's pinned or on hold.
spec fn puts_prices_back(plan: Ledger, catalog: Catalog) -> Bool {
  every sku, _ in catalog.products {
    if plan.in_effect.is_empty() { is_undiscounted(plan, sku) }
  }
}

// Her minimums are remembered for as long as their column is missing, and nothing is discounted.
spec fn loses_no_minimum(was: Ledger, plan: Ledger, catalog: Catalog) -> Bool {
  match catalog.minimums {
    :filled => plan.had_minimums
    :blank => not plan.had_minimums
    :absent | :lost => plan.had_minimums == was.had_minimums and every sku, _ in catalog.products {
      if was.had_minimums { is_undiscounted(plan, sku) }
    }
  }
}

// A regular price is the one that the product had, or comes from its own row.
spec fn borrows_no_regular_price(was: Ledger, plan: Ledger, catalog: Catalog) -> Bool {
  opaque
  every sku, product in catalog.products {
    if plan.tags.get(sku)?.target().regular_price() is some(regular) {
      was.tags.get(sku)?.state.regular_price()?.cents == regular.cents
        or product.lone_price() == regular.cents
        or product.stated?.cents == regular.cents
    }
  }
}

// A product whose row is left alone, as when it's cut short, keeps its regular price, and nothing
// is planned for it.
spec fn ignores_unusable_rows(was: Ledger, plan: Ledger, catalog: Catalog) -> Bool {
  opaque
  every sku, tag in plan.tags {
    catalog.products.has(sku)
      or (was.tags.get(sku) is some(before)
        and tag.planned == before.planned
        and tag.state.regular_price() == before.state.regular_price())
  }
}

// --- Rows with a regular_price ---

// A regular_price is the regular price, unless it's in doubt, and an empty cell is never in doubt.
spec fn goes_by_her_stated_price(plan: Ledger, catalog: Catalog) -> Bool {
  every sku, product in catalog.products {
    plan.tags.get(sku) is some(tag) and match product.stated {
      none => tag.doubted is none
      some(stated) if tag.is_held() => tag.doubted == stated and tag.planned is none
      some(stated) => tag.target().regular_price() == stated
    }
  }
}

// Whatever the ledger remembers, what's written beside a regular_price is that amount, or one
// running promotion's discount on it.
spec fn discounts_only_her_stated_price(plan: Ledger, catalog: Catalog) -> Bool {
  every sku, product in catalog.products {
    if product.stated is some(stated) and plan.tags.get(sku)?.planned is some(next) {
      next == :regular(stated)
        or (next is :on_sale(_, sale) and any promotion in plan.in_effect {
          promotion.price_for(product.item, stated.cents) == sale.cents
        })
    }
  }
}

// A row with a regular_price is held just if that's one of its own sale prices, or the amount that
// it's held for. So a new one never is.
spec fn holds_just_stated_sale_prices(was: Ledger, plan: Ledger, catalog: Catalog) -> Bool {
  every sku, product in catalog.products {
    if product.stated is some(stated) {
      plan.tags.get(sku) is some(tag)
        and if was.tags.get(sku) is some(before)
            and (before.counts_as_own_sale_price(stated.cents)
              or (before.state is :held(_, found) and found.cents == stated.cents)
              or before.doubted?.cents == stated.cents) {
                tag.is_held() and tag.target().regular_price() == before.state.regular_price()
              } else {
                not tag.is_held()
              }
    }
  }
}

// Whatever she does to either cell, a row with a regular_price sits out just what it already did.
spec fn sits_out_no_more(
  was: Ledger,
  plan: Ledger,
  catalog: Catalog,
  schedule: [Promotion],
) -> Bool {
  every sku, product in catalog.products {
    if product.stated is not none and was.tags.get(sku) is some(before) {
      plan.tags.get(sku) is some(tag) and tag.sits_out_like(before, was.in_effect, schedule)
    }
  }
}

// --- Rows without one ---

// With no regular_price, a regular price only changes to its row's price, and never to a sale
// price. One that was never known may also become what `restore` offered.
spec fn takes_no_sale_price_as_regular(was: Ledger, plan: Ledger, catalog: Catalog) -> Bool {
  every sku, product in catalog.products {
    if product.lone_price() is some(found) {
      regular = plan.tags.get(sku)?.target().regular_price()?.cents
      if was.tags.get(sku) is some(before) {
        regular == before.state.regular_price()?.cents
          or regular == before.likely_regular()?.cents
          or (regular == found
            and not before.sale_prices.has(found)
            and not was.shows_on_sale(catalog, found))
      } else {
        (regular == found) != was.once_showed(found)
      }
    }
  }
}

// A new row may be a copy of any row, made at any time, so no sale price is its regular one. This
// follows from the rule above, and is here to name the harm, so no lemma has to carry it.
spec fn trusts_no_copied_row(was: Ledger, plan: Ledger, catalog: Catalog) -> Bool {
  every sku, product in catalog.products {
    if product.lone_price() is some(found)
        and not was.tags.has(sku)
        and any _, source in was.tags { source.sale_prices.has(found) } {
      plan.tags.get(sku)?.target().regular_price()?.cents != found
    }
  }
}

// A price that she has just changed is only written over by a sale that's new since the last pass.
spec fn leaves_her_edits(was: Ledger, plan: Ledger, catalog: Catalog) -> Bool {
  every sku, product in catalog.products {
    if was.tags.get(sku) is some(before)
        and product.lone_price() is some(found)
        and before.state.shown() != found
        and plan.tags.get(sku)?.planned is some(next) {
      next is :on_sale(regular, sale)
        and regular.cents == found
        and any promotion in plan.in_effect {
          promotion.name == sale.run.name and not was.in_effect.has(promotion)
        }
    }
  }
}

// Later passes leave it too, since it's held or sits out those sales, and stays so until she acts.
spec fn remembers_her_edits(
  was: Ledger,
  plan: Ledger,
  catalog: Catalog,
  schedule: [Promotion],
  now: Moment,
) -> Bool {
  every sku, product in catalog.products {
    if was.tags.get(sku) is some(before) and product.lone_price() is some(found) {
      plan.tags.get(sku) is some(tag)
        and if before.state.shown() == found {
          tag.has_followed(before, was.in_effect, schedule)
            and (tag.state is :held(_, _)) == (before.state is :held(_, _))
        } else {
          tag.state is :held(_, _)
            or tag.is_hers(found, was.in_effect + renamed_rows(was.in_effect, schedule), now)
        }
    }
  }
}

// Her edit doesn't cost a product any sale that's still to come, whatever that's called.
spec fn joins_later_sales(was: Ledger, plan: Ledger, catalog: Catalog, now: Moment) -> Bool {
  every sku, product in catalog.products {
    if was.tags.get(sku) is some(before)
        and product.lone_price() is some(found)
        and before.state.shown() != found
        and plan.tags.get(sku) is some(tag)
        and tag.state is not :held(_, _) {
      every promotion: Promotion {
        // If the clock has been set back, a sale that has already begun may start after `now`.
        if tag.is_sitting_out(promotion) {
          any begun in was.in_effect { promotion.starts <= max(now, begun.starts) }
        }
      }
    }
  }
}

// --- Pins and left-over prices ---

// Beside a regular_price, a price that's new or has changed is pinned, unless it's left over.
spec fn pins_what_she_types(was: Ledger, plan: Ledger, catalog: Catalog) -> Bool {
  every sku, product in catalog.products {
    if product.stated is not none
        and product.shown() is some(found)
        and was.tags.get(sku)?.state.shown() != found {
      is_left_over = if was.tags.get(sku) is some(before) {
        before.state.regular_price()?.cents == found
          or before.is_former_or_copied_price(found)
          or before.counts_as_own_sale_price(found)
      } else {
        was.once_showed(found)
      }

      plan.tags.get(sku) is some(tag)
        and (tag.target() is :pinned(_, _))
          != (is_left_over or tag.target().regular_price()?.cents == found)
    }
  }
}

// A pinned price isn't written over, and stays pinned, unless she has changed its cell.
spec fn leaves_her_pins(was: Ledger, plan: Ledger, catalog: Catalog) -> Bool {
  every sku, before in was.tags {
    if before.state is :pinned(_, cents) {
      plan.tags.get(sku) is some(tag) and match catalog.products.get(sku) {
        none => tag.state is :pinned(_, kept) and kept == cents
        some(product) =>
          product.shown() != cents or (tag.state is :pinned(_, _) and tag.planned is none)
      }
    }
  }
}

// A new row's left-over price is remembered as copied, and so is never pinned and never forgotten.
spec fn remembers_left_over_prices(was: Ledger, plan: Ledger, catalog: Catalog) -> Bool {
  (every sku, before in was.tags {
    plan.tags.get(sku) is some(tag) and tag.forgets_no_former_or_copied_price(before)
  })
    and every sku, product in catalog.products {
      if not was.tags.has(sku)
          and product.stated is some(stated)
          and product.shown() is some(found)
          and found != stated.cents
          and was.once_showed(found) {
        plan.tags.get(sku) is some(tag) and tag.is_former_or_copied_price(found)
      }
    }
}

// --- Renamed sales ---

// A product that sits out a promotion in `sitting` sits it out under each new name in the plan,
// even if its row is away.
spec fn outlasts_renaming(
  was: Ledger,
  sitting: Ledger,
  plan: Ledger,
  schedule: [Promotion],
) -> Bool {
  every sku, before in sitting.tags {
    every earlier in was.in_effect {
      every row in schedule {
        if before.is_sitting_out(earlier)
            and is_renamed(earlier, row, was.in_effect, schedule)
            and row.starts < row.ends {
          plan.tags.get(sku) is some(tag) and tag.is_sitting_out(row)
        }
      }
    }
  }
}
