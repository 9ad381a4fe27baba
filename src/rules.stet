// The shop's rules, as they apply to one pass. `was` is the ledger that the pass began with, and
// `plan` is the one that it saves for this catalog. passes.stet claims each of them.
import ./ledgers { Ledger }
import ./products { Catalog }
import ./promotions { Promotion }
import ./renamings { is_renamed, renamed_rows }

// The plan is for just the promotions that are running now.
pub spec fn follows_the_clock(plan: Ledger, schedule: [Promotion], now: Moment) -> Bool {
  (every promotion in plan.in_effect {
    schedule.has(promotion) and promotion.starts <= now < promotion.ends
  })
    and every promotion in schedule {
      if promotion.starts <= now < promotion.ends { plan.in_effect.has(promotion) }
    }
}

// A regular price only changes to the one that's in its row, and never to a sale price.
pub spec fn takes_no_sale_price_as_regular(was: Ledger, plan: Ledger, catalog: Catalog) -> Bool {
  every sku, product in catalog.products {
    if product.lone_price() is some(found) {
      regular = plan.tags.get(sku)?.target().regular_price()?.cents
      if was.tags.get(sku) is some(before) {
        regular == before.state.regular_price()?.cents
          or (regular == found
            and not before.sale_prices.has(found)
            and not was.shows_on_sale(catalog, found))
      } else {
        (regular == found) != was.once_showed(found)
      }
    }
  }
}

// A new row may be a copy of any row, made at any time, so no sale price is its regular one.
pub spec fn trusts_no_copied_row(was: Ledger, plan: Ledger, catalog: Catalog) -> Bool {
  every sku, product in catalog.products {
    if product.lone_price() is some(found)
        and not was.tags.has(sku)
        and any _, source in was.tags { source.sale_prices.has(found) } {
      plan.tags.get(sku)?.target().regular_price()?.cents != found
    }
  }
}

// What's written is the regular price, or a lower one that's above zero and not under her minimum.
pub spec fn writes_no_harmful_price(plan: Ledger, catalog: Catalog) -> Bool {
  every sku, product in catalog.products {
    if plan.tags.get(sku)?.planned is some(next) {
      next.regular_price() is some(regular)
        and next.shown() is some(cents)
        and (cents == regular.cents
          or (0 < cents < regular.cents and cents >= product.item.minimum))
    }
  }
}

// Her minimums are remembered for as long as their column is missing, and nothing is discounted.
pub spec fn loses_no_minimum(was: Ledger, plan: Ledger, catalog: Catalog) -> Bool {
  match catalog.minimums {
    :filled => plan.had_minimums
    :blank => not plan.had_minimums
    :absent | :lost => plan.had_minimums == was.had_minimums and every sku, _ in catalog.products {
      if was.had_minimums {
        plan.tags.get(sku)?.target() is some(:regular(_) | :held(_, _))
      }
    }
  }
}

// A price that she has just changed is only written over by a sale that's new since the last pass.
pub spec fn leaves_her_edits(was: Ledger, plan: Ledger, catalog: Catalog) -> Bool {
  every sku, product in catalog.products {
    if was.tags.get(sku) is some(before)
        and product.lone_price() is some(found)
        and before.state.shown() != found
        and plan.tags.get(sku)?.planned is some(next) {
      next is :on_sale(regular, sale)
        and regular.cents == found
        and any promotion in plan.in_effect {
          promotion.name == sale.run.name and not was.in_effect.has(promotion)
        }
    }
  }
}

// Later passes leave it too, since it's held or sits out those sales, and stays so until she acts.
pub spec fn remembers_her_edits(
  was: Ledger,
  plan: Ledger,
  catalog: Catalog,
  schedule: [Promotion],
  now: Moment,
) -> Bool {
  every sku, product in catalog.products {
    if was.tags.get(sku) is some(before) and product.lone_price() is some(found) {
      plan.tags.get(sku) is some(tag)
        and if before.state.shown() == found {
          tag.has_followed(before, was.in_effect, schedule)
            and (tag.state is :held(_, _)) == (before.state is :held(_, _))
        } else {
          tag.state is :held(_, _)
            or tag.is_hers(found, was.in_effect + renamed_rows(was.in_effect, schedule), now)
        }
    }
  }
}

// A product that sits out a promotion in `sitting` sits it out under each new name in the plan,
// even if its row is away.
pub spec fn outlasts_renaming(
  was: Ledger,
  sitting: Ledger,
  plan: Ledger,
  schedule: [Promotion],
) -> Bool {
  every sku, before in sitting.tags {
    every earlier in was.in_effect {
      every row in schedule {
        if before.is_sitting_out(earlier)
            and is_renamed(earlier, row, was.in_effect, schedule)
            and row.starts < row.ends {
          plan.tags.get(sku) is some(tag) and tag.is_sitting_out(row)
        }
      }
    }
  }
}

// Once the renamings have been followed, her edits and answers can't undo that.
pub proof fn stays_renamed(
  was: Ledger,
  before: Ledger,
  after: Ledger,
  schedule: [Promotion],
  now: Moment,
) {
  require after.in_effect == was.in_effect + renamed_rows(was.in_effect, schedule)
  require outlasts_renaming(was, before, before, schedule)
  require every sku, tag in after.tags {
    tag.sits_out.is_empty()
      or (before.tags.get(sku) is some(earlier) and tag.sits_out == earlier.sits_out)
      or tag.is_hers(tag.state.shown(), after.in_effect, now)
  }

  claim outlasts_renaming(was, after, after, schedule)
}

// Her edit doesn't cost a product any sale that's still to come, whatever that's called.
pub spec fn joins_later_sales(was: Ledger, plan: Ledger, catalog: Catalog, now: Moment) -> Bool {
  every sku, product in catalog.products {
    if was.tags.get(sku) is some(before)
        and product.lone_price() is some(found)
        and before.state.shown() != found
        and plan.tags.get(sku) is some(tag)
        and tag.state is not :held(_, _) {
      every promotion: Promotion {
        // If the clock has been set back, a sale that has already begun may start after `now`.
        if tag.is_sitting_out(promotion) {
          any begun in was.in_effect { promotion.starts <= max(now, begun.starts) }
        }
      }
    }
  }
}

// With no sale running, each price goes back to the regular one, unless it's on hold.
pub spec fn puts_prices_back(plan: Ledger, catalog: Catalog) -> Bool {
  every sku, _ in catalog.products {
    if plan.in_effect.is_empty() {
      plan.tags.get(sku)?.target() is some(:regular(_) | :held(_, _))
    }
  }
}
