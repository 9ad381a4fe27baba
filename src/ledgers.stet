// All that the program remembers about a shop's prices.
import ./money { Cents, Price }
import ./products { Amounts, Catalog, NewPrice, Product }
import ./promotions { Promotion }
import ./renamings { find_renamings, is_renamed, renamed_rows }
import ./tags { Answer, State, Tag, is_same_run }

pub data Ledger {
  // By SKU. A tag outlives its row, which may be pasted back with a sale price still in it.
  tags: Map<Text, Tag> = Map(),
  in_effect: List<Promotion> = [],  // what was running when prices were last planned
  had_minimums: Bool = false,       // whether the minimum's column was filled when it was last seen
}

// The first ledger. Planning for no sale keeps a row at its regular_price from counting as left
// over, and the plan is then dropped, since `init` writes no price.
pub fn Ledger.new(catalog: Catalog, now: Moment) -> Ledger {
  var ledger = Ledger {}
  _ = ledger.observe(catalog, now)
  ledger.plan(catalog, [])
  _ = ledger.settle(has_landed: false)
  ledger
}

// What a product's cells had after its row was last usable.
pub fn Ledger.last_amounts(self, sku: Str) -> Amounts {
  tag = @tags.get(sku) else return Amounts {}
  Amounts { price: tag.state.shown(), stated: tag.last_stated() }
}

// A change to one product's price, by her or by the program.
pub data Change { sku: Text, before: State, after: State }

// A price that comes back within this time of its sale's end isn't called late.
const punctual = 1m

pub fn Change.is_late(self, now: Moment) -> Bool {
  @before is :on_sale(_, sale) and now - sale.run.ends > punctual
}

// Sale prices that may have been copied to another row, each with the regular price behind it,
// unless that's unknown or differs between products.
type Suspects { regular_prices: Map<Cents, Price?> = Map() }

fn Suspects.add(edit self, cents: Cents, source: Tag) {
  claim every other: Cents {
    @regular_prices.has(other) == (other == cents or (old @regular_prices).has(other))
  }

  regular = source.likely_regular()
  edit agreed = @regular_prices.get_or_insert(cents, regular)
  if agreed?.cents != regular?.cents { agreed = none }
}

fn Suspects.add_all(edit self, source: Tag) {
  claim every cents: Cents {
    @regular_prices.has(cents)
      == (source.sale_prices.has(cents) or (old @regular_prices).has(cents))
  }

  for cents in source.sale_prices { @add(cents, source) }
}

// Whether she had this in front of her as a product's sale price, as she edited this file.
pub spec fn Ledger.shows_on_sale(self, catalog: Catalog, cents: Cents) -> Bool {
  any sku, tag in @tags {
    is_visible(tag, catalog.products.get(sku), @in_effect, cents)
  }
}

// A row that has gone was in front of her too, if its sale was still in effect.
spec fn is_visible(tag: Tag, row: Product?, in_effect: [Promotion], cents: Cents) -> Bool {
  (row is some(product) and product.shown() == cents and tag.sale_prices.has(cents))
    or (tag.state is :on_sale(_, sale)
      and sale.cents == cents
      and (row is not none or in_effect.any(promotion => promotion.name == sale.run.name)))
}

// Whether this was ever the sale price of a row that has gone.
spec fn Ledger.vanished_with(self, catalog: Catalog, cents: Cents) -> Bool {
  any sku, tag in @tags { not catalog.products.has(sku) and tag.sale_prices.has(cents) }
}

// Whether this was ever any product's sale price.
pub spec fn Ledger.once_showed(self, cents: Cents) -> Bool {
  any _, tag in @tags { tag.sale_prices.has(cents) }
}

// Whether each product still knows every amount that it had been on sale at.
pub spec fn Ledger.forgets_no_own_sale_price(self, before: Ledger) -> Bool {
  opaque
  every sku, earlier in before.tags {
    @tags.get(sku) is some(tag) and tag.forgets_no_own_sale_price(earlier)
  }
}

fn Ledger.past_sale_prices(self) -> Set<Cents> {
  claim every cents: Cents { result.has(cents) == @once_showed(cents) }

  var prices = Set<Cents>()
  for _, tag in @tags { prices.extend(tag.sale_prices) }
  prices
}

fn Ledger.visible_sale_prices(self, catalog: Catalog) -> Suspects {
  claim every cents: Cents {
    result.regular_prices.has(cents) == @shows_on_sale(catalog, cents)
  }

  var suspects = Suspects {}
  for sku, tag in @tags {
    row = catalog.products.get(sku)
    if row is some(product) and product.shown() is some(cents) and tag.sale_prices.has(cents) {
      suspects.add(cents, tag)
    }

    :on_sale(_, sale) = tag.state else continue
    if row is not none or @in_effect.any(promotion => promotion.name == sale.run.name) {
      suspects.add(sale.cents, tag)
    }
  }

  suspects
}

// A new row may also be a vanished one under another SKU, at any sale price that it ever had.
fn Ledger.with_vanished_sale_prices(self, visible: Suspects, catalog: Catalog) -> Suspects {
  claim every cents: Cents {
    result.regular_prices.has(cents)
      == (visible.regular_prices.has(cents) or @vanished_with(catalog, cents))
  }

  var suspects = copy visible
  for sku, tag in @tags {
    if catalog.products.has(sku) { continue }
    suspects.add_all(tag)
  }

  suspects
}

// What following the renamings has to make of the ledger `was`.
pub spec fn Ledger.has_followed_renamings(self, was: Ledger, schedule: [Promotion]) -> Bool {
  @had_minimums == was.had_minimums
    and @in_effect == was.in_effect + renamed_rows(was.in_effect, schedule)
    and (every sku: Text { @tags.has(sku) == was.tags.has(sku) })
    and (every sku, before in was.tags {
      @tags.get(sku) is some(tag)
        and tag.differs_in_no_price(before, @in_effect)
        and tag.has_followed(before, was.in_effect, schedule)
    })
    // No price stops looking like a sale price.
    and @forgets_no_own_sale_price(was)
    and (every cents: Cents { @once_showed(cents) == was.once_showed(cents) })
    and every catalog: Catalog {
      every cents: Cents {
        if was.shows_on_sale(catalog, cents) { @shows_on_sale(catalog, cents) }
      }
    }
}

// Takes in the promotions that she has renamed. From here on their rows count as having been in
// effect, so this comes before her edits and answers, which then sit them out.
pub fn Ledger.follow_renamings(edit self, schedule: [Promotion]) {
  claim @has_followed_renamings(old self, schedule)

  renamings = find_renamings(@in_effect, schedule)
  prove every renaming in renamings {
    any earlier in @in_effect { is_renamed(earlier, renaming.row, @in_effect, schedule) }
  }

  prove every row in schedule {
    if any earlier in @in_effect { is_renamed(earlier, row, @in_effect, schedule) } {
      any renaming in renamings { renaming.row == row }
    }
  }

  if renamings.is_empty() { return }
  for _, edit tag in @tags { tag.follow_renamings(@in_effect, renamings) }
  @in_effect.append(renamings.map(renaming => renaming.row))
}

// The sale prices that she may have copied into a row, as they were before any row was taken in.
data Copyable {
  into_known_rows: Suspects,  // the present ones, which she had in front of her
  into_new_rows: Set<Cents>,  // any product's, at any time
  // Only these are traced to a regular price, since an older one may be a coincidence.
  traced_for_new_rows: Suspects,
}

fn Ledger.copyable_prices(self, catalog: Catalog) -> Copyable {
  visible = @visible_sale_prices(catalog)
  traced_for_new_rows = @with_vanished_sale_prices(visible, catalog)
  Copyable { into_known_rows: visible, into_new_rows: @past_sale_prices(), traced_for_new_rows }
}

fn tag_for_new_row(product: Product, copyable: Copyable) -> Tag {
  was_ever_sale_price = product.shown() is some(cents) and copyable.into_new_rows.has(cents)
  if product.stated is some(stated) {
    return Tag.new_stated(stated, product.shown(), was_ever_sale_price)
  }

  found = product.price else never
  if not was_ever_sale_price { return Tag(found) }
  Tag.new_held(found, copyable.traced_for_new_rows.regular_prices.get(found.cents) else none)
}

// Returns the state that it was in, if the row has no regular_price and she has changed its price.
fn observe_known_row(
  edit tag: Tag,
  product: Product,
  copyable: Copyable,
  in_effect: [Promotion],
  now: Moment,
) -> State? {
  if product.stated is some(stated) {
    tag.observe_stated(stated, product.price)
    return none
  }

  found = product.price else never
  before = copy tag.state
  is_present_sale_price = copyable.into_known_rows.regular_prices.has(found.cents)
  tag.observe(found, in_effect, now, is_present_sale_price)
  if before.shown() == found.cents { none } else { before }
}

// Whether `tag` is what seeing this row has to leave.
pub spec fn Ledger.makes_of_row(
  self,
  catalog: Catalog,
  sku: Text,
  product: Product,
  now: Moment,
  tag: Tag,
) -> Bool {
  opaque
  was_ever_sale_price = product.shown() is some(cents) and @once_showed(cents)
  tag.state.shown() == product.shown()
    and tag.planned is none
    and match (@tags.get(sku), product.stated, product.price) {
      // A row with a regular_price goes by that.
      (some(before), some(stated), _) => tag.has_taken_in_stated(before, stated, product.shown())
      (none, some(stated), _) => tag == Tag.new_stated(stated, product.shown(), was_ever_sale_price)
      // A changed price is held if it looks like a sale price, and otherwise it's hers.
      (some(before), none, some(found)) => tag.doubted is none
        and tag.has_taken_in(
          before,
          found.cents,
          @in_effect,
          now,
          @shows_on_sale(catalog, found.cents),
        )
      // A new row is held if it looks like a copy, and otherwise it's free to join the sales.
      (none, none, some(found)) => tag.doubted is none
        and tag.sits_out.is_empty()
        and if was_ever_sale_price {
          tag.state is :held(none, _)
        } else {
          tag.state == :regular(found)
        }
      (_, none, none) => false
    }
}

// What seeing the product file has to make of the ledger `was`.
pub spec fn Ledger.has_observed(self, was: Ledger, catalog: Catalog, now: Moment) -> Bool {
  @in_effect == was.in_effect
    and @had_minimums == (catalog.minimums is :filled | :lost)
    // Each row has a tag that agrees with it, and a row that has gone keeps the one that it had.
    and (every sku, product in catalog.products {
      @tags.get(sku) is some(tag) and was.makes_of_row(catalog, sku, product, now, tag)
    })
    and (every sku: Text {
      catalog.products.has(sku) or @tags.get(sku) == was.tags.get(sku)
    })
    // This repeats part of `makes_of_row`, which is opaque, so that the prover needn't open it.
    and (every sku, product in catalog.products {
      @tags.get(sku) is some(tag)
        and tag.state.shown() == product.shown()
        and tag.planned is none
        and if product.stated is none { tag.doubted is none }
    })
    // No price is forgotten.
    and @forgets_no_own_sale_price(was)
    and (every sku, before in was.tags {
      @tags.get(sku) is some(tag)
        and tag.drops_only_a_stated_lookalike(before)
        and tag.forgets_no_former_or_copied_price(before)
    })
    and every sku, product in catalog.products {
      if product.stated is none and was.tags.get(sku) is some(before) {
        @tags.get(sku) is some(tag)
          and every cents in before.sale_prices { tag.sale_prices.has(cents) }
      }
    }
}

// Takes in the product file as it is now, and returns the prices that she has changed.
pub fn Ledger.observe(edit self, catalog: Catalog, now: Moment) -> List<Change> {
  claim @has_observed(old self, catalog, now)

  copyable = @copyable_prices(catalog)
  var edits = List<Change>()
  for sku, product in catalog.products {
    invariant every other: Text {
      (catalog.products.has(other) and not _rest.has(other))
        or @tags.get(other) == (old @tags).get(other)
    }

    invariant every other, row in catalog.products {
      _rest.has(other)
        or (@tags.get(other) is some(tag)
          and (old self).makes_of_row(catalog, other, row, now, tag))
    }

    invariant every other, earlier in old @tags {
      @tags.get(other) is some(tag)
        and tag.drops_only_a_stated_lookalike(earlier)
        and tag.forgets_no_former_or_copied_price(earlier)
    }

    if edit @tags.get(sku) is some(tag) {
      if observe_known_row(edit tag, product, copyable, @in_effect, now) is some(before) {
        edits.push(Change { sku, before, after: tag.state })
      }
    } else {
      @tags[sku] = tag_for_new_row(product, copyable)
    }
  }

  @had_minimums = catalog.minimums is :filled | :lost
  edits
}

// The running sales that leave alone a price that she has just changed.
pub fn Ledger.sat_out_by_edits(self, running: [Promotion]) -> List<Promotion> {
  running.filter(promotion => @in_effect.any(earlier => is_same_run(earlier, promotion)))
}

// The pinned prices, by SKU.
pub fn Ledger.pins(self) -> Map<Text, Cents> {
  var pins = Map<Text, Cents>()
  for sku, tag in @tags {
    if tag.state is :pinned(_, cents) { pins[sku] = cents }
  }

  pins
}

// Takes her answer about a product that has been observed, and returns false if it doesn't apply.
pub fn Ledger.answer(edit self, sku: Str, answer: Answer, now: Moment) -> Bool {
  claim @in_effect == old @in_effect and @had_minimums == old @had_minimums
  claim every other: Text { other == sku or @tags.get(other) == (old @tags).get(other) }
  claim @forgets_no_own_sale_price(old self)
  claim (old @tags).get(sku) is some(before)
    and @tags.get(sku) is some(tag)
    and tag.keeps_basis_and_pin(before, answer)
    and tag.forgets_no_former_or_copied_price(before)
    and tag.has_regular_price_allowed_by(before, answer)
    and tag.state.shown() == before.state.shown()
    and result == before.can_heed(answer, @in_effect)
    and if result { tag.has_heeded(before, answer, @in_effect, now) } else { tag == before }

  edit tag = @tags.get(sku) else panic("an observed product has a tag")
  tag.answer(answer, @in_effect, now)
}

// What taking one answer, for any of the rows, has to make of the ledger `was`.
pub spec fn Ledger.has_taken_answer(
  self,
  was: Ledger,
  catalog: Catalog,
  answer: Answer,
  now: Moment,
) -> Bool {
  @in_effect == was.in_effect
    and @had_minimums == was.had_minimums
    and @forgets_no_own_sale_price(was)
    and (every sku: Text {
      catalog.products.has(sku) or @tags.get(sku) == was.tags.get(sku)
    })
    // No answer changes what the file is believed to show, and only `keep` changes a known regular
    // price.
    and (every sku, before in was.tags {
      @tags.get(sku) is some(tag)
        and tag.state.shown() == before.state.shown()
        and tag.planned == before.planned
        and tag.keeps_basis_and_pin(before, answer)
        and tag.forgets_no_former_or_copied_price(before)
        and tag.has_regular_price_allowed_by(before, answer)
    })
    // Only `rejoin` lets a sale that was in effect discount a price that was sitting it out.
    and every sku, tag in @tags {
      was.tags.get(sku) is some(before)
        and (tag.sits_out == before.sits_out
          or tag.is_hers(tag.state.shown(), @in_effect, now)
          or (before.doubted is not none and tag.sits_out_just(@in_effect, now))
          or (answer is :rejoin and tag.sits_out.is_empty()))
    }
}

// What planning has to make of the ledger `was`.
pub spec fn Ledger.has_planned(self, was: Ledger, catalog: Catalog, running: [Promotion]) -> Bool {
  @in_effect == running
    and @had_minimums == was.had_minimums
    and @forgets_no_own_sale_price(was)
    and (every sku: Text {
      catalog.products.has(sku) or @tags.get(sku) == was.tags.get(sku)
    })
    and (every sku: Text { @tags.has(sku) == was.tags.has(sku) })
    and (every sku, before in was.tags {
      @tags.get(sku) is some(tag) and tag.is_planned_from(before)
    })
    // Each row gets what the promotions call for, given its own record, category, size and minimum.
    and (every sku, product in catalog.products {
      was.tags.get(sku) is some(before)
        and @tags.get(sku) is some(tag)
        and tag.target() == before.wanted(product.item, running)
    })
    and every sku, _ in catalog.products {
      was.tags.get(sku) is some(before) and @tags.get(sku) is some(tag) and tag.awaits_save(before)
    }
}

// Plans every price in a catalog that has been observed.
pub fn Ledger.plan(edit self, catalog: Catalog, running: [Promotion]) {
  claim @has_planned(old self, catalog, running)

  for sku, product in catalog.products {
    invariant every other: Text {
      (catalog.products.has(other) and not _rest.has(other))
        or @tags.get(other) == (old @tags).get(other)
    }

    invariant every other, row in catalog.products {
      _rest.has(other)
        or ((old @tags).get(other) is some(before)
          and @tags.get(other) is some(done)
          and done.target() == before.wanted(row.item, running))
    }

    invariant every other, _ in catalog.products {
      _rest.has(other)
        or ((old @tags).get(other) is some(before)
          and @tags.get(other) is some(done)
          and done.awaits_save(before))
    }

    edit tag = @tags.get(sku) else panic("an observed product has a tag")
    prove (old @tags).get(sku) == tag
    tag.plan(product.item, running)
  }

  @in_effect = running
}

// What has to be written to the product file, by SKU.
pub fn Ledger.planned_prices(self) -> Map<Text, NewPrice> {
  // Just the planned prices are written, and a regular one as she spelled it.
  claim every sku: Text {
    match @tags.get(sku)?.planned {
      none => not result.has(sku)
      some(:regular(price)) => result.get(sku) == :exactly(price)
      some(next) => next.shown() is some(cents) and result.get(sku) == :amount(cents)
    }
  }

  var prices = Map<Text, NewPrice>()
  for sku, tag in @tags {
    next = tag.planned else continue
    cents = next.shown() else panic("a blank price is never planned")
    prices[sku] = if next is :regular(price) { :exactly(price) } else { :amount(cents) }
  }

  prices
}

// Records whether the planned prices reached the product file, and returns those that did.
pub fn Ledger.settle(edit self, has_landed: Bool) -> List<Change> {
  claim @in_effect == old @in_effect and @had_minimums == old @had_minimums
  claim every sku: Text { @tags.has(sku) == (old @tags).has(sku) }
  claim every sku, before in old @tags {
    @tags.get(sku) is some(tag)
      and tag.state == if has_landed { before.target() } else { before.state }
      and tag.planned is none
      and tag.memory_only_gains_sale_prices(before)
  }

  // The changes that she's told of are the ones that landed.
  claim every change in result {
    has_landed
      and (old @tags).get(change.sku) is some(before)
      and before.state == change.before
      and before.planned == change.after
  }

  claim every sku, before in old @tags {
    if has_landed and before.planned is not none {
      any change in result { change.sku == sku }
    }
  }

  var changes = List<Change>()
  for sku, edit tag in @tags {
    if has_landed and tag.planned is some(after) {
      changes.push(Change { sku, before: tag.state, after })
    }

    tag.settle(has_landed)
  }

  changes
}
