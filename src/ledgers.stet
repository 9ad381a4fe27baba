// All that the program remembers about a shop's prices.
import ./money { Cents, Price }
import ./products { Catalog, NewPrice }
import ./promotions { Promotion }
import ./tags { State, Tag }

pub data Ledger {
  // By SKU. A tag outlives its row, which may be pasted back with a sale price still in it.
  tags: Map<Text, Tag> = Map(),
  in_effect: List<Promotion> = [],  // what was running when prices were last planned
}

// A change to one product's price, by her or by the program.
pub data Change { sku: Text, before: State, after: State }

// Sale prices that may have been copied to another row, each with the regular price behind it,
// unless that's unknown or differs between products.
type Suspects { regular_prices: Map<Cents, Price?> = Map() }

fn Suspects.add(edit self, cents: Cents, source: Tag) {
  regular = source.state.regular_price()
  edit agreed = @regular_prices.get_or_insert(cents, regular)
  if agreed?.cents != regular?.cents { agreed = none }
}

// The sale prices that she had in front of her as she edited this file.
fn Ledger.visible_sale_prices(self, catalog: Catalog) -> Suspects {
  var suspects = Suspects {}
  for sku, tag in @tags {
    found = catalog.products.get(sku)?.price.cents
    if found is some(cents) and tag.sale_prices.has(cents) { suspects.add(cents, tag) }

    :on_sale(_, sale) = tag.state else continue
    if found is not none or @in_effect.any(promotion => promotion.name == sale.run.name) {
      suspects.add(sale.cents, tag)
    }
  }

  suspects
}

// Takes in the product file as it is now, and returns the prices that she has changed.
pub fn Ledger.observe(edit self, catalog: Catalog) -> List<Change> {
  visible = @visible_sale_prices(catalog)

  // A new row may also be a vanished one under another SKU, at any sale price that it ever had.
  var inherited = copy visible
  for sku, tag in @tags {
    if catalog.products.has(sku) { continue }
    for cents in tag.sale_prices { inherited.add(cents, tag) }
  }

  var edits = List<Change>()
  for sku, product in catalog.products {
    found = product.price
    if edit @tags.get(sku) is some(tag) {
      before = copy tag.state
      tag.observe(found, @in_effect, looks_copied: visible.regular_prices.has(found.cents))
      if before.shown() != found.cents { edits.push(Change { sku, before, after: tag.state }) }
    } else if inherited.regular_prices.get(found.cents) is some(likely_regular) {
      @tags[sku] = Tag.new_held(found, likely_regular)
    } else {
      @tags[sku] = Tag(found)
    }
  }

  edits
}

// Plans every price in a catalog that has been observed.
pub fn Ledger.plan(edit self, catalog: Catalog, running: [Promotion]) {
  for sku, product in catalog.products {
    edit tag = @tags.get(sku) else panic("an observed product has a tag")
    tag.plan(product.item, running)
  }

  @in_effect = running
}

// What has to be written to the product file, by SKU.
pub fn Ledger.planned_prices(self) -> Map<Text, NewPrice> {
  var prices = Map<Text, NewPrice>()
  for sku, tag in @tags {
    next = tag.planned else continue
    prices[sku] = if next is :regular(price) { :exactly(price) } else { :amount(next.shown()) }
  }

  prices
}

// Records whether the planned prices reached the product file, and returns those that did.
pub fn Ledger.settle(edit self, has_landed: Bool) -> List<Change> {
  var changes = List<Change>()
  for sku, edit tag in @tags {
    if has_landed and tag.planned is some(after) {
      changes.push(Change { sku, before: tag.state, after })
    }

    tag.settle(has_landed)
  }

  changes
}
