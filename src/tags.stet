// What's remembered about one product's price. The parts in tags/ have the ways that it changes.
import json { Json }
import ./money { Cents, Price }
import ./promotions { Item, Promotion, best_offer }
import ./renamings { Renaming, is_renamed, new_name }

part tags/history
part tags/runs
part tags/renaming
part tags/lone_prices
part tags/stated_prices
part tags/answers
part tags/planning

// One run of a promotion. Its end tells it from a later promotion that reuses the name.
pub data Run { name: Text, ends: Moment }

pub data Sale { cents: Cents, run: Run }

// What the price in the product file stands for.
pub type State =
  | regular(Price)
  | on_sale(regular: Price, Sale)
  | held(regular: Price?, found: Price)       // It looks like a sale price, but may be hers.
  | restored(regular: Price, found: Price)    // It was held, and she has answered `restore`.
  | pinned(regular: Price?, cents: Cents)     // She typed it beside a regular_price.
  | left_over(regular: Price, cents: Cents)   // It's an old or copied price, beside one.
  | superseded(regular: Price, cents: Cents)  // She has unpinned it, or changed regular_price.
  | blank(regular: Price?)

// The ledger keeps the names that these were first saved under.
pub State is Json {
  restored as "leftover"
  left_over as "stale"
  superseded as "outdated"
}

pub fn State.regular_price(self) -> Price? {
  match self {
    :regular(regular) | :on_sale(regular, _) | :restored(regular, _) => regular
    :left_over(regular, _) | :superseded(regular, _) => regular
    :held(regular, _) | :pinned(regular, _) | :blank(regular) => regular
  }
}

pub fn State.shown(self) -> Cents? {
  match self {
    :regular(price) | :held(_, price) | :restored(_, price) => price.cents
    :on_sale(_, sale) => sale.cents
    :pinned(_, cents) | :left_over(_, cents) | :superseded(_, cents) => cents
    :blank(_) => none
  }
}

fn State.agrees_with(self, sale_prices: [Cents]) -> Bool {
  if @regular_price() is some(regular) and sale_prices.has(regular.cents) { return false }
  match self {
    :on_sale(_, sale) => sale_prices.has(sale.cents)
    :held(_, found) | :restored(_, found) => sale_prices.has(found.cents)
    :regular(_) | :pinned(_, _) | :left_over(_, _) | :superseded(_, _) | :blank(_) => true
  }
}

// To learn what an amount has been to a product, ask the functions in tags/history.stet, which put
// the private fields together. Each field has the name that it's saved under, since renaming one
// with `as` would change the message about a damaged ledger.
pub type Tag {
  pub readonly state: State,
  // The state once the save that's under way has landed.
  pub readonly planned: State? = none,
  // All that some copy of the file may still show for it: its own, and its `lookalikes`.
  pub readonly sale_prices: List<Cents> = [],
  // The runs so far, when she last set the price.
  pub readonly sits_out: List<Run> = [],
  // Its earlier regular prices, and any copied price that its row arrived with beside a
  // regular_price. Both count as left over if they come back, and neither causes a hold.
  former_prices: List<Cents> = [],
  // Edits that were only held for being another product's sale price.
  lookalikes: List<Cents> = [],
  // A regular_price that looks like one of its sale prices.
  pub readonly doubted: Price? = none,
  // Whether its row is known to have had no regular_price.
  pub readonly is_unstated: Bool = false,
  // A sale price that's set aside, since `keep` has made it the regular one.
  kept: Cents? = none,
  // What `restore` offers for a new row that was held.
  pub readonly suggested: Price? = none,
}
  // The regular price is never among the sale prices, and one that's on sale or held is.
  claim @state.agrees_with(@sale_prices)
  claim if @planned is some(next) { next.agrees_with(@sale_prices) and next is not :blank(_) }

  // A kept amount is only set aside for as long as it's the regular price.
  claim if @kept is some(cents) {
    @state.regular_price()?.cents == cents
      and if @planned is some(next) { next.regular_price()?.cents == cents }
  }

  // A suggestion is only for a product with no regular price, and is never one of its sale prices.
  claim if @suggested is some(price) {
    @state.regular_price() is none and @planned is none and not @sale_prices.has(price.cents)
  }

  // Only a hold can keep a blank price from being filled in.
  claim if @state is :blank(none) { @doubted is not none }

  // A regular price is only unknown if it never had one.
  claim if @state.regular_price() is none { @former_prices.is_empty() }
  claim if @planned is some(next) and next.regular_price() is none { @former_prices.is_empty() }

pub Tag is Json { omits_defaults = true }

// The regular price that `restore` would give it.
pub fn Tag.likely_regular(self) -> Price? { @state.regular_price() else @suggested }

pub fn Tag.is_held(self) -> Bool { @state is :held(_, _) or @doubted is not none }

// Whether no pass may change its price.
pub spec fn Tag.stands(self) -> Bool { @is_held() or @state is :pinned(_, _) }

// The amount that it goes by, or will if she accepts its regular_price.
pub spec fn Tag.basis(self) -> Price? {
  @doubted else if @state is :held(_, _) { none } else { @state.regular_price() }
}
