// How a tag takes in a row that has no regular_price.
part of tags

pub fn Tag.new(regular: Price) -> Tag { Tag { state: :regular(regular), is_unstated: true } }

// For a new row that seems to be a copy of a product that was on sale.
pub fn Tag.new_held(found: Price, likely_regular: Price?) -> Tag {
  suggested = if likely_regular?.cents == found.cents { none } else { likely_regular }
  Tag { state: :held(none, found), sale_prices: [found.cents], is_unstated: true, suggested }
}

// Whether this price is the regular one, and sits out these promotions and no others.
pub spec fn Tag.is_hers(self, cents: Cents?, in_effect: [Promotion], now: Moment) -> Bool {
  @state is :regular(price) and price.cents == cents and @sits_out_just(in_effect, now)
}

// What seeing `found` in the file has to make of the tag `before`. A price that hasn't changed
// means what it did, one that looks like a sale price is held, and any other is hers.
pub spec fn Tag.has_taken_in(
  self,
  before: Tag,
  found: Cents,
  in_effect: [Promotion],
  now: Moment,
  is_present_sale_price: Bool,
) -> Bool {
  regular = before.state.regular_price()
  if found == before.state.shown() {
    @sits_out == before.sits_out
      and @suggested == before.suggested
      and if before.state is :regular(_) {
        @state is :regular(price) and price.cents == found
      } else {
        @state == before.state
      }
  } else if before.sale_prices.has(found) or (is_present_sale_price and regular?.cents != found) {
    @sits_out == before.sits_out
      and @state is :held(held, _)
      and held == regular
      and (@suggested is none or @suggested == before.suggested)
  } else {
    @is_hers(found, in_effect, now)
  }
}

// Takes in the price of a row with no regular_price. `in_effect` is what had been applied before
// she could have edited it, and `is_present_sale_price` says that some product is on sale at it.
pub fn Tag.observe(
  edit self,
  found: Price,
  in_effect: [Promotion],
  now: Moment,
  is_present_sale_price: Bool,
) {
  require @planned is none
  claim @state.shown() == found.cents and @planned is none and @doubted is none
  claim @last_stated() is none
  claim @has_taken_in(old self, found.cents, in_effect, now, is_present_sale_price)

  // Seeing a sale price never changes the regular price, and no sale price is forgotten.
  claim if is_present_sale_price or (old @sale_prices).has(found.cents) {
    @state.regular_price()?.cents == (old @state).regular_price()?.cents
  }

  claim every cents in old @sale_prices { @sale_prices.has(cents) }
  claim @forgets_no_former_or_copied_price(old self)
  claim @forgets_no_left_over_price(old self) and @sets_no_own_sale_price_aside(old self)
  claim @forgets_no_own_sale_price(old self)

  regular = @state.regular_price()?.cents
  if found.cents == @state.shown() {
    // A spreadsheet may respell 20.00 as 20, which isn't an edit.
    if @state is :regular(_) { @state = :regular(found) }
  } else if @sale_prices.has(found.cents) or (is_present_sale_price and regular != found.cents) {
    @hold(found)
  } else {
    @set_regular(found.cents, :regular(found), is_kept: false)
    @sits_out = in_effect.map(promotion => run_so_far(promotion, now))
  }

  @doubted = none
  @is_unstated = true
}

fn observed(
  take tag: Tag,
  found: Price,
  in_effect: [Promotion],
  now: Moment,
  is_present_sale_price: Bool,
) -> Tag {
  require tag.planned is none

  tag.observe(found, in_effect, now, is_present_sale_price)
  tag
}

// Whatever she types, and whichever of the sales then end, her price is the one that's wanted.
pub proof fn ending_sales_leaves_her_price(
  tag: Tag,
  typed: Price,
  is_present_sale_price: Bool,
  item: Item,
  in_effect: [Promotion],
  now: Moment,
  remaining: [Promotion],
) {
  require tag.planned is none, typed.cents != tag.state.shown()
  require every promotion in remaining {
    in_effect.has(promotion) and promotion.starts < promotion.ends
  }

  claim observed(tag, typed, in_effect, now, is_present_sale_price).wanted(item, remaining).shown()
    == typed.cents
}
