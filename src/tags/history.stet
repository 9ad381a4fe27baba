// The prices that a product has had, and what each counts as if it turns up again in its row.
//
//                             as a lone price   as a regular_price   beside a regular_price
//     its own sale price      held              held                 left over
//     a lookalike             held              hers                 pinned
//     a former or copied one  hers              hers                 left over
//
// Any other reason to hold an amount, or to call it left over, comes first. For instance, it may be
// of two of these kinds, or be another product's present sale price.
part of tags

// Whether this is one of its own sale prices, or will be again once it isn't the regular price.
spec fn Tag.was_on_sale_at(self, cents: Cents) -> Bool {
  (@sale_prices.has(cents) or @kept == cents) and not @lookalikes.has(cents)
}

// This is what the rules mean by a product's own sale price.
pub spec fn Tag.counts_as_own_sale_price(self, cents: Cents) -> Bool {
  @was_on_sale_at(cents) and @state.regular_price()?.cents != cents
}

fn Tag.is_own_sale_price(self, cents: Cents) -> Bool {
  claim result == @counts_as_own_sale_price(cents)

  @sale_prices.has(cents) and not @lookalikes.has(cents)
}

pub spec fn Tag.is_former_or_copied_price(self, cents: Cents) -> Bool { @former_prices.has(cents) }

// Whether this is a regular or sale price that the product has or had, or was left over on its new
// row.
fn Tag.counts_as_left_over(self, cents: Cents) -> Bool {
  @state.regular_price()?.cents == cents or @former_prices.has(cents) or @is_own_sale_price(cents)
}

// An amount that was only a lookalike becomes its own too.
fn Tag.remember_own_sale_price(edit self, own: Cents) {
  proved require @planned is none
  proved require @state.regular_price() is some(regular) and regular.cents != own

  @sale_prices.push_unique(own)
  @lookalikes.retain(cents => cents != own)
}

// A copied price stays left over. It isn't put among the sale prices, which would cause holds.
fn Tag.remember_copied_price(edit self, cents: Cents) {
  proved require @planned is none and @state.regular_price() is not none

  @former_prices.push_unique(cents)
}

// Puts a lone price on hold. If it isn't among its sale prices yet, it's another product's.
fn Tag.hold(edit self, found: Price) {
  proved require @planned is none and @state.regular_price()?.cents != found.cents

  if not @sale_prices.has(found.cents) {
    @sale_prices.push(found.cents)
    @lookalikes.push_unique(found.cents)
  }

  if @suggested?.cents == found.cents { @suggested = none }
  @state = :held(@state.regular_price(), found)
}

// Moves to a state that has this regular price, and remembers any that it replaces. `is_kept` says
// that she has answered `keep`.
fn Tag.set_regular(edit self, regular: Cents, take next: State, is_kept: Bool) {
  require @planned is none
  proved require next.regular_price()?.cents == regular
  proved require next.agrees_with(@sale_prices.filter(cents => cents != regular))

  earlier = @state.regular_price()?.cents
  if earlier != regular {
    if earlier is some(cents) { @former_prices.push_unique(cents) }
    if @kept is some(cents) { @sale_prices.push_unique(cents) }
    @sale_prices.retain(cents => cents != regular)
    @kept = if is_kept { regular } else { none }
    @suggested = none
  }

  @state = next
}

pub spec fn Tag.forgets_no_own_sale_price(self, before: Tag) -> Bool {
  opaque
  every cents: Cents {
    if before.was_on_sale_at(cents) { @was_on_sale_at(cents) }
  }
}

// No sale price is forgotten, but for another product's that she has stated as this one's regular.
pub spec fn Tag.drops_only_a_stated_lookalike(self, before: Tag) -> Bool {
  every cents in before.sale_prices {
    @sale_prices.has(cents)
      or (before.lookalikes.has(cents) and @state.regular_price()?.cents == cents)
  }
}

pub spec fn Tag.forgets_no_former_or_copied_price(self, before: Tag) -> Bool {
  every cents in before.former_prices { @former_prices.has(cents) }
}

spec fn Tag.forgets_no_left_over_price(self, before: Tag) -> Bool {
  opaque
  every cents: Cents {
    if before.counts_as_left_over(cents) { @counts_as_left_over(cents) }
  }
}

// Unlike `forgets_no_own_sale_price`, this doesn't allow for `keep`.
spec fn Tag.sets_no_own_sale_price_aside(self, before: Tag) -> Bool {
  opaque
  every cents: Cents {
    if before.is_own_sale_price(cents) { @is_own_sale_price(cents) }
  }
}
