// How a tag takes in a row that has a regular_price.
part of tags

// For a new row that has a regular_price. `was_ever_sale_price` says that `found` was any
// product's, at any time.
pub fn Tag.new_stated(stated: Price, found: Cents?, was_ever_sale_price: Bool) -> Tag {
  claim if was_ever_sale_price and found is some(cents) { result.counts_as_left_over(cents) }
  claim result.sale_prices.is_empty()

  state: State = match found {
    none => :blank(stated)
    some(cents) if was_ever_sale_price or cents == stated.cents => :left_over(stated, cents)
    some(cents) => :pinned(stated, cents)
  }

  var tag = Tag { state }
  if tag.state is :left_over(_, cents) and cents != stated.cents {
    tag.remember_copied_price(cents)
  }

  tag
}

// What its regular_price cell had. An earlier version's tag doesn't say whether that was blank, so
// it's taken to have been filled, which lets no cut go unseen.
pub fn Tag.last_stated(self) -> Cents? {
  if @is_unstated { none } else { (@doubted else @state.regular_price())?.cents }
}

// Whether this amount in regular_price puts the product on hold, or keeps it there.
fn Tag.doubts(self, cents: Cents) -> Bool {
  @is_own_sale_price(cents)
    or (@state is :held(_, found) and found.cents == cents)
    or @doubted?.cents == cents
}

// What the same price stands for, once she has stated this regular price.
fn State.restated(self, regular: Price) -> State {
  match self {
    :pinned(_, cents) => :pinned(regular, cents)
    :left_over(_, cents) => :left_over(regular, cents)
    :blank(_) => :blank(regular)
    _ if @shown() == regular.cents => :regular(regular)
    :on_sale(_, sale) => :on_sale(regular, sale)
    :held(_, found) | :restored(_, found) => :left_over(regular, found.cents)
    :regular(Price { cents, .. }) | :superseded(_, cents) => :superseded(regular, cents)
  }
}

fn Tag.accept(edit self, stated: Price, is_kept: Bool) {
  require @planned is none

  before = copy @state
  @set_regular(stated.cents, before.restated(stated), is_kept)
  @doubted = none
  if before is :held(_, found) and not @counts_as_left_over(found.cents) {
    @state = :pinned(stated, found.cents)
  }
}

// What a price that has changed stands for, in a row that has a regular_price.
fn Tag.state_for_edit(self, cell: Price?) -> State {
  found = cell else return :blank(@state.regular_price())
  match @state.regular_price() {
    some(regular) if @counts_as_left_over(found.cents) => :left_over(regular, found.cents)
    none if @is_own_sale_price(found.cents) => :held(none, found)
    regular => :pinned(regular, found.cents)
  }
}

// What seeing a row with a regular_price has to make of the tag `before`.
pub spec fn Tag.has_taken_in_stated(self, before: Tag, stated: Price, found: Cents?) -> Bool {
  @basis() == stated
    and @sits_out == before.sits_out
    and @is_held() == before.doubts(stated.cents)
    and (if @is_held() { @state.regular_price() == before.state.regular_price() })
    and if found is some(cents)
        and (cents != before.state.shown() or (before.state is :held(_, _) and not @is_held())) {
          (@state is :pinned(_, _))
            != (before.counts_as_left_over(cents) or @state.regular_price()?.cents == cents)
        } else {
          (@state is :pinned(_, _)) == (before.state is :pinned(_, _) and found is not none)
        }
}

// Takes in a row that has a regular_price.
pub fn Tag.observe_stated(edit self, stated: Price, found: Price?) {
  require @planned is none
  claim @state.shown() == found?.cents and @planned is none
  claim @last_stated() == stated.cents
  claim @has_taken_in_stated(old self, stated, found?.cents)
  claim @drops_only_a_stated_lookalike(old self) and @forgets_no_own_sale_price(old self)
  claim @forgets_no_former_or_copied_price(old self)
  claim @forgets_no_left_over_price(old self) and @sets_no_own_sale_price_aside(old self)

  if @doubts(stated.cents) { @doubted = stated } else { @accept(stated, is_kept: false) }
  if found?.cents != @state.shown() { @state = @state_for_edit(found) }
  @is_unstated = false
}
