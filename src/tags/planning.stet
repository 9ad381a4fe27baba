// How a tag plans its next price, and learns whether that reached the product file.
part of tags

// The state that the running promotions call for.
pub fn Tag.wanted(self, item: Item, running: [Promotion]) -> State {
  claim result.regular_price() == @state.regular_price()
  claim if @stands() { result == @state } else { result is :regular(_) | :on_sale(_, _) }

  // A sale price is one promotion's discount on the regular price, and no other promotion beats it.
  claim if result is :on_sale(regular, sale) and not @stands() {
    any promotion in running {
      not @is_sitting_out(promotion)
        and promotion.price_for(item, regular.cents) == sale.cents
        and sale.run.name == promotion.name
        and sale.run.ends == promotion.ends
    }
  }

  claim if not @stands() and @state.regular_price() is some(regular) {
    every promotion in running {
      if not @is_sitting_out(promotion)
          and promotion.price_for(item, regular.cents) is some(cents) {
        result.shown() is some(shown) and shown <= cents
      }
    }
  }

  claim if result is :on_sale(regular, sale) and not @stands() {
    0 < sale.cents < regular.cents and sale.cents >= item.minimum
  }

  if @doubted is not none { return @state }
  regular = match @state {
    :held(_, _) | :pinned(_, _) | :blank(none) => return @state
    :regular(price) | :on_sale(price, _) | :restored(price, _) => price
    :left_over(price, _) | :superseded(price, _) | :blank(some(price)) => price
  }

  joined = running.filter(promotion => not @is_sitting_out(promotion))
  offer = best_offer(joined, item, regular.cents) else return :regular(regular)
  :on_sale(regular, Sale { cents: offer.cents, run: run_of(offer.promotion) })
}

// The state once any save that's under way has landed.
pub spec fn Tag.target(self) -> State { @planned else @state }

// All that planning and settling have to leave alone.
pub spec fn Tag.memory_only_gains_sale_prices(self, before: Tag) -> Bool {
  @sits_out == before.sits_out
    and @doubted == before.doubted
    and @former_prices == before.former_prices
    and every cents in before.sale_prices { @sale_prices.has(cents) }
}

// Whether it has the same regular price, hold and pin as `before`, whatever else is planned.
pub spec fn Tag.is_planned_from(self, before: Tag) -> Bool {
  @memory_only_gains_sale_prices(before)
    and @target().regular_price() == before.target().regular_price()
    and (@target() is :pinned(_, _)) == (before.target() is :pinned(_, _))
    and (if before.state is :regular(_) { @state == before.state })
    and if @stands() or before.stands() { @state == before.state and @planned == before.planned }
}

// Whether it still shows what `before` did, and only has a plan if that's for another price.
pub spec fn Tag.awaits_save(self, before: Tag) -> Bool {
  @memory_only_gains_sale_prices(before)
    and @state.shown() == before.state.shown()
    and if @planned is some(next) { next.shown() != @state.shown() and @state == before.state }
}

// Plans the price that the running promotions call for. A sale price is remembered from now on,
// since even a save that's undone may have been seen by her editor.
pub fn Tag.plan(edit self, item: Item, running: [Promotion]) {
  require @planned is none
  claim @target() == (old self).wanted(item, running)
  claim @awaits_save(old self)
  claim @is_planned_from(old self)
  claim @forgets_no_left_over_price(old self) and @sets_no_own_sale_price_aside(old self)
  claim @forgets_no_own_sale_price(old self)
  claim if @target() is :on_sale(_, sale) { @is_own_sale_price(sale.cents) }

  next = @wanted(item, running)
  if next is :on_sale(_, sale) { @remember_own_sale_price(sale.cents) }
  if next.shown() == @state.shown() { @state = next } else { @planned = next }
}

pub fn Tag.settle(edit self, has_landed: Bool) {
  claim @state == if has_landed { old @planned else old @state } else { old @state }
  claim @planned is none and @sale_prices == old @sale_prices and @sits_out == old @sits_out

  if has_landed and @planned is some(next) { @state = next }
  @planned = none
}
