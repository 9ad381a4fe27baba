// How a tag takes her answers.
part of tags

// What she can say about a product.
pub type Answer =
  | keep     // The held price, or the doubted regular_price, is hers.
  | restore  // The held price is left over from a sale.
  | rejoin   // The promotions that it sits out may discount her price.
  | unpin    // The pinned price gives way to the regular or sale price.

pub spec fn Tag.can_heed(self, answer: Answer, in_effect: [Promotion]) -> Bool {
  match answer {
    :keep => @is_held()
    :restore => @state is :held(_, _) and @likely_regular() is not none and @doubted is none
    :rejoin => any promotion in in_effect { @is_sitting_out(promotion) }
    :unpin => @state is :pinned(some(_), _)
  }
}

// What an answer has to make of the tag `before`, if it applies.
pub spec fn Tag.has_heeded(
  self,
  before: Tag,
  answer: Answer,
  in_effect: [Promotion],
  now: Moment,
) -> Bool {
  match answer {
    :keep if before.doubted is some(stated) =>
      @state.regular_price() == stated and not @is_held() and @sits_out_just(in_effect, now)
    :keep => @is_hers(before.state.shown(), in_effect, now)
    :restore => @state is :restored(regular, _)
      and regular == before.likely_regular()
      and @memory_only_gains_sale_prices(before)
    :rejoin =>
      @state == before.state and @sale_prices == before.sale_prices and @sits_out.is_empty()
    :unpin => @state is :superseded(regular, _)
      and regular == before.state.regular_price()
      and @memory_only_gains_sale_prices(before)
  }
}

// What an answer has to leave alone, of her regular_price and her pin.
pub spec fn Tag.keeps_basis_and_pin(self, before: Tag, answer: Answer) -> Bool {
  (before.basis() is none or @basis() == before.basis())
    and (@doubted == before.doubted or (answer is :keep and @doubted is none))
    and if before.state is :pinned(_, _) and answer is not :unpin { @state is :pinned(_, _) }
}

// All that an answer may make of the regular price: `keep` takes the amount that was held, and
// `restore` takes up a suggestion.
pub spec fn Tag.has_regular_price_allowed_by(self, before: Tag, answer: Answer) -> Bool {
  regular = @state.regular_price()
  (regular == before.state.regular_price()
      and @suggested == before.suggested
      and @doubted == before.doubted
      and (before.is_held() or not @is_held()))
    or (before.is_held() and not @is_held() and match answer {
      :keep => regular?.cents == (before.doubted?.cents else before.state.shown())
      :restore => before.doubted is none and before.suggested is some(price) and regular == price
      :rejoin | :unpin => false
    })
}

// Returns false if the answer doesn't apply to this product.
pub fn Tag.answer(edit self, answer: Answer, in_effect: [Promotion], now: Moment) -> Bool {
  require @planned is none
  claim result == (old self).can_heed(answer, in_effect)
  claim if result { @has_heeded(old self, answer, in_effect, now) } else { self == old self }
  claim @state.shown() == (old @state).shown() and @planned is none
  claim @keeps_basis_and_pin(old self, answer) and @forgets_no_former_or_copied_price(old self)
  claim @forgets_no_own_sale_price(old self)
  claim @has_regular_price_allowed_by(old self, answer)
  claim if answer is not :keep { @sale_prices == old @sale_prices }

  match (answer, @state) {
    (:keep, _) if @doubted is some(stated) => {
      @accept(stated, is_kept: true)
      @sits_out = in_effect.map(promotion => run_so_far(promotion, now))
    }
    (:keep, :held(_, found)) => {
      @set_regular(found.cents, :regular(found), is_kept: true)
      @sits_out = in_effect.map(promotion => run_so_far(promotion, now))
    }
    (:restore, :held(_, found)) if @doubted is none and @likely_regular() is some(regular) => {
      @state = :restored(regular, found)
      @suggested = none
    }
    (:rejoin, _) if in_effect.any(promotion => @is_sitting_out(promotion)) => @sits_out = []
    (:unpin, :pinned(some(regular), cents)) => @state = :superseded(regular, cents)
    else => return false
  }

  true
}
