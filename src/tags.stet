// What's remembered about one product's price, and how her edits and the promotions change it.
import json { Json }
import ./money { Cents, Price }
import ./promotions { Item, Promotion, best_offer }
import ./renamings { Renaming, is_renamed, new_name }

// One run of a promotion. Its end tells it from a later promotion that reuses the name.
pub data Run { name: Text, ends: Moment }

pub data Sale { cents: Cents, run: Run }

// What the price in the product file stands for.
pub type State =
  | regular(Price)
  | on_sale(regular: Price, Sale)
  | held(regular: Price?, found: Price)       // It looks like a sale price, but may be hers.
  | restored(regular: Price, found: Price)    // It was held, and she has answered `restore`.
  | pinned(regular: Price?, cents: Cents)     // She typed it beside a regular_price.
  | left_over(regular: Price, cents: Cents)   // It's an old or copied price, beside one.
  | superseded(regular: Price, cents: Cents)  // She has unpinned it, or changed regular_price.
  | blank(regular: Price?)

// The ledger keeps the names that these were first saved under.
pub State is Json {
  restored as "leftover"
  left_over as "stale"
  superseded as "outdated"
}

pub fn State.regular_price(self) -> Price? {
  match self {
    :regular(regular) | :on_sale(regular, _) | :restored(regular, _) => regular
    :left_over(regular, _) | :superseded(regular, _) => regular
    :held(regular, _) | :pinned(regular, _) | :blank(regular) => regular
  }
}

pub fn State.shown(self) -> Cents? {
  match self {
    :regular(price) | :held(_, price) | :restored(_, price) => price.cents
    :on_sale(_, sale) => sale.cents
    :pinned(_, cents) | :left_over(_, cents) | :superseded(_, cents) => cents
    :blank(_) => none
  }
}

fn State.agrees_with(self, sale_prices: [Cents]) -> Bool {
  if @regular_price() is some(regular) and sale_prices.has(regular.cents) { return false }
  match self {
    :on_sale(_, sale) => sale_prices.has(sale.cents)
    :held(_, found) | :restored(_, found) => sale_prices.has(found.cents)
    :regular(_) | :pinned(_, _) | :left_over(_, _) | :superseded(_, _) | :blank(_) => true
  }
}

// What the same price stands for, once she has stated this regular price.
fn State.restated(self, regular: Price) -> State {
  match self {
    :pinned(_, cents) => :pinned(regular, cents)
    :left_over(_, cents) => :left_over(regular, cents)
    :blank(_) => :blank(regular)
    _ if @shown() == regular.cents => :regular(regular)
    :on_sale(_, sale) => :on_sale(regular, sale)
    :held(_, found) | :restored(_, found) => :left_over(regular, found.cents)
    :regular(Price { cents, .. }) | :superseded(_, cents) => :superseded(regular, cents)
  }
}

// These fields' names are in the ledger, and in the messages about a damaged one. Renaming a field
// with `as` would keep the first, but change the second.
pub type Tag {
  pub readonly state: State,
  // The state once the save that's under way has landed.
  pub readonly planned: State? = none,
  // All that some copy of the file may still show for it: its own, and its `lookalikes`.
  pub readonly sale_prices: List<Cents> = [],
  // The runs so far, when she last set the price.
  pub readonly sits_out: List<Run> = [],
  // Its earlier regular prices, and any copied price that its row arrived with beside a
  // regular_price. Both count as left over if they come back, and neither causes a hold.
  pub readonly former_prices: List<Cents> = [],
  // Edits that were only held for being another product's sale price.
  pub readonly lookalikes: List<Cents> = [],
  // A regular_price that looks like one of its sale prices.
  pub readonly doubted: Price? = none,
  // Whether its row is known to have had no regular_price.
  pub readonly is_unstated: Bool = false,
  // A sale price that's set aside, since `keep` has made it the regular one.
  pub readonly kept: Cents? = none,
  // What `restore` offers for a new row that was held.
  pub readonly suggested: Price? = none,
}
  // The regular price is never among the sale prices, and one that's on sale or held is.
  claim @state.agrees_with(@sale_prices)
  claim if @planned is some(next) { next.agrees_with(@sale_prices) and next is not :blank(_) }

  // A kept amount is only set aside for as long as it's the regular price.
  claim if @kept is some(cents) {
    @state.regular_price()?.cents == cents
      and if @planned is some(next) { next.regular_price()?.cents == cents }
  }

  // A suggestion is only for a product with no regular price, and is never one of its sale prices.
  claim if @suggested is some(price) {
    @state.regular_price() is none and @planned is none and not @sale_prices.has(price.cents)
  }

  // Only a hold can keep a blank price from being filled in.
  claim if @state is :blank(none) { @doubted is not none }

  // A regular price is only unknown if it never had one.
  claim if @state.regular_price() is none { @former_prices.is_empty() }
  claim if @planned is some(next) and next.regular_price() is none { @former_prices.is_empty() }

pub Tag is Json { omits_defaults = true }

pub fn Tag.new(regular: Price) -> Tag { Tag { state: :regular(regular), is_unstated: true } }

// For a new row that seems to be a copy of a product that was on sale.
pub fn Tag.new_held(found: Price, likely_regular: Price?) -> Tag {
  suggested = if likely_regular?.cents == found.cents { none } else { likely_regular }
  Tag { state: :held(none, found), sale_prices: [found.cents], is_unstated: true, suggested }
}

// The regular price that `restore` would give it.
pub fn Tag.likely_regular(self) -> Price? { @state.regular_price() else @suggested }

// For a new row that has a regular_price. `looks_copied` says that its price was ever a sale price.
pub fn Tag.new_stated(stated: Price, found: Cents?, looks_copied: Bool) -> Tag {
  claim if looks_copied and found is some(cents) { result.has_had(cents) }
  claim result.sale_prices.is_empty()

  state: State = match found {
    none => :blank(stated)
    some(cents) if looks_copied or cents == stated.cents => :left_over(stated, cents)
    some(cents) => :pinned(stated, cents)
  }

  // A copied price stays left over. It isn't put among the sale prices, which would cause holds.
  if state is :left_over(_, cents) and cents != stated.cents {
    return Tag { state, former_prices: [cents] }
  }

  Tag { state }
}

fn Tag.is_own_sale_price(self, cents: Cents) -> Bool {
  @sale_prices.has(cents) and not @lookalikes.has(cents)
}

// Whether this is a regular or sale price that the product has or had, or was left over on its new
// row.
fn Tag.has_had(self, cents: Cents) -> Bool {
  @state.regular_price()?.cents == cents or @former_prices.has(cents) or @is_own_sale_price(cents)
}

spec fn Tag.recognizes_prices_of(self, before: Tag) -> Bool {
  opaque
  every cents: Cents {
    (if before.has_had(cents) { @has_had(cents) })
      and if before.is_own_sale_price(cents) { @is_own_sale_price(cents) }
  }
}

pub spec fn Tag.keeps_former_prices(self, before: Tag) -> Bool {
  every cents in before.former_prices { @former_prices.has(cents) }
}

// Whether this is one of its own sale prices, or will be again once it isn't the regular price.
pub spec fn Tag.was_on_sale_at(self, cents: Cents) -> Bool {
  (@sale_prices.has(cents) or @kept == cents) and not @lookalikes.has(cents)
}

pub spec fn Tag.keeps_own_sale_prices(self, before: Tag) -> Bool {
  opaque
  every cents: Cents {
    if before.was_on_sale_at(cents) { @was_on_sale_at(cents) }
  }
}

// Moves to a state that has this regular price, and remembers any that it replaces. `is_kept` says
// that she has answered `keep`.
fn Tag.set_regular(edit self, regular: Cents, take next: State, is_kept: Bool) {
  require @planned is none
  proved require next.regular_price()?.cents == regular
  proved require next.agrees_with(@sale_prices.filter(cents => cents != regular))

  earlier = @state.regular_price()?.cents
  if earlier != regular {
    if earlier is some(cents) { @former_prices.push_unique(cents) }
    if @kept is some(cents) { @sale_prices.push_unique(cents) }
    @sale_prices.retain(cents => cents != regular)
    @kept = if is_kept { regular } else { none }
    @suggested = none
  }

  @state = next
}

pub fn Tag.is_held(self) -> Bool { @state is :held(_, _) or @doubted is not none }

// What its regular_price cell had. An earlier version's tag doesn't say whether that was blank, so
// it's taken to have been filled, which lets no cut go unseen.
pub fn Tag.last_stated(self) -> Cents? {
  if @is_unstated { none } else { (@doubted else @state.regular_price())?.cents }
}

// Whether no pass may change its price.
pub spec fn Tag.stands(self) -> Bool { @is_held() or @state is :pinned(_, _) }

// The amount that it goes by, or will if she accepts its regular_price.
pub spec fn Tag.basis(self) -> Price? {
  @doubted else if @state is :held(_, _) { none } else { @state.regular_price() }
}

fn run_of(promotion: Promotion) -> Run { Run { name: promotion.name, ends: promotion.ends } }

// The part of a run that has gone by, which leaves out any sale of that name that's still to come.
fn run_so_far(promotion: Promotion, now: Moment) -> Run {
  Run { name: promotion.name, ends: min(promotion.ends, max(now, promotion.starts) + 1us) }
}

fn Run.includes(self, promotion: Promotion) -> Bool {
  @name == promotion.name and promotion.starts < @ends
}

// Whether these are one run of a promotion, which she may have changed in between.
pub fn is_same_run(earlier: Promotion, later: Promotion) -> Bool { run_of(earlier).includes(later) }

pub fn Tag.is_sitting_out(self, promotion: Promotion) -> Bool {
  @sits_out.any(run => run.includes(promotion))
}

spec fn Tag.inherits(self, promotion: Promotion, renaming: Renaming) -> Bool {
  promotion.name == renaming.row.name and any run in @sits_out {
    renaming.old_names.has(run.name)
      and renaming.row.starts < run.ends
      and promotion.starts < run.ends
  }
}

// What it sits out of a promotion's old names, as a run of the new one.
fn Tag.inherited_run(self, renaming: Renaming) -> Run? {
  claim every promotion: Promotion {
    (result is some(run) and run.includes(promotion)) == @inherits(promotion, renaming)
  }

  ends = try @sits_out
    .filter_map(run => if renaming.old_names.has(run.name) { run.ends } else { none })
    .max()
  if renaming.row.starts < ends { Run { name: renaming.row.name, ends } } else { none }
}

// Several rows may have had this run's name, so it goes by one with its end, if there's any.
fn Run.renamed(self, in_effect: [Promotion], renamings: [Renaming]) -> Run? {
  source = try in_effect.max_by(promotion => (@includes(promotion), promotion.ends == @ends))
  if @includes(source) { Run { name: try new_name(source, renamings), ends: @ends } } else { none }
}

// Whether it remembers all that `before` did, and sits out the same sales.
pub spec fn Tag.has_followed(
  self,
  before: Tag,
  in_effect: [Promotion],
  schedule: [Promotion],
) -> Bool {
  (every cents in before.sale_prices { @sale_prices.has(cents) })
    and @sits_out_like(before, in_effect, schedule)
}

// Whether it sits out just what `before` did, under the old names and the new ones.
pub spec fn Tag.sits_out_like(
  self,
  before: Tag,
  in_effect: [Promotion],
  schedule: [Promotion],
) -> Bool {
  every promotion: Promotion {
    @is_sitting_out(promotion)
      == (before.is_sitting_out(promotion) or any earlier in in_effect {
        (any run in before.sits_out { run.includes(earlier) and promotion.starts < run.ends })
          and any row in schedule {
            row.name == promotion.name and is_renamed(earlier, row, in_effect, schedule)
          }
      })
  }
}

// Whether it differs from `before` in no price. A sale's name may have become one of these rows'.
pub spec fn Tag.has_prices_of(self, before: Tag, rows: [Promotion]) -> Bool {
  @planned == before.planned
    and @sale_prices == before.sale_prices
    and @former_prices == before.former_prices
    and @lookalikes == before.lookalikes
    and @doubted == before.doubted
    and @kept == before.kept
    and @suggested == before.suggested
    and (@state == before.state
      or (before.state is :on_sale(earlier_regular, earlier)
        and @state is :on_sale(regular, sale)
        and regular == earlier_regular
        and sale.cents == earlier.cents
        and sale.run.ends == earlier.run.ends
        and any row in rows { row.name == sale.run.name }))
}

// It goes on sitting out the old names too, which other rows may still have.
pub fn Tag.follow_renamings(edit self, in_effect: [Promotion], renamings: [Renaming]) {
  claim @has_prices_of(old self, renamings.map(renaming => renaming.row))
  claim every promotion: Promotion {
    @is_sitting_out(promotion)
      == ((old self).is_sitting_out(promotion)
        or any renaming in renamings { (old self).inherits(promotion, renaming) })
  }

  inherited = renamings.filter_map(renaming => @inherited_run(renaming))
  for run in inherited { @sits_out.push_unique(run) }
  prove every run in inherited { @sits_out.has(run) }
  prove every run in @sits_out { (old @sits_out).has(run) or inherited.has(run) }
  prove every run in inherited {
    every promotion: Promotion {
      if run.includes(promotion) {
        any renaming in renamings { (old self).inherits(promotion, renaming) }
      }
    }
  }

  if @state is :on_sale(regular, sale) and sale.run.renamed(in_effect, renamings) is some(run) {
    @state = :on_sale(regular, Sale { cents: sale.cents, run })
  }
}

// Whether this price is the regular one, and sits out these promotions and no others.
pub spec fn Tag.is_hers(self, cents: Cents?, in_effect: [Promotion], now: Moment) -> Bool {
  @state is :regular(price) and price.cents == cents and @sits_out_just(in_effect, now)
}

// She may go on to change these promotions, so each stands for any of its name that began by `now`,
// and before its end.
pub spec fn Tag.sits_out_just(self, in_effect: [Promotion], now: Moment) -> Bool {
  every promotion: Promotion {
    @is_sitting_out(promotion) == any earlier in in_effect {
      earlier.name == promotion.name
        and promotion.starts < earlier.ends
        and promotion.starts <= max(now, earlier.starts)
    }
  }
}

// What seeing `found` in the file has to make of the tag `before`. A price that hasn't changed
// means what it did, one that looks like a sale price is held, and any other is hers.
pub spec fn Tag.has_taken_in(
  self,
  before: Tag,
  found: Cents,
  in_effect: [Promotion],
  now: Moment,
  looks_copied: Bool,
) -> Bool {
  regular = before.state.regular_price()
  if found == before.state.shown() {
    @sits_out == before.sits_out
      and @suggested == before.suggested
      and if before.state is :regular(_) {
        @state is :regular(price) and price.cents == found
      } else {
        @state == before.state
      }
  } else if before.sale_prices.has(found) or (looks_copied and regular?.cents != found) {
    @sits_out == before.sits_out
      and @state is :held(held, _)
      and held == regular
      and (@suggested is none or @suggested == before.suggested)
  } else {
    @is_hers(found, in_effect, now)
  }
}

// Takes in the price of a row with no regular_price. `in_effect` is what had been applied before
// she could have edited it, and `looks_copied` says that it's another product's sale price.
pub fn Tag.observe(
  edit self,
  found: Price,
  in_effect: [Promotion],
  now: Moment,
  looks_copied: Bool,
) {
  require @planned is none
  claim @state.shown() == found.cents and @planned is none and @doubted is none
  claim @last_stated() is none
  claim @has_taken_in(old self, found.cents, in_effect, now, looks_copied)

  // Seeing a sale price never changes the regular price, and no sale price is forgotten.
  claim if looks_copied or (old @sale_prices).has(found.cents) {
    @state.regular_price()?.cents == (old @state).regular_price()?.cents
  }

  claim every cents in old @sale_prices { @sale_prices.has(cents) }
  claim @recognizes_prices_of(old self) and @keeps_former_prices(old self)
  claim @keeps_own_sale_prices(old self)

  regular = @state.regular_price()
  if found.cents == @state.shown() {
    // A spreadsheet may respell 20.00 as 20, which isn't an edit.
    if @state is :regular(_) { @state = :regular(found) }
  } else if @sale_prices.has(found.cents) or (looks_copied and regular?.cents != found.cents) {
    if not @sale_prices.has(found.cents) { @lookalikes.push_unique(found.cents) }
    @sale_prices.push_unique(found.cents)
    if @suggested?.cents == found.cents { @suggested = none }
    @state = :held(regular, found)
  } else {
    @set_regular(found.cents, :regular(found), is_kept: false)
    @sits_out = in_effect.map(promotion => run_so_far(promotion, now))
  }

  @doubted = none
  @is_unstated = true
}

// Whether this amount in regular_price puts the product on hold, or keeps it there.
fn Tag.doubts(self, cents: Cents) -> Bool {
  @is_own_sale_price(cents)
    or (@state is :held(_, found) and found.cents == cents)
    or @doubted?.cents == cents
}

fn Tag.accept(edit self, stated: Price, is_kept: Bool) {
  require @planned is none

  before = copy @state
  @set_regular(stated.cents, before.restated(stated), is_kept)
  @doubted = none
  if before is :held(_, found) and not @has_had(found.cents) {
    @state = :pinned(stated, found.cents)
  }
}

// No sale price is forgotten, but for another product's that she has stated as this one's regular.
pub spec fn Tag.keeps_sale_prices(self, before: Tag) -> Bool {
  every cents in before.sale_prices {
    @sale_prices.has(cents)
      or (before.lookalikes.has(cents) and @state.regular_price()?.cents == cents)
  }
}

// What a price that has changed stands for, in a row that has a regular_price.
fn Tag.state_for_edit(self, cell: Price?) -> State {
  found = cell else return :blank(@state.regular_price())
  match @state.regular_price() {
    some(regular) if @has_had(found.cents) => :left_over(regular, found.cents)
    none if @is_own_sale_price(found.cents) => :held(none, found)
    regular => :pinned(regular, found.cents)
  }
}

// What seeing a row with a regular_price has to make of the tag `before`.
pub spec fn Tag.has_taken_in_stated(self, before: Tag, stated: Price, found: Cents?) -> Bool {
  @basis() == stated
    and @sits_out == before.sits_out
    and @is_held() == before.doubts(stated.cents)
    and (if @is_held() { @state.regular_price() == before.state.regular_price() })
    and if found is some(cents)
        and (cents != before.state.shown() or (before.state is :held(_, _) and not @is_held())) {
          (@state is :pinned(_, _))
            != (before.has_had(cents) or @state.regular_price()?.cents == cents)
        } else {
          (@state is :pinned(_, _)) == (before.state is :pinned(_, _) and found is not none)
        }
}

// Takes in a row that has a regular_price.
pub fn Tag.observe_stated(edit self, stated: Price, found: Price?) {
  require @planned is none
  claim @state.shown() == found?.cents and @planned is none
  claim @last_stated() == stated.cents
  claim @has_taken_in_stated(old self, stated, found?.cents)
  claim @keeps_sale_prices(old self) and @keeps_own_sale_prices(old self)
  claim @recognizes_prices_of(old self) and @keeps_former_prices(old self)

  if @doubts(stated.cents) { @doubted = stated } else { @accept(stated, is_kept: false) }
  if found?.cents != @state.shown() { @state = @state_for_edit(found) }
  @is_unstated = false
}

// What she can say about a product.
pub type Answer =
  | keep     // The held price, or the doubted regular_price, is hers.
  | restore  // The held price is left over from a sale.
  | rejoin   // The promotions that it sits out may discount her price.
  | unpin    // The pinned price gives way to the regular or sale price.

// What an answer has to make of the tag `before`, if it applies.
pub spec fn Tag.has_heeded(
  self,
  before: Tag,
  answer: Answer,
  in_effect: [Promotion],
  now: Moment,
) -> Bool {
  match answer {
    :keep if before.doubted is some(stated) =>
      @state.regular_price() == stated and not @is_held() and @sits_out_just(in_effect, now)
    :keep => @is_hers(before.state.shown(), in_effect, now)
    :restore =>
      @state is :restored(regular, _) and regular == before.likely_regular() and @remembers(before)
    :rejoin =>
      @state == before.state and @sale_prices == before.sale_prices and @sits_out.is_empty()
    :unpin => @state is :superseded(regular, _)
      and regular == before.state.regular_price()
      and @remembers(before)
  }
}

// What an answer has to leave alone, of her regular_price and her pin.
pub spec fn Tag.outlasts(self, before: Tag, answer: Answer) -> Bool {
  (before.basis() is none or @basis() == before.basis())
    and (@doubted == before.doubted or (answer is :keep and @doubted is none))
    and if before.state is :pinned(_, _) and answer is not :unpin { @state is :pinned(_, _) }
}

// All that an answer may make of the regular price: `keep` takes the amount that was held, and
// `restore` takes up a suggestion.
pub spec fn Tag.has_regular_price_of(self, before: Tag, answer: Answer) -> Bool {
  regular = @state.regular_price()
  (regular == before.state.regular_price()
      and @suggested == before.suggested
      and @doubted == before.doubted
      and (before.is_held() or not @is_held()))
    or (before.is_held() and not @is_held() and match answer {
      :keep => regular?.cents == (before.doubted?.cents else before.state.shown())
      :restore => before.doubted is none and before.suggested is some(price) and regular == price
      :rejoin | :unpin => false
    })
}

pub spec fn Tag.can_heed(self, answer: Answer, in_effect: [Promotion]) -> Bool {
  match answer {
    :keep => @is_held()
    :restore => @state is :held(_, _) and @likely_regular() is not none and @doubted is none
    :rejoin => any promotion in in_effect { @is_sitting_out(promotion) }
    :unpin => @state is :pinned(some(_), _)
  }
}

// Returns false if the answer doesn't apply to this product.
pub fn Tag.answer(edit self, answer: Answer, in_effect: [Promotion], now: Moment) -> Bool {
  require @planned is none
  claim result == (old self).can_heed(answer, in_effect)
  claim if result { @has_heeded(old self, answer, in_effect, now) } else { self == old self }
  claim @state.shown() == (old @state).shown() and @planned is none
  claim @outlasts(old self, answer) and @keeps_former_prices(old self)
  claim @keeps_own_sale_prices(old self)
  claim @has_regular_price_of(old self, answer)
  claim if answer is not :keep { @sale_prices == old @sale_prices }

  match (answer, @state) {
    (:keep, _) if @doubted is some(stated) => {
      @accept(stated, is_kept: true)
      @sits_out = in_effect.map(promotion => run_so_far(promotion, now))
    }
    (:keep, :held(_, found)) => {
      @set_regular(found.cents, :regular(found), is_kept: true)
      @sits_out = in_effect.map(promotion => run_so_far(promotion, now))
    }
    (:restore, :held(_, found)) if @doubted is none and @likely_regular() is some(regular) => {
      @state = :restored(regular, found)
      @suggested = none
    }
    (:rejoin, _) if in_effect.any(promotion => @is_sitting_out(promotion)) => @sits_out = []
    (:unpin, :pinned(some(regular), cents)) => @state = :superseded(regular, cents)
    else => return false
  }

  true
}

// The state that the running promotions call for.
pub fn Tag.wanted(self, item: Item, running: [Promotion]) -> State {
  claim result.regular_price() == @state.regular_price()
  claim if @stands() { result == @state } else { result is :regular(_) | :on_sale(_, _) }

  // A sale price is one promotion's discount on the regular price, and no other promotion beats it.
  claim if result is :on_sale(regular, sale) and not @stands() {
    any promotion in running {
      not @is_sitting_out(promotion)
        and promotion.price_for(item, regular.cents) == sale.cents
        and sale.run.name == promotion.name
        and sale.run.ends == promotion.ends
    }
  }

  claim if not @stands() and @state.regular_price() is some(regular) {
    every promotion in running {
      if not @is_sitting_out(promotion)
          and promotion.price_for(item, regular.cents) is some(cents) {
        result.shown() is some(shown) and shown <= cents
      }
    }
  }

  claim if result is :on_sale(regular, sale) and not @stands() {
    0 < sale.cents < regular.cents and sale.cents >= item.minimum
  }

  if @doubted is not none { return @state }
  regular = match @state {
    :held(_, _) | :pinned(_, _) | :blank(none) => return @state
    :regular(price) | :on_sale(price, _) | :restored(price, _) => price
    :left_over(price, _) | :superseded(price, _) | :blank(some(price)) => price
  }

  joined = running.filter(promotion => not @is_sitting_out(promotion))
  offer = best_offer(joined, item, regular.cents) else return :regular(regular)
  :on_sale(regular, Sale { cents: offer.cents, run: run_of(offer.promotion) })
}

// The state once any save that's under way has landed.
pub spec fn Tag.target(self) -> State { @planned else @state }

// All that planning and settling have to leave alone.
pub spec fn Tag.remembers(self, before: Tag) -> Bool {
  @sits_out == before.sits_out
    and @doubted == before.doubted
    and @former_prices == before.former_prices
    and every cents in before.sale_prices { @sale_prices.has(cents) }
}

// Whether it has the same regular price, hold and pin as `before`, whatever else is planned.
pub spec fn Tag.is_planned_from(self, before: Tag) -> Bool {
  @remembers(before)
    and @target().regular_price() == before.target().regular_price()
    and (@target() is :pinned(_, _)) == (before.target() is :pinned(_, _))
    and (if before.state is :regular(_) { @state == before.state })
    and if @stands() or before.stands() { @state == before.state and @planned == before.planned }
}

// Whether it still shows what `before` did, and only has a plan if that's for another price.
pub spec fn Tag.awaits_save(self, before: Tag) -> Bool {
  @remembers(before)
    and @state.shown() == before.state.shown()
    and if @planned is some(next) { next.shown() != @state.shown() and @state == before.state }
}

// Plans the price that the running promotions call for. A sale price is remembered from now on,
// since even a save that's undone may have been seen by her editor.
pub fn Tag.plan(edit self, item: Item, running: [Promotion]) {
  require @planned is none
  claim @target() == (old self).wanted(item, running)
  claim @awaits_save(old self)
  claim @is_planned_from(old self) and @recognizes_prices_of(old self)
  claim @keeps_own_sale_prices(old self)
  claim if @target() is :on_sale(_, sale) { @is_own_sale_price(sale.cents) }

  next = @wanted(item, running)
  if next is :on_sale(_, sale) {
    @sale_prices.push_unique(sale.cents)
    @lookalikes.retain(cents => cents != sale.cents)
  }

  if next.shown() == @state.shown() { @state = next } else { @planned = next }
}

pub fn Tag.settle(edit self, has_landed: Bool) {
  claim @state == if has_landed { old @planned else old @state } else { old @state }
  claim @planned is none and @sale_prices == old @sale_prices and @sits_out == old @sits_out

  if has_landed and @planned is some(next) { @state = next }
  @planned = none
}

fn observed(
  take tag: Tag,
  found: Price,
  in_effect: [Promotion],
  now: Moment,
  looks_copied: Bool,
) -> Tag {
  require tag.planned is none

  tag.observe(found, in_effect, now, looks_copied)
  tag
}

// Whatever she types, and whichever of the sales then end, her price is the one that's wanted.
pub proof fn ending_sales_leaves_her_price(
  tag: Tag,
  typed: Price,
  looks_copied: Bool,
  item: Item,
  in_effect: [Promotion],
  now: Moment,
  remaining: [Promotion],
) {
  require tag.planned is none, typed.cents != tag.state.shown()
  require every promotion in remaining {
    in_effect.has(promotion) and promotion.starts < promotion.ends
  }

  claim observed(tag, typed, in_effect, now, looks_copied).wanted(item, remaining).shown()
    == typed.cents
}
