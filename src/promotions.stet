// What a promotion offers, and which of several wins.
import ./money { Cents, CentsPart, nearest_ending_in }

pub const basis_points_per_whole = 10_000

pub type BasisPoints = Int where 0 < it < basis_points_per_whole
pub type Discount = percent(BasisPoints) | amount(Cents)

pub data Promotion {
  name: Text,
  categories: List<Text> = [],  // as name keys, and empty for every category
  sizes: List<Text> = [],       // likewise
  discount: Discount,
  round_to: CentsPart? = none,
  starts: Moment,
  ends: Moment,
}

// What a promotion needs to know about a product. The category and the size are name keys.
pub data Item { category: Text, size: Text, minimum: Cents = 0 }

pub data Offer { cents: Cents, promotion: Promotion }

pub fn running_at(schedule: [Promotion], now: Moment) -> List<Promotion> {
  claim every promotion in result {
    schedule.has(promotion) and promotion.starts <= now < promotion.ends
  }

  claim every promotion in schedule {
    if promotion.starts <= now < promotion.ends { result.has(promotion) }
  }

  schedule.filter(promotion => promotion.starts <= now < promotion.ends)
}

// The next time that a promotion starts or ends.
pub fn next_change(schedule: [Promotion], now: Moment) -> Moment? {
  claim if result is some(next) { next > now }

  // Waiting until then misses no start and no end.
  claim every promotion in schedule {
    if promotion.starts < promotion.ends and now < promotion.ends {
      result is some(next)
        and next <= promotion.ends
        and (promotion.starts <= now or next <= promotion.starts)
    }
  }

  schedule
    .filter(promotion => promotion.ends > now)
    .map(promotion => if promotion.starts > now { promotion.starts } else { promotion.ends })
    .min()
}

pub fn Promotion.covers(self, item: Item) -> Bool {
  (@categories.is_empty() or @categories.has(item.category))
    and (@sizes.is_empty() or @sizes.has(item.size))
}

// The result is rounded to the nearest cent, and may be zero or less.
fn Discount.taken_from(self, regular: Cents) -> Int {
  claim match self {
    :percent(off) => -5000 < result * 10_000 - regular * (10_000 - off) <= 5000
    :amount(off) => result + off == regular
  }

  match self {
    :percent(off) =>
      regular.mul_div(basis_points_per_whole - off, basis_points_per_whole, :half_up) else never
    :amount(off) => regular - off
  }
}

// The discounted price after any rounding, or none if that's too large to be a price. A discount
// that leaves nothing isn't rounded, or 5.00 off would sell a 4.00 product for 0.99.
fn Promotion.rounded_price(self, regular: Cents) -> Int? {
  claim if @round_to is some(part) and @discount.taken_from(regular) > 0 {
    result == nearest_ending_in(@discount.taken_from(regular), part)
  } else {
    result == @discount.taken_from(regular)
  }

  discounted = @discount.taken_from(regular)
  if @round_to is some(part) and discounted > 0 { return try nearest_ending_in(discounted, part) }
  discounted
}

// The sale price, or none if the product isn't eligible for this promotion.
pub fn Promotion.price_for(self, item: Item, regular: Cents) -> Cents? {
  claim if result is some(cents) {
    @covers(item) and 0 < cents < regular and cents >= item.minimum
  }

  // With no round_to, it's the discount to the cent.
  claim if @round_to is none and result is some(cents) {
    cents == max(@discount.taken_from(regular), item.minimum)
  }

  claim if @round_to is none
      and @covers(item)
      and 0 < max(@discount.taken_from(regular), item.minimum) < regular {
    result is not none
  }

  // Either way, her minimum comes after any rounding.
  claim if result is some(cents) {
    @rounded_price(regular) is some(rounded) and cents == max(rounded, item.minimum)
  }

  claim if @covers(item) and @rounded_price(regular) is some(rounded) {
    (result is not none) == (0 < max(rounded, item.minimum) < regular)
  }

  // A rounded price ends in her cents unless it's her minimum, and costs her at most 0.50.
  claim if @round_to is some(part) and result is some(cents) {
    (cents % 100 == part or cents == item.minimum) and cents >= @discount.taken_from(regular) - 50
  }

  if not @covers(item) { return none }
  cents = max(try @rounded_price(regular), item.minimum)
  if 0 < cents < regular { cents } else { none }
}

// The lowest price that any one promotion gives. In a tie, the first of them wins.
pub fn best_offer(promotions: [Promotion], item: Item, regular: Cents) -> Offer? {
  claim if result is some(best) {
    promotions.has(best.promotion) and best.promotion.price_for(item, regular) == best.cents
  }

  claim every promotion in promotions {
    if promotion.price_for(item, regular) is some(cents) {
      result is some(best) and best.cents <= cents
    }
  }

  // Whatever the promotions say, the shop never sells for nothing, under her minimum or at a
  // markup.
  claim if result is some(best) { 0 < best.cents < regular and best.cents >= item.minimum }

  var winner: Offer? = none
  for promotion in promotions {
    cents = promotion.price_for(item, regular) else continue
    if winner is some(leader) and leader.cents <= cents { continue }
    winner = Offer { cents, promotion }
  }

  winner
}
