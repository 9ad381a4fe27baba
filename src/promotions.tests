import ./samples { hour, sale, top }

test "the lowest price wins, and promotions don't stack" {
  both = [sale("fifth", :percent(2000)), sale("five", :amount(500))]
  expect best_offer(both, top(), 10_000) == Offer { cents: 8000, promotion: both[0] }
  expect best_offer(both, top(), 1000) == Offer { cents: 500, promotion: both[1] }
  expect best_offer(both, top(), 2500) == Offer { cents: 2000, promotion: both[0] }
}

test "a sale stops at the minimum, and a minimum never raises a price" {
  half = sale("half", :percent(5000))
  expect half.price_for(top(700), 1000) == 700
  expect half.price_for(top(each(1000, 1200)), 1000) is none
}

test "an amount that would give the product away applies only down to a minimum" {
  expect sale("five", :amount(500)).price_for(top(), each(0, 400, 500)) is none
  expect sale("five", :amount(500)).price_for(top(300), 400) == 300
}

test "both the category and the size have to match" {
  narrow = Promotion { ..sale("a", :percent(1000)), categories: ["tops"], sizes: ["s", "m"] }
  expect narrow.covers(top())
  expect not narrow.covers(Item { ..top(), size: "l" })
  expect not narrow.covers(Item { ..top(), category: "hats" })
}

test "a promotion runs from its start until just before its end" {
  (now, count) = each((1, 0), (2, 1), (3, 1), (4, 0))
  expect running_at([sale("a", :percent(1000), 2, 4)], hour(now)).size == count
}

test "the next change is the earliest start or end that's still to come" {
  unsorted = [sale("a", :percent(1000), 6, 8), sale("b", :percent(1000), 2, 9)]
  (now, next) = each((0, 2), (2, 6), (6, 8), (8, 9))
  expect next_change(unsorted, hour(now)) == hour(next)
  expect next_change(unsorted, hour(9)) is none
}

expect sale("half", :percent(5000)).price_for(top(), 1999) == 1000
expect sale("half", :percent(5000)).price_for(top(), Int.max_value()) == 1 << 62
expect best_offer([], top(), 1000) is none

fn rounding(discount: Discount, round_to: CentsPart) -> Promotion {
  Promotion { ..sale("rounded", discount), round_to }
}

test "a rounded price stops at the minimum, which isn't rounded" {
  (minimum, cents) = each((7499, 7499), (7500, 7500), (8060, 8060))
  expect rounding(:percent(2500), 99).price_for(top(minimum), 10_000) == cents
  expect rounding(:percent(2500), 99).price_for(top(1690), 2250) == 1699
}

test "a promotion is passed over if it rounds to the regular price or above" {
  expect rounding(:percent(100), 99).price_for(top(), each(50, 2290, 2299)) is none
  expect rounding(:amount(1), 50).price_for(top(), Int.max_value()) is none
}

test "rounding gives nothing away, and makes no price of a discount that leaves nothing" {
  promotion = each(
    rounding(:amount(360), 0),
    rounding(:amount(400), 99),
    rounding(:amount(410), 25),
    rounding(:amount(Int.max_value()), 99),
  )
  expect promotion.price_for(top(), 400) is none
  expect promotion.price_for(top(20), 400) == 20
}

test "promotions are compared after rounding" {
  both = [rounding(:percent(2500), 99), sale("exact", :percent(2500))]
  expect best_offer(both, top(), 3499) == Offer { cents: 2599, promotion: both[0] }
  expect best_offer(both, top(), 2250) == Offer { cents: 1688, promotion: both[1] }
}
