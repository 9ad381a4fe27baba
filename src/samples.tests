// Values that several modules' tests share.
import ./money { Cents, Price }
import ./promotions { Discount, Item, Promotion }

pub fn hour(count: Int) -> Moment { Moment.epoch() + 1h * count }

pub fn price(cents: Cents) -> Price { Price { cents: 0, text: "0" }.with_amount(cents, :point) }

pub fn top(minimum: Cents = 0) -> Item { Item { category: "tops", size: "m", minimum } }

pub fn sale(name: Str, discount: Discount, starts: Int = 0, ends: Int = 10) -> Promotion {
  Promotion { name, discount, starts: hour(starts), ends: hour(ends) }
}
