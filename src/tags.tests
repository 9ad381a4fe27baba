import ./samples { hour, price, sale, top }

fn winter() -> Promotion { sale("Winter", :percent(2000)) }
fn flash() -> Promotion { sale("Flash", :percent(3000)) }

// Plans and lands a save, and returns the price that the file then shows.
fn Tag.reprice(edit self, running: [Promotion]) -> Cents? {
  @plan(top(), running)
  @settle(has_landed: true)
  @state.shown()
}

fn on_winter_sale() -> Tag {
  var tag = Tag(price(10_000))
  expect tag.reprice([winter()]) == 8000
  tag
}

test "overlapping sales are each worked out from the regular price" {
  var tag = on_winter_sale()
  expect tag.reprice([winter(), flash()]) == 7000
  expect tag.reprice([winter()]) == 8000
  expect tag.reprice([]) == 10_000
}

test "her price stands through the sale, and later sales start from it" {
  var tag = on_winter_sale()
  tag.observe(price(9000), [winter()], hour(1), is_present_sale_price: false)
  expect tag.reprice([winter()]) == 9000
  expect tag.reprice([sale("Winter", :percent(2500), ends: 20)]) == 9000
  expect tag.reprice([winter(), flash()]) == 6300
  expect tag.reprice([]) == 9000
  expect tag.reprice([sale("Winter", :percent(2000), 100, 110)]) == 7200
}

test "her price stands though the sale's start is moved a little, or the clock is set back" {
  var tag = on_winter_sale()
  (now, starts) = each((5, -2), (5, 2), (5, 5), (-1, 0))
  tag.observe(price(9000), [winter()], hour(now), is_present_sale_price: false)
  expect tag.reprice([sale("Winter", :percent(2000), starts)]) == 9000
}

test "rejoining lets the running sale discount her price" {
  var tag = on_winter_sale()
  expect not tag.answer(each(Answer.all), [winter()], hour(1))
  tag.observe(price(9000), [winter()], hour(1), is_present_sale_price: false)
  expect tag.answer(:rejoin, [winter()], hour(1))
  expect tag.reprice([winter()]) == 7200
}

test "a sale price that turns up again is held until she answers" {
  var tag = on_winter_sale()
  expect tag.reprice([]) == 10_000
  tag.observe(price(8000), [], hour(1), is_present_sale_price: false)
  expect tag.reprice([flash()]) == 8000
  expect tag.reprice([winter()]) == 8000
  expect tag.reprice([]) == 8000

  (answer, regular, discounted) = each((Answer.keep, 8000, 5600), (Answer.restore, 10_000, 7000))
  expect tag.answer(answer, [], hour(1))
  expect tag.reprice([]) == regular
  expect tag.reprice([flash()]) == discounted
}

test "another product's sale price is held, unless it's this one's regular price" {
  var tag = on_winter_sale()
  tag.observe(price(4000), [winter()], hour(1), is_present_sale_price: true)
  expect tag.state == :held(price(10_000), price(4000))
  tag.observe(price(10_000), [winter()], hour(1), is_present_sale_price: true)
  expect tag.state == :regular(price(10_000))
}

test "the price of a save that was undone still counts as a sale price" {
  var tag = Tag(price(10_000))
  tag.plan(top(), [winter()])
  tag.settle(has_landed: false)
  expect tag.state == :regular(price(10_000))
  tag.observe(price(8000), [winter()], hour(1), is_present_sale_price: false)
  expect tag.state is :held(_, _)
}

// Winter takes each of these to the next.
table Typed  | cents: Cents {
  hundred    | 10_000
  eighty     | 8000
  sixty_four | 6400
}

// What one pass finds in a product's row. A price that she doesn't type stays as it was.
data Pass {
  typed: Typed?,
  stated: Typed?,
  is_present_sale_price: Bool,
  answer: Answer?,
  has_winter: Bool,
}

fn Tag.go_through(edit self, pass: Pass) {
  found = price(pass.typed?.cents else @state.shown() else panic("no price here is blank"))
  match pass.stated {
    some(stated) => @observe_stated(price(stated.cents), found)
    none => @observe(found, [], hour(1), pass.is_present_sale_price)
  }

  if pass.answer is some(answer) { _ = @answer(answer, [], hour(1)) }
  running: List<Promotion> = if pass.has_winter { [winter()] } else { [] }
  _ = @reprice(running)
}

test "an amount that it has been on sale at is held, except while that's its regular price" (
  passes: [Pass; 12],
) {
  var tag = on_winter_sale(), sold_at: List<Cents> = [8000]
  for pass in passes {
    tag.go_through(pass)
    if tag.state is :on_sale(_, sale) { sold_at.push_unique(sale.cents) }
    for cents in sold_at {
      is_regular = tag.state.regular_price()?.cents == cents
      expect tag.sale_prices.has(cents) != is_regular and tag.doubts(cents) != is_regular
    }
  }
}

test "another product's sale price that she kept goes back to being only that" {
  var tag = Tag(price(10_000))
  tag.observe(price(4000), [], hour(1), is_present_sale_price: true)
  expect tag.answer(:keep, [], hour(1))
  if each(true, false) { tag.observe_stated(price(4000), price(4000)) }
  tag.observe(price(10_000), [], hour(1), is_present_sale_price: false)
  expect not tag.doubts(4000)
  tag.observe(price(4000), [], hour(1), is_present_sale_price: false)
  expect tag.state == :held(price(10_000), price(4000))
}

test "a state is saved under the name that earlier builds gave it" {
  (state, name) = each(
    (State.restored(price(100), price(80)), `"leftover":`),
    (State.left_over(price(100), 80), `"stale":`),
    (State.superseded(price(100), 80), `"outdated":`),
  )
  expect json.encode(Tag { state, sale_prices: [80] }).contains(name)
}

test "a tag's fields are saved under the names that earlier builds gave them" {
  tag = Tag {
    state: :regular(price(100)),
    sale_prices: [80, 70],
    former_prices: [90],
    lookalikes: [70],
    is_unstated: true,
    kept: 100,
  }

  expect json.encode(tag)
    == `{"state":{"regular":{"cents":100,"text":"1.00"}},"sale_prices":[80,70],"former_prices":[90],"lookalikes":[70],"is_unstated":true,"kept":100}`
}
