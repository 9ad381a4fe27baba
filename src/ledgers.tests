import ./samples { hour, price, sale }

// A shop with no disk: the text of the product file, and its ledger.
type Desk { text: Text, ledger: Ledger = Ledger {} }

const header = "sku,category,size,price,min_price\n"

fn winter() -> Promotion { sale("Winter", :percent(2000)) }
fn flash() -> Promotion { sale("Flash", :amount(1500), starts: 1) }

fn Desk.apply(edit self, running: [Promotion]) {
  @ledger.follow_renamings(running)
  catalog = Catalog.read(@text)
  _ = @ledger.observe(catalog, hour(1))
  @ledger.plan(catalog, running)
  @text = catalog.with_prices(@ledger.planned_prices())
  _ = @ledger.settle(has_landed: true)
}

fn Desk.state(self, sku: Str) -> State? { @ledger.tags.get(sku)?.state }

fn Desk.holds_new_row(self, sku: Str, suggested: Price?) -> Bool {
  @state(sku) == :held(none, price(8000)) and @ledger.tags.get(sku)?.suggested == suggested
}

fn in_winter() -> Desk {
  var desk = Desk { text: "{header}A,tops,M,100.00\nB,hats,S,50.00\n" }
  desk.apply([winter()])
  expect desk.text == "{header}A,tops,M,80.00\nB,hats,S,40.00\n"
  desk
}

test "sorting the rows and respelling the prices aren't edits" {
  var desk = in_winter()
  desk.text = "{header}B,hats,S,40\nA,tops,M,80\n"
  desk.apply([])
  expect desk.text == "{header}B,hats,S,50.00\nA,tops,M,100.00\n"
}

test "a regular price comes back as she last spelled it" {
  var desk = Desk { text: "{header}A,tops,M,100.00\n" }
  desk.apply([])
  desk.text = "{header}A,tops,M,$100\n"
  desk.apply([winter()])
  desk.apply([])
  expect desk.text == "{header}A,tops,M,$100\n"
}

test "a new product joins the sale, but a copied or renamed row isn't discounted twice" {
  var desk = in_winter()
  original = each("", "A,tops,M,80.00\n")
  desk.text = "{header}{original}A2,tops,L,80.00\nC,tops,M,10.00\n"
  desk.apply([winter()])
  expect desk.text == "{header}{original}A2,tops,L,80.00\nC,tops,M,8.00\n"
  expect desk.holds_new_row("A2", suggested: price(10_000))
}

test "a row that was copied or renamed in a window left open since the sale is held" {
  var desk = in_winter()
  desk.apply([])
  desk.text = "{header}{each("", "A,tops,M,80.00\n")}A2,tops,L,80.00\n"
  desk.apply([flash()])
  expect desk.holds_new_row("A2", suggested: price(10_000))
}

test "SKUs that are swapped during a sale are held" {
  var desk = in_winter()
  desk.text = "{header}B,tops,M,80.00\nA,hats,S,40.00\n"
  desk.apply([winter()])
  expect desk.state("A") == :held(price(10_000), price(4000))
  expect desk.state("B") == :held(price(5000), price(8000))
}

test "a running sale's price is still suspect once its row has gone" {
  var desk = in_winter()
  if each(true, false) {
    desk.text = "{header}B,hats,S,40.00\n"
    desk.apply([winter()])
  }

  desk.text = "{header}B,hats,S,80.00\n"
  desk.apply([winter()])
  expect desk.state("B") == :held(price(5000), price(8000))
}

test "it's still suspect once that sale has been extended and renamed" {
  var desk = in_winter()
  desk.text = "{header}B,hats,S,40.00\n"
  ends = each(10, 20)
  for name in ["Winter", "January"] { desk.apply([sale(name, :percent(2000), 0, ends)]) }
  desk.text = "{header}B,hats,S,80.00\n"
  desk.apply([])
  expect desk.state("B") == :held(price(5000), price(8000))
}

test "once its row has gone and its sale is over, a price is free for another product" {
  var desk = in_winter()
  desk.text = "{header}B,hats,S,40.00\n"
  desk.apply([flash()])
  desk.text = "{header}B,hats,S,80.00\n"
  desk.apply([flash()])
  expect desk.state("B") == :regular(price(8000))
}

test "no regular price is guessed for a row that could be a copy of either of two" {
  var desk = Desk { text: "{header}A,tops,M,100\nB,tops,M,90,80\n" }
  desk.apply([winter()])
  desk.text += "C,tops,M,80.00\n"
  desk.apply([winter()])
  expect desk.holds_new_row("C", suggested: none)

  // That still goes once B has moved on, since the next row could be a copy of C.
  desk.text = "{header}A,tops,M,80.00\nB,tops,M,95\nC,tops,M,80.00\n"
  desk.apply([winter()])
  desk.text += "D,tops,M,80.00\n"
  desk.apply([winter()])
  expect desk.holds_new_row("D", suggested: none)
}

test "a row that's cut during a sale and pasted back afterward gets its price back" {
  var desk = in_winter()
  desk.text = header
  desk.apply([])
  desk.text += "A,tops,M,80.00\n"
  desk.apply([])
  expect desk.text == "{header}A,tops,M,100.00\n"
}

test "a minimum that changes during a sale takes effect" {
  (minimum, expected) = each(("85", "85.00"), ("120", "100.00"), ("cost", "100.00"))
  var desk = in_winter()
  desk.text = "{header}A,tops,M,80.00,{minimum}\n"
  desk.apply([winter()])
  expect desk.text == "{header}A,tops,M,{expected},{minimum}\n"
}

// These prices are each other's sale prices, so that her edits often look like the program's.
table Typed   | cents: Cents {
  hundred     | 10_000
  eighty_five | 8500
  eighty      | 8000
  sixty_four  | 6400
  fifty       | 5000
}

type Step = toggle_winter | toggle_flash | type_in(Typed) | save_old_window(u8)

test "any run of sales and edits matches a plain model" (steps: List<Step>) {
  var desk = Desk { text: "{header}A,tops,M,100.00,50\n" }
  desk.apply([])

  var regular = 10_000, shown = 10_000, is_held = false
  var has_winter = false, has_flash = false, skips_winter = false, skips_flash = false
  var ever_shown: List<Int> = [shown], ever_discounted = List<Int>()
  for step in steps {
    var saved = shown
    match step {
      :toggle_winter => has_winter = not has_winter
      :toggle_flash => has_flash = not has_flash
      :type_in(typed) => saved = typed.cents
      :save_old_window(age) => saved = ever_shown[Int(age) % ever_shown.size]
    }

    if saved != shown {
      is_held = ever_discounted.has(saved)
      if not is_held {
        (regular, skips_winter, skips_flash) = (saved, has_winter, has_flash)
      }
    }

    shown = saved
    if not is_held {
      shown = regular
      if has_winter and not skips_winter { shown = min(shown, max(regular * 4 / 5, 5000)) }
      if has_flash and not skips_flash { shown = min(shown, max(regular - 1500, 5000)) }
      if shown != regular { ever_discounted.push(shown) }
    }

    ever_shown.push(shown)

    var running = List<Promotion>()
    if has_winter { running.push(winter()) }
    if has_flash { running.push(flash()) }
    desk.text = "{header}A,tops,M,{price(saved).text},50\n"
    desk.apply(running)
    expect desk.text == "{header}A,tops,M,{price(shown).text},50\n"
  }
}
