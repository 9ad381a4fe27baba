import system { FakeDisk }
import zone { Zone }
import ./promotions { Promotion }
import ./samples { sale }

const regular = "sku,category,size,price\nA,tops,M,100\n"
const discounted = "sku,category,size,price\nA,tops,M,80.00\n"

fn disk_with_products() -> FakeDisk {
  var disk = FakeDisk.new()
  disk.write_file("shop/products.csv", regular)
  disk
}

with Fs, Disk, FileInfo, FileControl = disk_with_products()

fn apply(is_on_sale: Bool) {
  var shop = Shop.open("shop")
  _ = shop.settle(Clock.now())
  catalog = shop.catalog()
  _ = shop.ledger.observe(catalog, Clock.now())
  running: List<Promotion> = if is_on_sale { [sale("Winter", :percent(2000))] } else { [] }
  shop.ledger.plan(catalog, running)
  _ = shop.save(catalog, Clock.now())
}

test "the regular price is remembered from one run to the next" {
  Fs.supports_swaps = each(true, false)
  _ = set_up("shop", "products.csv", Zone.new_utc())
  apply(is_on_sale: true)
  apply(is_on_sale: true)
  expect io.read_text("shop/products.csv") == discounted
  apply(is_on_sale: false)
  expect io.read_text("shop/products.csv") == regular
  expect io.list_names("shop") == [".prices-back", "products.csv", "promotions.csv"]
}

test "the regular price comes back wherever the power failed" {
  Fs.supports_swaps = each(true, false)
  _ = set_up("shop", "products.csv", Zone.new_utc())
  changes = each(0..=35)
  Disk.power_loss_after = changes
  apply(is_on_sale: true) catch _ { expect changes < 35 }
  Disk.restart(each(0..6))

  expect [regular, discounted].has(io.read_text("shop/products.csv"))
  apply(is_on_sale: false)
  expect io.read_text("shop/products.csv") == regular
}

test "a missing or damaged ledger is never started afresh" {
  expect apply(is_on_sale: true) fails ShopError.not_set_up
  _ = set_up("shop", "products.csv", Zone.new_utc())
  io.save("shop/.prices-back/ledger.json", "")
  expect apply(is_on_sale: true) fails ShopError.damaged_ledger(_)
  expect set_up("shop", "products.csv", Zone.new_utc()) fails ShopError.already_set_up
}

test "a ledger that contradicts itself changes no price" {
  _ = set_up("shop", "products.csv", Zone.new_utc())
  apply(is_on_sale: true)
  (sound, damaged) = each(
    (`"sale_prices":[8000]`, `"sale_prices":[8000,10000]`),
    (`"sale_prices":[8000]`, `"sale_prices":[]`),
    (`"sale_prices":`, `"planned":{"regular":{"cents":1,"text":"0.01"}},"sale_prices":`),
  )
  ledger = io.read_text("shop/.prices-back/ledger.json").replace(`"planned":null,`, "")
  expect ledger.contains(sound)
  io.save("shop/.prices-back/ledger.json", ledger.replace(sound, damaged))
  expect apply(is_on_sale: false) fails ShopError.damaged_ledger(_)
  expect io.read_text("shop/products.csv") == discounted
}

test "no price is changed while another program has the file open for writing" {
  _ = set_up("shop", "products.csv", Zone.new_utc())
  var shop = Shop.open("shop")
  catalog = shop.catalog()
  shop.ledger.plan(catalog, [sale("Winter", :percent(2000))])

  editor = io.open_to_write("shop/products.csv")
  expect shop.catalog() fails ShopError.being_edited(_)
  expect shop.save(catalog, Clock.now()) fails ShopError.being_edited(_)
  editor.add("B,hats,S,9\n")
  expect io.read_text("shop/products.csv") == "{regular}B,hats,S,9\n"
}

test "a save of hers since the file was read is kept, even if the disk can't exchange names" {
  Fs.supports_swaps = each(true, false)
  _ = set_up("shop", "products.csv", Zone.new_utc())
  var shop = Shop.open("shop")
  catalog = shop.catalog()
  shop.ledger.plan(catalog, [sale("Winter", :percent(2000))])
  io.save("shop/products.csv", regular.replace("100", "95"))
  expect shop.save(catalog, Clock.now()) fails ShopError.being_edited(_)
  expect io.read_text("shop/products.csv") == regular.replace("100", "95")
}

test "a save isn't undone once the ledger says that it landed" {
  _ = set_up("shop", "products.csv", Zone.new_utc())
  apply(is_on_sale: true)

  // This is how a crash just before a rescue leaves things.
  var shop = Shop.open("shop")
  shop.record(Save { before: digest(regular), after: digest(discounted) })
  io.save("shop/.prices-back.draft", "hers")
  _ = shop.settle(Clock.now())
  expect io.read_text("shop/products.csv") == discounted
  expect io.read_text("shop/products.csv.rescued-1") == "hers"
}
