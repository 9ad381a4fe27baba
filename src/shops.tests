import system { FakeDisk }
import ./promotions { Promotion }
import ./samples { sale }

const regular = "sku,category,size,price\nA,tops,M,100\n"
const discounted = "sku,category,size,price\nA,tops,M,80.00\n"

fn disk_with_products() -> FakeDisk {
  var disk = FakeDisk.new()
  disk.write_file("shop/products.csv", regular)
  disk
}

with Fs, Disk, FileInfo, FileControl = disk_with_products()

fn apply(is_on_sale: Bool) {
  var shop = Shop.open("shop")
  _ = shop.settle()
  catalog = shop.catalog()
  _ = shop.ledger.observe(catalog)
  running: List<Promotion> = if is_on_sale { [sale("Winter", :percent(2000))] } else { [] }
  shop.ledger.plan(catalog, running)
  _ = shop.save(catalog)
}

test "the regular price is remembered from one run to the next" {
  Fs.supports_swaps = each(true, false)
  _ = set_up("shop", "products.csv")
  apply(is_on_sale: true)
  apply(is_on_sale: true)
  expect io.read_text("shop/products.csv") == discounted
  apply(is_on_sale: false)
  expect io.read_text("shop/products.csv") == regular
  expect io.list_names("shop") == [".prices-back", "products.csv", "promotions.csv"]
}

test "the regular price comes back wherever the power failed" {
  Fs.supports_swaps = each(true, false)
  _ = set_up("shop", "products.csv")
  changes = each(0..=35)
  Disk.power_loss_after = changes
  apply(is_on_sale: true) catch _ { expect changes < 35 }
  Disk.restart(each(0..6))

  expect [regular, discounted].has(io.read_text("shop/products.csv"))
  apply(is_on_sale: false)
  expect io.read_text("shop/products.csv") == regular
}

test "a missing or damaged ledger is never started afresh" {
  expect apply(is_on_sale: true) fails ShopError.not_set_up
  _ = set_up("shop", "products.csv")
  io.save("shop/.prices-back/ledger.json", "")
  expect apply(is_on_sale: true) fails ShopError.damaged_ledger(_)
  expect set_up("shop", "products.csv") fails ShopError.already_set_up
}
