// A shop's folder, where the product file and the ledger have to change together, despite crashes
// and an editor that takes no lock.
//
// A save writes the new product file as a draft, notes its plan in the ledger, and exchanges the
// draft with the product file in one system call. Nobody else uses the draft's name, so whatever
// happens to the product file afterward, what's under that name tells how far the save got:
//
//     the new file     the exchange didn't happen
//     the old file     it happened
//     anything else    it happened just as she saved, and displaced her version
import codec
import io
import json { Json }
import sha256
import zone { Zone }
import ./ledgers { Change, Ledger }
import ./products { Catalog }
import ./promotions { Promotion }
import ./schedule { blank_schedule, read_schedule }

pub const schedule_file = "promotions.csv"
const own_folder = ".prices-back"
const records_file = ".prices-back/ledger.json"
const lock_wait = 30s

// This is beside the product file, since a power cut can leave a move between folders half done.
const draft_file = ".prices-back.draft"

// A save that's under way, with the digests of the product file before and after it.
data Save { before: Text, after: Text }

data Records { product_file: Text, ledger: Ledger, save: Save? = none, untold: List<Change> = [] }

Records is Json {
  is_saved = true
  omits_defaults = true  // An older build refuses a field that it doesn't know, even an empty one.
}

pub type ShopError =
  | not_set_up
  | already_set_up
  | may_be_on_sale(reason: Text)
  | damaged_ledger(reason: Text)
  | unusable(file: Text, reason: Text)
  | being_edited(file: Text)

fn ShopError.message(self) -> Text {
  match self {
    :not_set_up =>
      "there's no {records_file} here; if every price is a regular one, start with `init`"
    :already_set_up => "this shop is already set up"
    :may_be_on_sale(reason) => "{reason}; no ledger was started, since some prices may be sale prices; check that every price is regular, and take out the rows that have begun or have a mistake until `init` is done"
    :damaged_ledger(reason) => "{records_file} is damaged ({reason}), so no price was changed"
    :unusable(file, reason) => "{file}: {reason}"
    :being_edited(file) => "{file}: another program is writing it"
  }
}

// A failure, in the words that she's told it in.
pub data Explained { message: Text }

// Does some work on a shop, and turns any failure into its message.
pub fn explaining<T>(work: fn() -> T fails ShopError | io.Error) -> T fails Explained {
  work() catch e {
    message = match e {
      ShopError(failure) => failure.message()
      io.Error(failure) => failure.unquoted()
    }

    fail Explained { message }
  }
}

// Other runs of the program wait until this is dropped.
pub type Shop {
  pub readonly product_file: Text,
  pub ledger: Ledger,
  pub readonly untold: List<Change>,  // late changes, which are kept until they've been printed
  folder: io.Folder,
  lock: io.Lock,
  recorded: Records,  // what's on the disk
}

// Even a sale that's over may have left its prices behind, and a mistake may hide one.
fn check_no_sale_has_begun(folder: io.Folder, local: Zone) {
  schedule = explaining(() => read_promotions(folder, local)) catch e {
    fail ShopError.may_be_on_sale(e.message)
  }

  now = Clock.now()
  begun = schedule.filter(promotion => promotion.starts <= now)
  if begun.is_empty() { return }

  names = Set.of(begun.map(promotion => promotion.name)).keys()
  verb = if names.size == 1 { "has" } else { "have" }
  fail ShopError.may_be_on_sale("{schedule_file}: {names.join(" and ")} {verb} begun")
}

// Starts a ledger that takes each row's regular_price, or else its price, as regular.
pub fn set_up(path: Path, product_file: Str, local: Zone) -> (Catalog, Ledger) {
  // No ledger is started if a sale in her schedule could have changed a price.
  claim before io.Folder.save {
    (any io.Folder.exists(_, name) returned false { name == schedule_file })
      or (last read_whole(_, name) returned contents
        and name == schedule_file
        and last read_schedule(text, _) returned promotions
        and text == contents
        and any Clock.now returned now {
          every promotion in promotions { now < promotion.starts }
        })
  }

  folder = io.Folder.open_to_edit(path)
  catalog = read_catalog(folder, product_file, Ledger {})
  if folder.exists(records_file) { fail ShopError.already_set_up }
  if folder.exists(schedule_file) { check_no_sale_has_begun(folder, local) }

  // Another `init` may get the lock first.
  folder.make_folders(own_folder)
  _lock = folder.subfolder(own_folder).lock(lock_wait)
  if folder.exists(records_file) { fail ShopError.already_set_up }

  if not folder.exists(schedule_file) { folder.save_new(schedule_file, blank_schedule()) }
  ledger = Ledger(catalog, Clock.now())
  folder.save(records_file, json.encode(Records { product_file, ledger }))
  (catalog, ledger)
}

pub fn Shop.open(path: Path) -> Shop {
  folder = io.Folder.open_to_edit(path)
  if not folder.exists(records_file) { fail ShopError.not_set_up }
  lock = folder.subfolder(own_folder).lock(lock_wait)
  contents = folder.read(records_file)
  recorded = json.decode_saved<Records>(contents) catch e { fail ShopError.damaged_ledger("{e}") }
  if recorded.save is none and not recorded.ledger.planned_prices().is_empty() {
    fail ShopError.damaged_ledger("it has planned prices but no save")
  }

  Shop {
    product_file: recorded.product_file,
    ledger: recorded.ledger,
    untold: recorded.untold,
    folder,
    lock,
    recorded,
  }
}

// Reads a file, unless it may be half written.
fn read_whole(folder: io.Folder, name: Str) -> List<u8> {
  // The file was the same before and after the read, and nobody was seen writing it.
  claim before io.Folder.read { io.Folder.stat returned _ }
  claim if succeeds {
    (after io.Folder.read returned _ {
      io.Folder.stat returned _ and io.Folder.is_open_for_writing returned _
    })
      and (every io.Folder.is_open_for_writing returned is_open { is_open != true })
      and last io.Folder.stat returned latest
      and every io.Folder.stat returned earlier { earlier == latest }
  }

  stat = folder.stat(name)
  contents = folder.read(name) catch io.Error { reason: :changed, .. } {
    fail ShopError.being_edited(name)
  }

  if folder.is_open_for_writing(name) == true or folder.stat(name) != stat {
    fail ShopError.being_edited(name)
  }

  contents
}

fn read_catalog(folder: io.Folder, name: Str, ledger: Ledger) -> Catalog {
  contents = read_whole(folder, name)
  Catalog.read(contents, ledger.had_minimums, sku => ledger.last_amounts(sku)) catch e {
    fail ShopError.unusable(name, e.reason)
  }
}

fn read_promotions(folder: io.Folder, local: Zone) -> List<Promotion> {
  contents = read_whole(folder, schedule_file)
  read_schedule(contents, local) catch e { fail ShopError.unusable(schedule_file, e.reason) }
}

pub fn Shop.catalog(self) -> Catalog { read_catalog(@folder, @product_file, @ledger) }
pub fn Shop.promotions(self, local: Zone) -> List<Promotion> { read_promotions(@folder, local) }

fn digest(contents: [u8]) -> Text { codec.hex(sha256.sha256(contents)) }

// Whether the file has these contents, and nobody is about to change them.
fn Shop.holds(self, name: Str, expected_digest: Str) -> Bool {
  if not @folder.exists(name) { return false }
  contents = read_whole(@folder, name) catch ShopError(_) { return false }
  digest(contents) == expected_digest
}

fn Shop.record(edit self, save: Save?) {
  claim identical(@ledger, old @ledger) and @product_file == old @product_file
  claim @untold == old @untold
  claim if succeeds {
    identical(@recorded, Records {
      product_file: @product_file,
      ledger: @ledger,
      save,
      untold: @untold,
    })
      and any io.Folder.save(_, name, contents) returned _ {
        name == records_file and contents == json.encode(@recorded).bytes
      }
  }

  records = Records { product_file: @product_file, ledger: @ledger, save, untold: @untold }
  @folder.save(records_file, json.encode(records))
  @recorded = records
}

// Whether the latest write of the ledger had this plan, and names the draft that was staged for it.
spec fn is_on_record(plan: Ledger, catalog: Catalog) -> Bool {
  last Shop.record(shop, noted) returned _
    and identical(shop.ledger, plan)
    and noted is some(save)
    and save.before == digest(catalog.text)
    and last io.Folder.stage(_, _, draft) returned _
    and save.after == digest(draft)
}

// Saves the ledger and the prices that it has planned for this catalog, and returns the changes.
// If she has saved since the catalog was read, her file stays and this fails with `being_edited`.
pub fn Shop.save(edit self, catalog: Catalog, now: Moment) -> List<Change> {
  // The draft is this catalog with the planned prices.
  claim before io.Folder.stage(_, _, draft, at) {
    at == draft_file and draft == catalog.with_prices((old @ledger).planned_prices()).bytes
  }

  // No price is replaced until the ledger that remembers it is on the disk.
  claim before io.Folder.swap { is_on_record(old @ledger, catalog) }
  claim before io.Folder.rename { is_on_record(old @ledger, catalog) }

  // Her file is checked once more, since a rename can't be undone.
  claim before Shop.publish_draft {
    last Shop.holds(_, name, expected) returned true
      and name == old @product_file
      and expected == digest(catalog.text)
  }

  // A draft that's missing counts as published, so it has to exist before the save is noted.
  claim before Shop.record(_, noted) { noted is none or io.Folder.stage returned _ }

  // The whole ledger is saved, even if no price changes.
  claim if succeeds {
    @recorded.ledger == @ledger
      and @ledger.in_effect == (old @ledger).in_effect
      and @ledger.had_minimums == (old @ledger).had_minimums
  }

  prices = @ledger.planned_prices()
  if prices.is_empty() {
    if @ledger != @recorded.ledger { @record(none) }
    return []
  }

  text = catalog.with_prices(prices)
  save = Save { before: digest(catalog.text), after: digest(text) }
  @folder.stage(@product_file, text, at: draft_file)
  @record(save)
  if @holds(@product_file, save.before) { @publish_draft() }
  :landed(changes) = @settle(now) else fail ShopError.being_edited(@product_file)
  changes
}

fn Shop.publish_draft(self) {
  can_swap = @folder.swap(draft_file, @product_file) catch io.Error { reason: :busy, .. } { return }
  if not can_swap { @folder.rename(draft_file, @product_file) }
}

pub type Settlement = no_save | landed(List<Change>) | undone

// Ends the save that's under way, whether this run began it or one that crashed did.
pub fn Shop.settle(edit self, now: Moment) -> Settlement {
  // The ledger gets the verdict that the files gave, and only once those files are durable.
  claim before Ledger.settle(_, has_landed) {
    last Shop.resolve returned verdict and verdict.has_landed == has_landed
  }

  claim before Shop.record {
    (old @recorded).save is none
      or (Ledger.settle returned _ and after Shop.resolve returned _ { io.Folder.sync returned _ })
  }

  // The same write has the late changes, so that a crash can't keep them from her.
  claim before Shop.record(shop, _) {
    (every change in old @untold { shop.untold.has(change) })
      and every Ledger.settle returned changes {
        every change in changes {
          if change.is_late(now) { shop.untold.has(change) }
        }
      }
  }

  claim before Shop.rescue_draft { last Shop.record(_, noted) returned _ and noted is not none }
  claim before io.Folder.remove(_, name) {
    name == draft_file and last Shop.record(_, noted) returned _ and noted is none
  }

  claim @ledger.in_effect == (old @ledger).in_effect
  claim @ledger.had_minimums == (old @ledger).had_minimums
  claim if succeeds and (old @recorded).save is not none {
    identical(@recorded.ledger, @ledger) and @recorded.save is none
  }

  var settlement = Settlement.no_save
  if @recorded.save is some(save) {
    verdict = @resolve(save)
    @folder.sync()
    changes = @ledger.settle(verdict.has_landed)
    @untold.append(changes.filter(change => change.is_late(now)))
    settlement = if verdict.has_landed { :landed(changes) } else { :undone }
    if verdict.is_draft_hers {
      // Moving the draft destroys the evidence too, so the verdict goes first. The save stays
      // noted, or the run after a crash would delete her version as a stray draft.
      @record(save)
      @rescue_draft()
    }
  } else if not @folder.exists(draft_file) {
    return :no_save
  }

  // The draft is the evidence, so the verdict has to be durable before it goes. That holds even
  // for a verdict that was just read, since its run may have died before syncing it.
  @record(none)
  @folder.remove(draft_file)
  settlement
}

// Forgets late changes that have been printed. The shop is opened afresh, since it mustn't stay
// locked while a print waits for its reader.
pub fn mark_told(path: Path, told: Set<Change>) {
  // Another run may have crashed since, so its plan and its save are left for settling.
  claim before Shop.record(shop, noted) {
    identical(shop.ledger, shop.recorded.ledger) and noted == shop.recorded.save
  }

  // It may have late changes of its own too.
  claim before Shop.record(shop, _) {
    every change in shop.recorded.untold { shop.untold.has(change) != told.has(change) }
  }

  claim never uses files except [Shop.open, Shop.record]

  var shop = Shop.open(path)
  shop.untold.retain(change => not told.has(change))
  shop.record(shop.recorded.save)
}

data Verdict {
  has_landed: Bool,             // the save's prices reached the product file
  is_draft_hers: Bool = false,  // the draft's name holds a version of hers, which has to be kept
}

// If the save displaced a version of hers, that's put back, unless she has saved another since.
fn Shop.resolve(self, save: Save) -> Verdict {
  // A disk that can't exchange names has the draft renamed instead.
  if not @folder.exists(draft_file) or @holds(draft_file, save.before) {
    return Verdict { has_landed: true }
  }

  if @holds(draft_file, save.after) { return Verdict { has_landed: false } }

  // With no prices planned, the verdict is on record already, and it's too late to undo the save.
  is_undone = not @ledger.planned_prices().is_empty()
    and @holds(@product_file, save.after)
    and @folder.swap(draft_file, @product_file)
  is_draft_hers = not @holds(draft_file, save.after)

  // A power cut can also undo the exchange, after she has edited the new file.
  Verdict { has_landed: not is_undone and not @holds(@product_file, save.before), is_draft_hers }
}

fn Shop.rescue_prefix(self) -> Text { "{@product_file}.rescued-" }

fn Shop.rescue_draft(self) {
  var number = 1
  while @folder.exists("{@rescue_prefix()}{number}") { number += 1 }
  @folder.rename_new(draft_file, "{@rescue_prefix()}{number}")
}

// Versions of hers that a save displaced and couldn't put back.
pub fn Shop.rescued_files(self) -> List<Text> {
  @folder.list_names().filter(name => name.starts_with(@rescue_prefix()))
}
