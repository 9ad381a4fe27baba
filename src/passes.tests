// Compares whole passes with a plain model of a shop, which is written from README.md and NOTES.md,
// and shares no code with the program. Each pass starts from the disk, as after a restart.
import system { FakeDisk }
import zone { Zone }
import ./shops { set_up }

with Fs, Disk, FileInfo, FileControl = FakeDisk.new()

table Sku | category: Str | size: Str | minimum: Int? {
  tee     | "tops"        | "M"       | 5000
  vest    | "tops"        | "S"       | 0
  hat     | "hats"        | "M"       | none
}

// A row's price and regular_price, in cents, unless they're blank.
data Cells { price: Int? = none, stated: Int? = none }
type Rows = Map<Sku, Cells>

// What she has done with the minimum's column.
table Column | heading: Str {
  filled     | ",min_price"
  respelled  | ",Minimum"
  emptied    | ",min_price"
  mistyped   | ",min_prise"
  deleted    | ""
}

fn Column.cell(self, sku: Sku) -> Text {
  if self is :deleted { return "" }
  if self is not :emptied and sku.minimum is some(cents) { ",{cents / 100}" } else { "," }
}

fn cell(amount: Int?) -> Text {
  cents = amount else return ""
  "{cents / 100}.{(cents % 100).zero_pad(2)}"
}

// The regular_price column is only there while it has something in it.
fn spelled(rows: Rows, column: Column = :filled, has_last_line_end: Bool = true) -> Text {
  is_stating = rows.any((_, cells) => cells.stated is not none)
  var text =
    "sku,category,size,price{if is_stating { ",regular_price" } else { "" }}{column.heading}\n"
  for sku, cells in rows {
    text.add("{sku.name},{sku.category},{sku.size},{cell(cells.price)}")
    if is_stating { text.add(",{cell(cells.stated)}") }
    text.add("{column.cell(sku)}\n")
  }

  if has_last_line_end { text } else { text.trim_end() }
}

// Every week has these sales, under the same names. Days count from 1 March 2027.
table Kind | cells: Str  | first_day: Int | end_day: Int {
  winter   | "tops,,20%" | 1              | 5
  flash    | ",M,15 off" | 2              | 4
  token    | ",,1%"      | 3              | 6
}

type RoundTo = Int where 0 <= it <= 99
type Roundings = Map<Kind, RoundTo>

data Event { name: Text, kind: Kind, round_to: RoundTo?, starts: Int, ends: Int }

// How her files are spelled at one pass.
data Spelling {
  column: Column = :filled,
  misnamed: List<Kind> = [],
  roundings: Roundings = Map(),
  has_last_line_end: Bool = true,
}

fn events(spelling: Spelling) -> List<Event> {
  var all = List<Event>()
  for monday in 0..21 by 7 {
    for kind in Kind.all {
      name: Text = if spelling.misnamed.has(kind) { kind.name.upper_ascii() } else { kind.name }
      (starts, ends) = (monday + kind.first_day, monday + kind.end_day)
      all.push(Event { name, kind, round_to: spelling.roundings.get(kind), starts, ends })
    }
  }

  all
}

// The round_to column is only there while it has something in it.
fn schedule_text(spelling: Spelling) -> Text {
  var text = "name,category,size,discount,starts,ends"
  text.add(if spelling.roundings.is_empty() { "\n" } else { ",round_to\n" })
  for event in events(spelling) {
    (starts, ends) = ((event.starts + 1).zero_pad(2), (event.ends + 1).zero_pad(2))
    text.add("{event.name},{event.kind.cells},2027-03-{starts} 09:00,2027-03-{ends} 09:00")
    text.add(if event.round_to is some(cents) { ",{cell(cents)}\n" } else { "\n" })
  }

  text
}

// Looks outward a cent at a time, and downward first.
fn Event.rounded(self, discounted: Int) -> Int {
  if @round_to is none or discounted <= 0 { return discounted }
  for distance in 0..100 {
    for cents in [discounted - distance, discounted + distance] {
      if cents % 100 == @round_to { return cents }
    }
  }

  panic("one of a hundred amounts in a row has those cents")
}

fn Event.price(self, sku: Sku, regular: Int, minimum: Int) -> Int {
  discounted = match @kind {
    :winter if sku is not :hat => (regular * 80 + 50) / 100
    :flash if sku is not :vest => regular - 1500
    :token => (regular * 99 + 50) / 100
    else => return regular
  }

  max(@rounded(discounted), minimum)
}

// What the model knows about one SKU.
data Memory {
  regular: Int?,
  suggested: Int? = none,  // what `restore` offers, if it has no regular price
  shown: Int?,
  stated: Int? = none,    // its regular_price cell, when its row was last usable
  is_held: Bool = false,  // because of its price cell
  doubted: Int? = none,   // the regular_price that has it on hold
  is_pinned: Bool = false,
  is_left_over: Bool = false,
  sale: Event? = none,
  sale_prices: Set<Int> = Set(),  // including any that it was held at
  own_sale_prices: Set<Int> = Set(),
  regular_prices: Set<Int> = Set(),
  arrived_at: Int? = none,  // the price that was left over when its row was new
  sits_out: List<Event> = [],
}

fn Memory.suspects(self, cents: Int) -> Bool { @sale_prices.has(cents) and @regular != cents }

// What `restore` would make its regular price.
fn Memory.offer(self) -> Int? {
  cents = try (@regular else @suggested)
  if @suspects(cents) { none } else { cents }
}

fn Memory.set_regular(edit self, regular: Int?) {
  if regular is some(cents) { _ = @regular_prices.add(cents) }
  @regular = regular
}

fn Memory.make_hers(edit self, in_effect: [Event]) {
  @set_regular(@shown)
  (@is_held, @sits_out) = (false, in_effect)
}

// Beside a regular_price, a price is blank, left over or pinned.
fn Memory.judge_price(edit self) {
  @is_left_over = @shown is some(cents)
    and (@regular_prices.has(cents) or @own_sale_prices.has(cents) or @arrived_at == cents)
  @is_pinned = @shown is not none and not @is_left_over
  @is_held = @is_left_over and @regular is none
}

fn Memory.accept(edit self, stated: Int) {
  @set_regular(stated)
  @doubted = none
  if @shown == stated { @sale = none }
  if not @is_held { return }
  @judge_price()
  if @shown == stated { @is_left_over = false }  // She has kept it.
}

fn Memory.take_in_stated(edit self, stated: Int, found: Int?) {
  @stated = stated
  is_its_own = @suspects(stated) and @own_sale_prices.has(stated)
  if is_its_own or (@is_held and @shown == stated) or @doubted == stated {
    @doubted = stated
  } else {
    if @suspects(stated) { _ = @sale_prices.swap_remove(stated) }  // It was only ever another's.
    @accept(stated)
  }

  if found == @shown { return }
  (@shown, @sale) = (found, none)
  @judge_price()
}

data Model {
  rows: Rows,
  column: Column = :filled,
  has_last_line_end: Bool = true,
  cut_short: Sku? = none,
  had_minimums: Bool = false,  // when the column was last seen
  memories: Map<Sku, Memory> = Map(),
  in_effect: List<Event> = [],
  late: Set<Sku> = Set(),      // what the last pass changed after its sale had ended
  replaced: Set<Sku> = Set(),  // what it changed because it was left over
  listed_pins: Set<Sku> = Set(),
}

fn Model.file(self) -> Text { spelled(@rows, @column, @has_last_line_end) }

fn Model.usable_row(self, sku: Sku) -> Cells? {
  cells = try @rows.get(sku)
  if @cut_short == sku or (cells.price is none and cells.stated is none) { none } else { cells }
}

// Her rows have all their cells, so only a lower amount at the very end makes one count as cut.
fn Model.find_cut(self) -> Sku? {
  if @has_last_line_end or @column is not :deleted { return none }
  last = try @rows.entry_list().last()
  memory = try @memories.get(last.key)
  (now, before) = if @rows.any((_, cells) => cells.stated is not none) {
    (last.value.stated, memory.stated)
  } else {
    (last.value.price, memory.shown)
  }

  if (try now) < (try before) { last.key } else { none }
}

// The products whose sale price this could be.
fn Model.sources(self, cents: Int, is_new_row: Bool) -> List<Memory> {
  var sources = List<Memory>()
  for sku, memory in @memories {
    was_on_sale_at_it = memory.sale is not none and memory.shown == cents
    is_source = if @usable_row(sku) is some(cells) {
      was_on_sale_at_it or (cells.price == cents and memory.suspects(cents))
    } else if is_new_row {
      memory.suspects(cents)
    } else {
      was_on_sale_at_it and @in_effect.any(event => event.name == memory.sale?.name)
    }

    if is_source { sources.push(memory) }
  }

  sources
}

// No two events start together, so a row with the start of one that was in effect is that event.
fn Model.take_in_names(edit self, schedule: [Event]) {
  for earlier in copy @in_effect {
    row = schedule.first_where(event => event.starts == earlier.starts)
      else panic("no event is deleted")
    for _, edit memory in @memories {
      if memory.sits_out.has(earlier) { memory.sits_out.push_unique(row) }
      if memory.sale == earlier { memory.sale = row }
    }

    @in_effect.push_unique(row)
  }
}

fn Model.misses_minimums(self) -> Bool { @had_minimums and @column is :mistyped | :deleted }

fn Model.take_in_edits(edit self) {
  match @column {
    :filled | :respelled => @had_minimums = @rows.any((sku, _) => sku.minimum is not none)
    :emptied => @had_minimums = false
    :mistyped | :deleted => {}
  }

  @cut_short = @find_cut()
  before = copy self
  for sku, _ in before.rows {
    cells = before.usable_row(sku) else continue
    was_a_sale_price =
      cells.price is some(cents) and before.memories.any((_, other) => other.suspects(cents))
    if cells.stated is some(stated) {
      edit known = @memories.get_or_insert(sku, Memory { regular: none, shown: none })
      known.take_in_stated(stated, cells.price)
      if not before.memories.has(sku) and was_a_sale_price {
        known.arrived_at = cells.price
        known.judge_price()
      }

      continue
    }

    found = cells.price else continue
    sources = before.sources(found, is_new_row: not before.memories.has(sku))
    var memory = copy before.memories.get(sku) else Memory { regular: found, shown: found }
    if not before.memories.has(sku) and was_a_sale_price {
      likely = sources.first()?.offer()
      if sources.all(other => other.offer() == likely) { memory.suggested = likely }
      (memory.regular, memory.is_held) = (none, true)
      _ = memory.own_sale_prices.add(found)
    } else if found != memory.shown {
      (memory.shown, memory.sale) = (found, none)
      (memory.is_pinned, memory.is_left_over) = (false, false)
      memory.is_held =
        memory.suspects(found) or (not sources.is_empty() and memory.regular != found)
      if not memory.is_held { memory.make_hers(@in_effect) }
    }

    if memory.is_held { _ = memory.sale_prices.add(found) }
    if memory.regular is some(regular) { _ = memory.regular_prices.add(regular) }
    (memory.stated, memory.doubted) = (none, none)
    @memories[sku] = memory
  }
}

fn Model.take_answer(edit self, answer: Answer, only: Sku?) {
  usable = Sku.all.filter(sku => @usable_row(sku) is not none)
  for sku, edit memory in @memories {
    if not usable.has(sku) or (only else sku) != sku { continue }
    match answer {
      :keep if memory.doubted is some(stated) => {
        memory.accept(stated)
        memory.sits_out = @in_effect
      }
      :keep => if memory.is_held { memory.make_hers(@in_effect) }
      :restore => if memory.is_held and memory.offer() is not none and memory.doubted is none {
        memory.set_regular(memory.offer())
        memory.is_held = false
      }
      :rejoin => if memory.sits_out.any(event => @in_effect.has(event)) { memory.sits_out = [] }
      :unpin => if memory.regular is not none { memory.is_pinned = false }
    }
  }
}

// No two events start together, so an event that's renamed still has its start.
fn Model.pins_to_list(self, before: Model, running: [Event]) -> Set<Sku> {
  ended = @in_effect.filter(event => not running.any(other => other.starts == event.starts))
  var pins = Set<Sku>()
  for sku, memory in @memories {
    if not memory.is_pinned or @usable_row(sku) is none { continue }
    is_old = before.memories.get(sku) is some(was) and was.is_pinned and was.shown == memory.shown
    is_reminded = ended.any(event => event.price(sku, 10_000, minimum: 0) < 10_000)
    if is_reminded or not is_old { _ = pins.add(sku) }
  }

  pins
}

fn Model.reprice(edit self, running: [Event], today: Int, has_landed: Bool) {
  (@in_effect, @late, @replaced) = (running, Set(), Set())
  usable = Sku.all.filter(sku => @usable_row(sku) is not none)
  is_suspended = @misses_minimums()
  for sku, edit memory in @memories {
    if not usable.has(sku) or memory.is_held or memory.doubted is not none or memory.is_pinned {
      continue
    }

    regular = memory.regular else panic("only a held product's regular price can be unknown")
    var cents = regular, sale: Event? = none
    minimum = if @column is :filled | :respelled { sku.minimum else 0 } else { 0 }
    for event in running {
      if is_suspended or memory.sits_out.has(event) { continue }
      offer = event.price(sku, regular, minimum)
      if offer < cents { (cents, sale) = (offer, event) }
    }

    if sale is not none {
      _ = memory.sale_prices.add(cents)
      _ = memory.own_sale_prices.add(cents)
    }

    if cents != memory.shown {
      if not has_landed { continue }
      if memory.sale is some(ended) and ended.ends < today { _ = @late.add(sku) }
      if memory.is_left_over { _ = @replaced.add(sku) }
    }

    (memory.shown, memory.sale, memory.is_left_over) = (cents, sale, false)
    @rows[sku] = Cells { price: cents, stated: @rows.get(sku)?.stated }
  }
}

// These prices are each other's sale prices, so that her edits often look like the program's.
table Typed   | cents: Int {
  hundred     | 10_000
  eighty_five | 8500
  eighty      | 8000
  sixty_four  | 6400
  forty       | 4000
}

type Edit =
  | type_in(Sku, Typed)
  | copy_row(from: Sku, to: Sku)
  | rename_row(from: Sku, to: Sku)
  | delete_row(Sku)
  | save_old_window(u8)

fn make_edit(edit rows: Rows, change: Edit, windows: [Rows]) {
  match change {
    :type_in(sku, typed) => rows.get_or_insert(sku, Cells {}).price = typed.cents
    :copy_row(from, to) => if rows.get(from) is some(cells) { rows[to] = cells }
    :rename_row(from, to) => if rows.swap_remove(from) is some(cells) { rows[to] = cells }
    :delete_row(sku) => _ = rows.swap_remove(sku)
    :save_old_window(age) => rows = windows[Int(age) % windows.size]
  }
}

type CellEdit = state(Typed) | copy_price_across | empty_stated | empty_price

fn Cells.change(edit self, change: CellEdit) {
  match change {
    :state(typed) => @stated = typed.cents
    :copy_price_across => @stated = @price
    :empty_stated => @stated = none
    :empty_price => @price = none
  }
}

type CellEdits = List<(Sku, CellEdit)> where it.size <= 2
type Days = Int where 0 <= it <= 2
type Edits = List<Edit> where it.size <= 2
type DiskChanges = Int where 0 <= it <= 30

const no_cell_edits: CellEdits = []

type Action =
  | apply
  | apply_with_broken_schedule
  | answer(Answer, only: Sku?)
  | lose_power(after: DiskChanges, seed: u8)

// Some days go by, she edits the file, and then a pass runs.
data Turn { days: Days, edits: Edits, action: Action }

// What the model may be like afterward. A pass that's cut off has done nothing, or has recorded its
// plan, or has changed the file too.
fn Model.outcomes(self, action: Action, spelling: Spelling, today: Int) -> List<Model> {
  known = if action is :apply_with_broken_schedule { copy @in_effect } else { events(spelling) }
  var next = copy self
  next.take_in_names(known)
  next.take_in_edits()
  if action is :answer(answer, only) { next.take_answer(answer, only) }
  running = known.filter(event => event.starts <= today < event.ends)
  next.listed_pins = next.pins_to_list(self, running)

  var undone = copy next
  undone.reprice(running, today, has_landed: false)
  next.reprice(running, today, has_landed: true)
  if action is :lose_power(_, _) { [self, undone, next] } else { [next] }
}

// Returns none if the power failed.
fn perform(action: Action, spelling: Spelling) -> Report? {
  schedule = if action is :apply_with_broken_schedule { "name\n" } else { schedule_text(spelling) }
  io.save("shop/promotions.csv", schedule)

  var report = Report { local: Zone.new_utc() }
  match action {
    :apply | :apply_with_broken_schedule => _ = apply("shop", edit report)
    :answer(answer, only) => {
      skus: List<Text>? = if only is some(sku) { [sku.name] } else { none }
      _ = apply("shop", edit report, Reply { answer, skus })
    }
    :lose_power(after, seed) => {
      Disk.power_loss_after = after
      _ = apply("shop", edit report) catch io.Error(_) { none }
      Disk.restart(seed)
      return none
    }
  }

  report
}

// Whether she's told of just the prices that are late, left over, pinned or on hold, and once of a
// missing column.
fn Model.agrees_with(self, report: Report) -> Bool {
  warnings = report.problems.count(line => line.contains("minimum"))
  if warnings != (if @misses_minimums() { 1 } else { 0 }) { return false }

  held = Sku.all.filter(sku => {
    @usable_row(sku) is not none
      and @memories.get(sku) is some(memory)
      and (memory.is_held or memory.doubted is not none)
  })

  asked = Sku.all.filter(
    sku => report.problems.any(line => line.starts_with(sku.name) and line.contains("`keep`"))
  )
  asked == held
    and listed_under("Changed late, after their sale had ended:", report) == @late
    and listed_under("Replaced, since they were left over:", report) == @replaced
    and listed_under("Your pinned prices", report) == @listed_pins
}

fn listed_under(heading: Str, report: Report) -> Set<Sku> {
  var listed = Set<Sku>(), is_under = false
  for line in report.news {
    if not line.starts_with("  ") { is_under = line.starts_with(heading) }
    if is_under {
      listed.extend(Sku.all.filter(sku => line.starts_with("  {sku.name}: ")))
    }
  }

  listed
}

// Plays these turns on the program and on the model, and compares the product file and the report
// after each.
fn compare_with_model(turns: [(Turn, Spelling, CellEdits)], first_column: Column = :filled) {
  var start = Model {
    rows: Map.of_pairs([(Sku.tee, Cells { price: 10_000 }), (Sku.vest, Cells { price: 8000 })]),
    column: first_column,
  }

  Fs.write_file("shop/products.csv", start.file())
  _ = set_up("shop", "products.csv", Zone.new_utc())
  start.take_in_edits()

  var rows = copy start.rows, windows: List<Rows> = [start.rows], today = 0
  var possible: List<Model> = [start]
  for (turn, spelling, cell_edits) in turns {
    (column, has_last_line_end) = (spelling.column, spelling.has_last_line_end)
    _ = tasks.sleep(24h * turn.days)
    today += turn.days
    for change in turn.edits { make_edit(edit rows, change, windows) }
    for (sku, change) in cell_edits { rows.get_or_insert(sku, Cells {}).change(change) }
    io.save("shop/products.csv", spelled(rows, column, has_last_line_end))

    report = perform(turn.action, spelling)
    file = io.read_text("shop/products.csv")
    outcomes = possible.flat_map(
      model => Model { ..model, rows, column, has_last_line_end }.outcomes(
        turn.action, spelling, today,
      )
    )
    expect outcomes.map(model => model.file()).has(file)

    possible = []
    for model in outcomes {
      if model.file() != file { continue }
      if report is some(told) and not model.agrees_with(told) { continue }
      possible.push_unique(model)
    }

    expect not possible.is_empty()
    rows = possible[0].rows
    windows.push(rows)
  }
}

test "passes match the model through edits, answers, days and power cuts" (
  turns: [Turn; 10],
  can_swap: Bool,
) {
  Fs.supports_swaps = can_swap
  compare_with_model(turns.map(turn => (turn, Spelling {}, no_cell_edits)))
}

test "passes match the model as the minimum's column comes and goes" (turns: [(Turn, Column); 10]) {
  compare_with_model(turns.map(((turn, column)) => (turn, Spelling { column }, no_cell_edits)))
}

test "passes match the model as the sales are renamed" (turns: [(Turn, List<Kind>); 10]) {
  compare_with_model(turns.map(((turn, misnamed)) => (turn, Spelling { misnamed }, no_cell_edits)))
}

test "passes match the model as the minimum's column and the sales' names change" (
  turns: [(Turn, Column, List<Kind>); 10],
) {
  compare_with_model(
    turns.map(((turn, column, misnamed)) => (turn, Spelling { column, misnamed }, no_cell_edits))
  )
}

test "passes match the model as she states regular prices" (turns: [(Turn, CellEdits); 10]) {
  compare_with_model(turns.map(((turn, edits)) => (turn, Spelling {}, edits)))
}

test "passes match the model as the minimum's column, names and regular_price change" (
  turns: [(Turn, Column, List<Kind>, CellEdits); 10],
) {
  compare_with_model(
    turns.map(((turn, column, misnamed, edits)) => (turn, Spelling { column, misnamed }, edits))
  )
}

// This has its own test, since her edits seldom look like a rounded sale price.
test "passes match the model as round_to changes, along with everything else" (
  turns: [(Turn, Spelling, CellEdits); 10],
) {
  compare_with_model(turns)
}

test "passes match the model as the last line end comes and goes" (
  turns: [(Turn, Bool, CellEdits); 10],
) {
  compare_with_model(
    turns.map(((turn, has_last_line_end, edits)) => {
      (turn, Spelling { column: :deleted, has_last_line_end }, edits)
    }),
    first_column: :deleted,
  )
}

test "a deleted row's sale price is suspect under a name that has only just gone" {
  (usual, misnamed) = (Spelling {}, Spelling { misnamed: [:winter] })
  compare_with_model([
    (Turn { days: 2, edits: [], action: :apply }, usual, []),
    (
      Turn { days: 2, edits: [:copy_row(:tee, :hat), :delete_row(:vest)], action: :apply },
      usual,
      [],
    ),
    (Turn { days: 1, edits: [], action: :apply }, misnamed, []),
    (Turn { days: 2, edits: [], action: :apply }, misnamed, []),
    (Turn { days: 1, edits: [], action: :apply }, misnamed, []),
    (
      Turn { days: 0, edits: [:type_in(:hat, :sixty_four)], action: :answer(:restore, none) },
      usual,
      [],
    ),
  ])
  expect io.read_text("shop/products.csv").contains("hat,hats,M,100.00")
}

test "the model agrees on a pin that outlasts a sale, and on an old window after it" {
  compare_with_model([
    (Turn { days: 1, edits: [], action: :apply }, Spelling {}, [(:tee, :state(:hundred))]),
    (Turn { days: 2, edits: [:type_in(:tee, :forty)], action: :apply }, Spelling {}, []),
    (Turn { days: 2, edits: [], action: :apply }, Spelling {}, []),
    (Turn { days: 0, edits: [], action: :answer(:unpin, none) }, Spelling {}, []),
    (Turn { days: 1, edits: [:save_old_window(1)], action: :apply }, Spelling {}, []),
  ])
  expect io.read_text("shop/products.csv").contains("tee,tops,M,100.00,100.00")
}

test "a sale price that she keeps as her regular_price is no longer overdue" {
  compare_with_model([
    (Turn { days: 1, edits: [], action: :apply }, Spelling {}, []),
    (Turn { days: 2, edits: [], action: :apply }, Spelling {}, [(:tee, :copy_price_across)]),
    (Turn { days: 2, edits: [], action: :apply }, Spelling {}, []),
    (Turn { days: 2, edits: [], action: :apply }, Spelling {}, []),
    (Turn { days: 1, edits: [], action: :answer(:keep, none) }, Spelling {}, []),
  ])
}

test "the model agrees on a new row's left-over price that comes back" {
  saves_hat = Turn { days: 0, edits: [:type_in(:hat, :eighty)], action: :apply }
  compare_with_model([
    (Turn { days: 1, edits: [], action: :apply }, Spelling {}, []),
    (saves_hat, Spelling {}, [(:hat, :state(:forty))]),
    (saves_hat, Spelling {}, []),
  ])
  expect io.read_text("shop/products.csv").contains("hat,hats,M,40.00,40.00")
}

test "a held price that she keeps as her regular_price isn't listed as left over" {
  compare_with_model([
    (Turn { days: 1, edits: [], action: :apply }, Spelling {}, []),
    (Turn { days: 0, edits: [:rename_row(:tee, :hat)], action: :apply }, Spelling {}, []),
    (
      Turn { days: 1, edits: [], action: :answer(:keep, none) },
      Spelling {},
      [(:hat, :copy_price_across)],
    ),
  ])
  expect io.read_text("shop/products.csv").contains("hat,hats,M,65.00,80.00")
}

test "a pass waits five seconds for her editor to close the file" {
  on_sale = spelled(Map.of_pairs([(Sku.vest, Cells { price: 8000 })]))
  regular = spelled(Map.of_pairs([(Sku.vest, Cells { price: 10_000 })]))
  Fs.write_file("shop/products.csv", regular)
  _ = set_up("shop", "products.csv", Zone.new_utc())
  _ = tasks.sleep(24h)

  (open_for, is_in_time) = each((4500ms, true), (5500ms, false))
  (_, has_applied) = tasks.all(
    () => {
      _editor = io.open_to_write("shop/products.csv")
      _ = tasks.sleep(open_for)
    },
    () => {
      _ = tasks.sleep(1ms)
      _ = perform(:apply, Spelling {}) catch ShopError.being_edited(_) { return false }
      true
    },
  )
  expect has_applied == is_in_time
  expect io.read_text("shop/products.csv") == if is_in_time { on_sale } else { regular }
}
