// prices-back [--shop FOLDER] COMMAND
import cli
import io
import sockets
import system
import zone
import ./overview
import ./passes { Reply }
import ./reports { Report }
import ./shops { Shop, explaining }
import ./tags { Answer }
import ./watcher

// Runs timed sales in a shop's product file, and puts the prices back afterward.
data Options {
  shop: cli.File?,  // the folder with the product file, if it isn't this one
  command: Command,
}

type Command =
  | init(file: Text?)   // start from FILE (products.csv), while it has no sale prices
  | apply               // bring the prices up to date once
  | run                 // keep them up to date, until Ctrl-C or SIGTERM
  | status              // list the promotions, what's on sale and what's due to change
  | keep(Selection)     // make a price that's on hold the regular one
  | restore(Selection)  // replace a price that's on hold, since it's left over from a sale
  | rejoin(Selection)   // let the running sales discount a price that you changed by hand
  | unpin(Selection)    // replace a pinned price with today's regular or sale price

data Selection {
  skus: List<Text>,
  all: Bool,  // every product that it applies to
} where all == skus.is_empty(), "give either SKUs or --all"

Options is cli.Cli { shop as "--shop FOLDER", command as "COMMAND" }
Selection is cli.Cli { skus as "SKU" }

// Files are only changed by `init`, by settling a save, by saving a plan that `reprice` made, and
// by noting what she has been told.
claim never uses files except [
  files.read,
  shops.set_up,
  Shop.open,
  Shop.settle,
  Shop.save,
  shops.mark_told,
]

claim never uses Shop.save except [passes.reprice]
claim never uses shops.mark_told except [passes.tell]

// Any other print would end the program at a closed pipe, and leave a sale with nobody to end it.
claim never uses Stdout except [io.write_stdout, cli.read, cli.report]

const exit_failed: u8 = 1
const exit_needs_attention: u8 = 3

fn init(path: Path, file: Str, edit report: Report) {
  (catalog, ledger) = shops.set_up(path, file, report.local)
  report.news.push(
    "Remembered {catalog.products.size.with_noun("regular price", "regular prices")}. List your sales in {shops.schedule_file}."
  )
  if catalog.minimums is :absent {
    report.news.push("There's no min_price column, so no product has a minimum.")
  }

  report.add_pins(catalog, ledger, earlier: Map(), endings: [])
  report.add_flaws(file, catalog)
}

fn Selection.reply(self, answer: Answer) -> Reply {
  Reply { answer, skus: if @all { none } else { @skus } }
}

fn perform(command: Command, path: Path, edit report: Report) {
  match command {
    :init(file) => init(path, file else "products.csv", edit report)
    :apply => _ = passes.apply(path, edit report)
    :run => sockets.receive_signals(
      [:int, :term, :hup],
      signals => watcher.run(path, report.local, signals),
    )
    :status => overview.status(path, edit report)
    :keep(selection) => _ = passes.apply(path, edit report, selection.reply(:keep))
    :restore(selection) => _ = passes.apply(path, edit report, selection.reply(:restore))
    :rejoin(selection) => _ = passes.apply(path, edit report, selection.reply(:rejoin))
    :unpin(selection) => _ = passes.apply(path, edit report, selection.reply(:unpin))
  }
}

fn main() -> u8 {
  options = cli.read<Options>("prices-back") catch e { return cli.report(e) }
  if options.command is :init(some(file)) and file.has('/') {
    return cli.report(
      cli.invalid("prices-back", "give the file's name alone, and its folder as --shop")
    )
  }

  path: Path = if options.shop is some(folder) { folder.path() } else { "." }
  local = zone.local(system.time_zone()) catch e {
    return io.report(exit_failed, "prices-back: {e}")
  }

  var report = Report { local }, has_failed = false
  explaining(() => perform(options.command, path, edit report)) catch e {
    report.problems.push(e.message)
    has_failed = true
  }

  is_told = passes.tell(path, edit report)
  report.print_problems()
  if has_failed or not is_told { return exit_failed }
  if report.problems.is_empty() { 0 } else { exit_needs_attention }
}
