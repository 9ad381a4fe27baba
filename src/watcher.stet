// Keeps a shop's prices up to date until it's told to stop.
import clock
import file_watch { TreeWatch }
import io
import sockets { SignalQueue }
import tasks
import zone { Zone }
import ./passes
import ./reports { Report }
import ./shops { Shop, ShopError, schedule_file }

// This catches what the system doesn't report, such as an edit from another machine.
const recheck_interval = 1m
const retry_interval = 10s

// An editor may save in several steps.
const quiet_period = 200ms

fn is_ignored(name: [u8], product_file: Str) -> Bool {
  name != product_file.bytes and name != schedule_file.bytes
}

fn wait_for_edit(edit watch: TreeWatch, product_file: Str) {
  _ = watch.next_skipping((name, _) => is_ignored(name, product_file)) catch _ {
    // The watch has ended, as when the folder is replaced, so only the rechecks are left.
    _ = tasks.sleep(forever)
  }

  _ = tasks.sleep(quiet_period)
}

// Makes a pass, prints what's new, and returns when the next is due.
fn make_pass(path: Path, local: Zone, edit known_problems: Set<Text>) -> Moment {
  var report = Report { local }
  next_change = passes.apply(path, edit report) catch e {
    report.problems.push(match e {
      ShopError(failure) => failure.message()
      io.Error(failure) => failure.unquoted()
    })

    Clock.now() + retry_interval
  }

  _ = passes.tell(path, edit report)
  already_told = replace(edit known_problems, Set.of(report.problems))
  report.problems.retain(problem => not already_told.has(problem))
  report.print_problems()
  next_change else (Clock.now() + recheck_interval)
}

// Signals are only read between passes, so a stop never interrupts a save.
pub fn run(path: Path, local: Zone, stop_signals: SignalQueue) {
  product_file = copy Shop.open(path).product_file
  var watch = file_watch.watch_tree_filtered(path, [], (name, _) => is_ignored(name, product_file))
  var known_problems = Set<Text>()
  while not tasks.is_canceled() {
    due = make_pass(path, local, edit known_problems)
    (_, _, signal) = tasks.race(
      () => wait_for_edit(edit watch, product_file),
      () => clock.sleep_until(due, check_every: 1s),
      () => stop_signals.next(wait: recheck_interval),
    )
    if signal is not none { return }
  }
}
