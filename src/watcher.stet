// Keeps a shop's prices up to date until it's told to stop.
import clock
import file_watch { TreeWatch }
import io
import sockets { SignalQueue }
import system
import tasks
import zone { Zone }
import ./passes
import ./reports { Report }
import ./shops { Shop, explaining, schedule_file }

// This catches what the system doesn't report, such as an edit from another machine.
const recheck_interval = 1m
const retry_interval = 10s
const rewatch_interval = 1s

// An editor may save in several steps.
const quiet_period = 200ms

fn is_ignored(name: [u8], product_file: Str) -> Bool {
  name != product_file.bytes and name != schedule_file.bytes
}

// A relative path would follow the working folder if that's moved aside. Links in the path aren't
// resolved, since she may repoint them.
fn absolute(path: Path) -> Path {
  given = path.display()
  if given.starts_with("/") { return path }

  var start = io.real_path(".") catch io.Error { reason: :missing, .. } {
    // The working folder has been deleted, though `..` still leads out of it.
    return system.any_path(io.real_path(path))
  }

  var rest = List<Text>()
  for name in given.split('/') {
    match name {
      "" | "." => {}
      ".." if rest.is_empty() => start = start.cut_last('/').0
      else => rest.push(name)
    }
  }

  system.any_path("{start.trim_suffix("/")}/{rest.join("/")}")
}

fn start_watch(path: Path, product_file: Str) -> TreeWatch {
  file_watch.watch_tree_filtered(path, [], (name, _) => is_ignored(name, product_file))
}

// Returns none if the folder can't be watched. If that's because it has gone, a pass tells her.
fn try_watch(path: Path, product_file: Str) -> TreeWatch? {
  start_watch(path, product_file) catch _ { none }
}

// With no watch, it waits for the folder to come back.
fn wait_for_edit(path: Path, edit watch: TreeWatch?, product_file: Str) {
  if edit watch is some(tree) {
    _ = tree.next_skipping((name, _) => is_ignored(name, product_file)) catch _ {
      // The watch has failed, so only the rechecks are left.
      _ = tasks.sleep(forever)
    }
  } else {
    while tasks.sleep(rewatch_interval) is :woke and try_watch(path, product_file) is none {}
  }

  _ = tasks.sleep(quiet_period)
}

// Makes a pass, prints what's new, and returns when the next is due.
fn make_pass(path: Path, local: Zone, edit known_problems: Set<Text>) -> Moment {
  var report = Report { local }
  next_change = explaining(() => passes.apply(path, edit report)) catch e {
    report.problems.push(e.message)
    Clock.now() + retry_interval
  }

  _ = passes.tell(path, edit report)
  already_told = replace(edit known_problems, Set.of(report.problems))
  report.problems.retain(problem => not already_told.has(problem))
  report.print_problems()
  next_change else (Clock.now() + recheck_interval)
}

// Signals are only read between passes, so a stop never interrupts a save.
pub fn run(given: Path, local: Zone, stop_signals: SignalQueue) {
  path = absolute(given)
  product_file = copy Shop.open(path).product_file
  var watch: TreeWatch? = start_watch(path, product_file)
  var known_problems = Set<Text>()
  while not tasks.is_canceled() {
    due = make_pass(path, local, edit known_problems)
    (_, _, signal) = tasks.race(
      () => wait_for_edit(path, edit watch, product_file),
      () => clock.sleep_until(due, check_every: 1s),
      () => stop_signals.next(wait: recheck_interval),
    )
    if signal is not none { return }

    // A watch stays with its folder, which may no longer be the one at this path.
    watch = try_watch(path, product_file)
  }
}
