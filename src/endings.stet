// Tells which sales a pass ends, so that she can be reminded of the pins that they covered.
import ./promotions { Item, Promotion, running_at }
import ./renamings { Renaming }
import ./tags { is_same_run }

// A promotion that has stopped running as it was, and any running rows that she has made of it.
pub data Ending { promotion: Promotion, successors: List<Promotion> }

pub fn Ending.reaches(self, item: Item) -> Bool {
  @promotion.covers(item) and not @successors.any(row => row.covers(item))
}

// `in_effect` is what was running at the last pass.
pub fn find_endings(
  in_effect: [Promotion],
  schedule: [Promotion],
  renamings: [Renaming],
  now: Moment,
) -> List<Ending> {
  running = running_at(schedule, now)
  changed = running.filter(row => not in_effect.has(row))
  renamed = renamings.filter(renaming => running.has(renaming.row))

  var endings = List<Ending>()
  for promotion in in_effect {
    if running.has(promotion) { continue }
    is_edited = not schedule.has(promotion)
    successors = changed.filter(row => is_edited and is_same_run(promotion, row))
      + renamed.filter(renaming => renaming.replaces(promotion)).map(renaming => renaming.row)
    endings.push(Ending { promotion, successors })
  }

  endings
}
