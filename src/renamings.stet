// Tells a promotion that she has renamed from a new one.
import ./promotions { Promotion }

// Whether this row of the schedule is `earlier`, which was in effect, under a new name.
pub spec fn is_renamed(
  earlier: Promotion,
  row: Promotion,
  in_effect: [Promotion],
  schedule: [Promotion],
) -> Bool {
  in_effect.has(earlier)
    and schedule.has(row)
    and row.starts == earlier.starts
    and (every other in schedule { other.name != earlier.name or other.starts != earlier.starts })
    and every other in in_effect { other.name != row.name }
}

pub spec fn renamed_rows(in_effect: [Promotion], schedule: [Promotion]) -> [Promotion] {
  schedule.filter(row => in_effect.any(earlier => is_renamed(earlier, row, in_effect, schedule)))
}

// A row with a new name, and the names that have gone from the promotions with its start.
pub data Renaming { row: Promotion, old_names: Set<Text> }

fn names_starting_at(promotions: [Promotion], starts: Moment) -> Set<Text> {
  claim every name: Text {
    result.has(name)
      == any promotion in promotions { promotion.name == name and promotion.starts == starts }
  }

  var names = Set<Text>()
  for promotion in promotions {
    if promotion.starts == starts { _ = names.add(promotion.name) }
  }

  names
}

// `in_effect` is what was running at the last pass.
pub fn find_renamings(in_effect: [Promotion], schedule: [Promotion]) -> List<Renaming> {
  claim result.map(renaming => renaming.row) == renamed_rows(in_effect, schedule)
  claim every renaming in result {
    every name: Text {
      renaming.old_names.has(name) == any earlier in in_effect {
        earlier.name == name and is_renamed(earlier, renaming.row, in_effect, schedule)
      }
    }
  }

  gone = in_effect.filter(earlier => {
    not schedule.any(row => row.name == earlier.name and row.starts == earlier.starts)
  })

  rows = schedule.filter(row => {
    gone.any(earlier => earlier.starts == row.starts)
      and not in_effect.any(earlier => earlier.name == row.name)
  })

  rows.map(row => Renaming { row, old_names: names_starting_at(gone, row.starts) })
}

pub fn Renaming.replaces(self, earlier: Promotion) -> Bool {
  @row.starts == earlier.starts and @old_names.has(earlier.name)
}

// What to call a promotion now, if it was renamed. Of several rows, the one most like it is chosen.
pub fn new_name(earlier: Promotion, renamings: [Renaming]) -> Text? {
  closest = try renamings.max_by(
    renaming => (
      renaming.replaces(earlier),
      renaming.row.categories == earlier.categories and renaming.row.sizes == earlier.sizes,
      renaming.row.discount == earlier.discount,
      renaming.row.round_to == earlier.round_to,
      renaming.row.ends == earlier.ends,
    )
  )
  if closest.replaces(earlier) { closest.row.name } else { none }
}
