// Tells a promotion that she has renamed from a new one.
import ./promotions { Promotion }

// A row with a new name, and the names that have gone from the promotions with its start.
pub data Renaming { row: Promotion, old_names: Set<Text> }

// `in_effect` is what was running at the last pass.
pub fn find_renamings(in_effect: [Promotion], schedule: [Promotion]) -> List<Renaming> {
  gone = in_effect.filter(earlier => {
    not schedule.any(row => row.name == earlier.name and row.starts == earlier.starts)
  })

  var renamings = List<Renaming>()
  for row in schedule {
    if in_effect.any(earlier => earlier.name == row.name) { continue }
    names = gone.filter(earlier => earlier.starts == row.starts).map(earlier => earlier.name)
    if not names.is_empty() { renamings.push(Renaming { row, old_names: Set.of(names) }) }
  }

  renamings
}

fn Renaming.replaces(self, earlier: Promotion) -> Bool {
  @row.starts == earlier.starts and @old_names.has(earlier.name)
}

// What to call a promotion now, if it was renamed. Of several rows, the one most like it is chosen.
pub fn new_name(earlier: Promotion, renamings: [Renaming]) -> Text? {
  closest = try renamings.max_by(
    renaming => (
      renaming.replaces(earlier),
      renaming.row.categories == earlier.categories and renaming.row.sizes == earlier.sizes,
      renaming.row.discount == earlier.discount,
      renaming.row.ends == earlier.ends,
    )
  )
  if closest.replaces(earlier) { closest.row.name } else { none }
}
