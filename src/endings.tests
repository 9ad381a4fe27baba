import ./renamings { find_renamings }
import ./samples { hour, sale, top }

fn winter(starts: Int = 0, ends: Int = 10) -> Promotion {
  sale("Winter", :percent(2000), starts, ends)
}

fn for_hats(promotion: Promotion) -> Promotion { Promotion { ..promotion, categories: ["hats"] } }
fn renamed(promotion: Promotion) -> Promotion { Promotion { ..promotion, name: "January" } }

// Whether a pass at hour 5 ends a sale on tops.
fn ends_sale(in_effect: [Promotion], schedule: [Promotion]) -> Bool {
  find_endings(in_effect, schedule, find_renamings(in_effect, schedule), hour(5))
    .any(ending => ending.reaches(top()))
}

test "a sale ends when it expires, is deleted or stops covering the product" {
  expect ends_sale([winter(ends: 5)], [winter(ends: 5)])
  expect ends_sale([winter()], [])
  changed = each(winter(ends: 4), winter(starts: 6), for_hats(winter()))
  expect ends_sale([winter()], [each(changed, renamed(changed))])
}

test "it doesn't when it's extended or renamed, or never covered the product" {
  row = each(winter(), winter(ends: 20))
  expect not ends_sale([winter()], [each(row, renamed(row))])
  expect not ends_sale([for_hats(winter())], [])
}

test "another sale with its name or its start doesn't hide its end" {
  other = each(winter(starts: 1), renamed(winter()))
  expect ends_sale([winter(), other], [other])
  expect ends_sale([winter(ends: 5)], [winter(ends: 5), other])
}
