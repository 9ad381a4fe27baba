// How a tag follows the promotions that she has renamed.
part of tags

spec fn Tag.inherits(self, promotion: Promotion, renaming: Renaming) -> Bool {
  promotion.name == renaming.row.name and any run in @sits_out {
    renaming.old_names.has(run.name)
      and renaming.row.starts < run.ends
      and promotion.starts < run.ends
  }
}

// What it sits out of a promotion's old names, as a run of the new one.
fn Tag.inherited_run(self, renaming: Renaming) -> Run? {
  claim every promotion: Promotion {
    (result is some(run) and run.includes(promotion)) == @inherits(promotion, renaming)
  }

  ends = try @sits_out
    .filter_map(run => if renaming.old_names.has(run.name) { run.ends } else { none })
    .max()
  if renaming.row.starts < ends { Run { name: renaming.row.name, ends } } else { none }
}

// Several rows may have had this run's name, so it goes by one with its end, if there's any.
fn Run.renamed(self, in_effect: [Promotion], renamings: [Renaming]) -> Run? {
  source = try in_effect.max_by(promotion => (@includes(promotion), promotion.ends == @ends))
  if @includes(source) { Run { name: try new_name(source, renamings), ends: @ends } } else { none }
}

// Whether it remembers all that `before` did, and sits out the same sales.
pub spec fn Tag.has_followed(
  self,
  before: Tag,
  in_effect: [Promotion],
  schedule: [Promotion],
) -> Bool {
  (every cents in before.sale_prices { @sale_prices.has(cents) })
    and @sits_out_like(before, in_effect, schedule)
}

// Whether it sits out just what `before` did, under the old names and the new ones.
pub spec fn Tag.sits_out_like(
  self,
  before: Tag,
  in_effect: [Promotion],
  schedule: [Promotion],
) -> Bool {
  every promotion: Promotion {
    @is_sitting_out(promotion)
      == (before.is_sitting_out(promotion) or any earlier in in_effect {
        (any run in before.sits_out { run.includes(earlier) and promotion.starts < run.ends })
          and any row in schedule {
            row.name == promotion.name and is_renamed(earlier, row, in_effect, schedule)
          }
      })
  }
}

// Whether it differs from `before` in no price. A sale's name may have become one of these rows'.
pub spec fn Tag.differs_in_no_price(self, before: Tag, rows: [Promotion]) -> Bool {
  @planned == before.planned
    and @sale_prices == before.sale_prices
    and @former_prices == before.former_prices
    and @lookalikes == before.lookalikes
    and @doubted == before.doubted
    and @kept == before.kept
    and @suggested == before.suggested
    and (@state == before.state
      or (before.state is :on_sale(earlier_regular, earlier)
        and @state is :on_sale(regular, sale)
        and regular == earlier_regular
        and sale.cents == earlier.cents
        and sale.run.ends == earlier.run.ends
        and any row in rows { row.name == sale.run.name }))
}

// It goes on sitting out the old names too, which other rows may still have.
pub fn Tag.follow_renamings(edit self, in_effect: [Promotion], renamings: [Renaming]) {
  claim @differs_in_no_price(old self, renamings.map(renaming => renaming.row))
  claim every promotion: Promotion {
    @is_sitting_out(promotion)
      == ((old self).is_sitting_out(promotion)
        or any renaming in renamings { (old self).inherits(promotion, renaming) })
  }

  inherited = renamings.filter_map(renaming => @inherited_run(renaming))
  for run in inherited { @sits_out.push_unique(run) }
  prove every run in inherited { @sits_out.has(run) }
  prove every run in @sits_out { (old @sits_out).has(run) or inherited.has(run) }
  prove every run in inherited {
    every promotion: Promotion {
      if run.includes(promotion) {
        any renaming in renamings { (old self).inherits(promotion, renaming) }
      }
    }
  }

  if @state is :on_sale(regular, sale) and sale.run.renamed(in_effect, renamings) is some(run) {
    @state = :on_sale(regular, Sale { cents: sale.cents, run })
  }
}
