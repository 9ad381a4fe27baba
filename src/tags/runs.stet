// Runs of promotions, and which of them a product sits out.
part of tags

fn run_of(promotion: Promotion) -> Run { Run { name: promotion.name, ends: promotion.ends } }

// The part of a run that has gone by, which leaves out any sale of that name that's still to come.
fn run_so_far(promotion: Promotion, now: Moment) -> Run {
  Run { name: promotion.name, ends: min(promotion.ends, max(now, promotion.starts) + 1us) }
}

fn Run.includes(self, promotion: Promotion) -> Bool {
  @name == promotion.name and promotion.starts < @ends
}

// Whether these are one run of a promotion, which she may have changed in between.
pub fn is_same_run(earlier: Promotion, later: Promotion) -> Bool { run_of(earlier).includes(later) }

pub fn Tag.is_sitting_out(self, promotion: Promotion) -> Bool {
  @sits_out.any(run => run.includes(promotion))
}

// She may go on to change these promotions, so each stands for any of its name that began by `now`,
// and before its end.
pub spec fn Tag.sits_out_just(self, in_effect: [Promotion], now: Moment) -> Bool {
  every promotion: Promotion {
    @is_sitting_out(promotion) == any earlier in in_effect {
      earlier.name == promotion.name
        and promotion.starts < earlier.ends
        and promotion.starts <= max(now, earlier.starts)
    }
  }
}
