// Makes a standardization from the replicates that are waiting.
part of titrants

fn Titrant.standardize(self, at: Moment) -> Standardization {
  require @can_log_at(at)

  waiting = @waiting_replicates()
  if waiting.size < grubbs.min_replicates { fail Refusal.too_few_replicates(waiting.size) }

  // There would be no span to interpolate over.
  if @current()?.at == at { fail Refusal.same_time_as_previous }

  screening = grubbs.screen(waiting)
  concentration = titration.mean(screening.kept.map(replicate => replicate.concentration))
  if not grubbs.agree(screening.kept, concentration) {
    fail Refusal.replicates_disagree(screening.kept)
  }

  earlier = @standing_standardization_before(@next_number())
    else return Standardization { concentration, screening, corrections: [] }
  corrections = @corrections(earlier, @next_number(), Point { at, concentration })
  Standardization { concentration, screening, corrections }
}

spec fn Titrant.kept_replicates_agree(self) -> Bool {
  require @waiting_replicates().size >= 3

  kept = grubbs.screen(@waiting_replicates()).kept
  grubbs.are_within_two_percent(kept, titration.mean(kept.map(each => each.concentration)))
}

spec fn Titrant.corrects_since_previous(self, new: Standardization, at: Moment) -> Bool {
  if @no_standardization_stands_before(@next_number()) { return new.corrections.is_empty() }
  every earlier in 1..@next_number() {
    if @is_nearest_standing_before(earlier, @next_number()) {
      @corrects(new.corrections, earlier, @next_number(), Point {
        at,
        concentration: new.concentration,
      })
    }
  }
}
