// Makes a standardization from the replicates that are waiting.
part of titrants

fn Titrant.standardize(self, at: Moment) -> Standardization {
  require @can_log_at(at)

  waiting = @waiting_replicates()
  if waiting.size < grubbs.min_replicates { fail Refusal.too_few_replicates(waiting.size) }

  // There would be no span to interpolate over.
  if @current()?.at == at { fail Refusal.same_time_as_previous }

  screening = grubbs.screen(waiting)
  concentration = titration.mean(screening.kept.map(replicate => replicate.concentration))
  if not grubbs.agree(screening.kept, concentration) {
    fail Refusal.replicates_disagree(screening.kept)
  }

  earlier = @standardization_before(@entries.size)
    else return Standardization { concentration, screening, corrections: [] }
  corrections = @corrections(earlier, @entries.size, Point { at, concentration })
  Standardization { concentration, screening, corrections }
}

spec fn Titrant.kept_replicates_agree(self) -> Bool {
  require @waiting_replicates().size >= 3

  kept = grubbs.screen(@waiting_replicates()).kept
  grubbs.are_within_two_percent(kept, titration.mean(kept.map(each => each.concentration)))
}

spec fn Titrant.corrects_since_previous(self, new: Standardization, at: Moment) -> Bool {
  if @has_no_standardization(0, @entries.size) { return new.corrections.is_empty() }
  every earlier in 0..@entries.size {
    if @is_nearest_before(earlier, @entries.size) {
      @corrects(new.corrections, earlier, @entries.size, Point {
        at,
        concentration: new.concentration,
      })
    }
  }
}
