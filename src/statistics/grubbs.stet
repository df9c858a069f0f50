// Grubbs's test for an outlier, two-sided at 5%, and how closely the replicates that it keeps have
// to agree.
pub module

import math { pi }
import ./titration { Concentration }

pub const min_replicates = 3
pub const max_range_percent = 2
const significance = 0.05
const halvings = 53  // A bisection has then used up the precision of an F64.

// A distance from the mean, in sample standard deviations. Scores are compared after rounding, so
// that a verdict always follows from the figures that are recorded with it.
pub type Score = Decimal(6)

// `number` is whatever the caller knows the replicate by.
pub data Replicate { number: Int, concentration: Concentration }

// `spared` is an outlier that stays because too few replicates would be left without it.
pub type Verdict = dropped | spared | no_outlier

// One test of `size` replicates. The suspect is the one that's farthest from their mean.
pub data Pass { size: Int, suspect: Replicate, score: Score, critical: Score, verdict: Verdict }

pub data Screening { passes: List<Pass>, kept: List<Replicate> }

// Whether no two of the replicates differ by more than 2% of `mean`.
pub spec fn are_within_two_percent(replicates: [Replicate], mean: Concentration) -> Bool {
  every one in replicates {
    every other in replicates {
      50 * (one.concentration.units - other.concentration.units) <= mean.units
    }
  }
}

// Whether the highest and the lowest are close enough for their mean to be recorded. The test alone
// doesn't ensure that, since it has to keep three, and two outliers can hide each other.
pub fn agree(replicates: [Replicate], mean: Concentration) -> Bool {
  require not replicates.is_empty()
  claim result == are_within_two_percent(replicates, mean)

  units = replicates.map(replicate => replicate.concentration.units)
  (some(lowest), some(highest)) = (units.min(), units.max()) else panic("there's a replicate")
  (i128(highest) - lowest) * 100 <= i128(mean.units) * max_range_percent
}

// Tests the replicates, and tests the rest again each time that one is dropped.
pub fn screen(replicates: [Replicate]) -> Screening {
  require replicates.size >= min_replicates
  claim result.kept.size >= 3

  // Every pass but the last drops one replicate, and nothing else is lost or made up.
  claim result.kept.size + result.passes.size - 1 == replicates.size
  claim every replicate: Replicate {
    result.kept.count(each => each == replicate) + times_dropped(result.passes, replicate)
      == replicates.count(each => each == replicate)
  }

  claim every index, pass in result.passes {
    pass.size == replicates.size - index
      and (pass.verdict is :dropped) == (index < result.passes.size - 1)
  }

  claim every pass in result.passes {
    (pass.verdict is :dropped) == (pass.score > pass.critical and pass.size > 3)
      and (pass.verdict is :no_outlier) == (pass.score <= pass.critical)
  }

  // Each pass tests the replicate that's farthest from the mean of those still left.
  claim every index, pass in result.passes {
    is_farthest(pass.suspect, left_after(replicates, result.passes[..index]))
  }

  claim result.kept == left_after(replicates, result.passes[..result.passes.size - 1])
  claim every pass in result.passes { pass.critical == critical_score(pass.size) }

  var kept = copy replicates, passes = List<Pass>()
  loop {
    invariant kept == left_after(replicates, passes)
    invariant every index, pass in passes {
      is_farthest(pass.suspect, left_after(replicates, passes[..index]))
    }

    (position, score) = farthest(kept.map(replicate => replicate.concentration))
    critical = critical_score(kept.size)
    verdict = judge(score > critical, kept.size)
    passes.push(Pass { size: kept.size, suspect: kept[position], score, critical, verdict })
    if verdict is not :dropped { return Screening { passes, kept } }
    _ = kept.remove(position)
  }
}

spec fn times_dropped(passes: [Pass], replicate: Replicate) -> Int {
  passes.count(pass => pass.verdict is :dropped and pass.suspect == replicate)
}

// The replicates that remain once the suspects of these passes are dropped.
spec fn left_after(replicates: [Replicate], passes: [Pass]) -> [Replicate] {
  last = passes.last() else return replicates
  left = left_after(replicates, passes[..passes.size - 1])
  position = left.find(last.suspect) else return left
  left.without(position)
}

// A value's distance from the mean, times the number of values.
spec fn spread(value: Concentration, values: [Concentration]) -> Int {
  (value.units * values.size - values.sum(each => each.units)).abs()
}

// Whether no value is farther from the mean than the one at `position`, and no earlier one is as
// far.
spec fn is_farthest_at(position: Int, values: [Concentration]) -> Bool {
  0 <= position < values.size and every at, value in values {
    spread(value, values) <= spread(values[position], values)
      and if at < position { spread(value, values) < spread(values[position], values) }
  }
}

spec fn is_farthest(suspect: Replicate, replicates: [Replicate]) -> Bool {
  replicates.find(suspect) is some(position)
    and is_farthest_at(position, replicates.map(replicate => replicate.concentration))
}

fn judge(is_outlier: Bool, size: Int) -> Verdict {
  if not is_outlier { :no_outlier } else if size > min_replicates { :dropped } else { :spared }
}

// Returns the position and the score of the value that's farthest from the mean. Of two that are
// equally far, it's the earlier.
fn farthest(values: [Concentration]) -> (Int, Score) {
  require values.size >= min_replicates
  claim is_farthest_at(result.0, values)

  // Multiplying by the size keeps the distances exact, and cancels out of the score.
  total = titration.total_units(values)
  distances = values.map(value => {
    scaled = i128(value.units) * values.size
    max(scaled, total) - min(scaled, total)
  })

  var position = 0, squares = 0.0
  for at, distance in distances {
    if distance > distances[position] { position = at }
    squares += F64(distance).powi(2)
  }

  if distances[position] == 0 { return (position, 0) }
  deviation = (squares / F64(values.size - 1)).sqrt()
  (position, to_score(F64(distances[position]) / deviation))
}

// Returns the score above which one of `size` replicates is an outlier. That is
// (n - 1) / √n × t / √(n - 2 + t²), where Student's t with n - 2 degrees of freedom is exceeded, on
// either side, with probability 5% / n. The second factor is the sine of the angle that's found
// here.
fn critical_score(size: Int) -> Score {
  require size >= min_replicates

  var low = 0.0, high = pi / 2.0
  for _ in 0..halvings {
    middle = (low + high) / 2.0
    is_too_low = 1.0 - central_probability(middle, size - 2) > significance / F64(size)
    if is_too_low { low = middle } else { high = middle }
  }

  to_score(F64(size - 1) / F64(size).sqrt() * high.sin())
}

// Returns the probability that Student's t is within √freedom × tan(angle) of zero, by the finite
// series in Abramowitz and Stegun, 26.7.3 and 26.7.4.
fn central_probability(angle: F64, freedom: Int) -> F64 {
  require freedom >= 1

  is_odd = freedom % 2 == 1
  cosine = angle.cos()
  var series = 0.0, term = if is_odd { cosine } else { 1.0 }
  for power in freedom % 2..freedom - 1 by 2 {
    series += term
    term *= cosine * cosine * F64(power + 1) / F64(power + 2)
  }

  if is_odd { (angle + angle.sin() * series) * 2.0 / pi } else { angle.sin() * series }
}

fn to_score(value: F64) -> Score {
  Score.from_float(value, :half_even) else panic("a score is less than the root of the set's size")
}
