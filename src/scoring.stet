// The arithmetic of one round: drop the extremes, average the rest and measure their spread.

// Every score, limit and factor has at most three decimal places.
pub type Number = Decimal(3)
pub type Score = Number where it >= 0

pub type AboveZero = Number where it > 0

// The scores that a judge may give.
pub data Scale { max_score: AboveZero? = none, step: AboveZero? = none }

// How many scores are dropped at each end.
pub type Drop = Int where 0 <= it <= 5

pub type Difficulty = Number where 0 < it <= 10

// `lowest` and `highest` are the scores that were dropped. Each list has its lowest score first.
pub data Summary {
  lowest: List<Score>,
  kept: List<Score>,
  highest: List<Score>,
  average: Score,
  spread: Score,
} where not kept.is_empty()

// Dropping the extremes has to leave something to average, and it takes three to make a panel.
pub fn fewest_scores(drop: Drop) -> Int { max(2 * drop + 1, 3) }

pub spec fn is_on_scale(score: Score, scale: Scale) -> Bool {
  (if scale.max_score is some(top) { score.units <= top.units })
    and (if scale.step is some(step) { score.units / step.units * step.units == score.units })
}

pub fn Scale.allows(self, score: Score) -> Bool {
  claim result == is_on_scale(score, self)

  if @max_score is some(top) and score > top { return false }
  @step is not some(step) or score.units % step.units == 0
}

// Whether `average` is the mean of the scores to the nearest thousandth, with a half rounded up.
spec fn is_rounded_mean(average: Score, scores: [Score]) -> Bool {
  excess = average.units * scores.size - scores.sum(score => score.units)
  -scores.size < 2 * excess <= scores.size
}

// Whether `hundredths` is the scores' exact mean times 3 times the difficulty, to the nearest
// hundredth, with a half rounded up. Both sides are in millionths, times the number of scores.
spec fn is_rounded_points(hundredths: Int, scores: [Score], difficulty: Difficulty) -> Bool {
  exact = scores.sum(score => score.units) * 3 * difficulty.units
  excess = hundredths * 10_000 * scores.size - exact
  -5000 * scores.size < excess <= 5000 * scores.size
}

// Whether `spread` is the largest gap between any two of the scores.
spec fn is_widest_gap(spread: Score, scores: [Score]) -> Bool {
  (every a in scores {
    every b in scores { a.units - b.units <= spread.units }
  })
    and (any a in scores {
      any b in scores { a.units - b.units == spread.units }
    })
}

pub spec fn is_summary_of(summary: Summary, scores: [Score], drop: Drop) -> Bool {
  ranked = summary.lowest + summary.kept + summary.highest
  is_permutation(ranked, scores)
    and ranked.is_sorted()
    and summary.lowest.size == drop
    and summary.highest.size == drop
    and is_rounded_mean(summary.average, summary.kept)
    and is_widest_gap(summary.spread, summary.kept)
}

pub fn summarize(scores: [Score], drop: Drop) -> Summary {
  require scores.size > 2 * drop
  claim is_summary_of(result, scores, drop)

  // However wild the scores of `drop` judges are, they can't pull the average past all the others.
  claim scores.count(score => score >= result.average) > drop
  claim scores.count(score => score <= result.average) > drop

  ranked = scores.sorted()
  end = ranked.size - drop
  kept = ranked[drop..end]
  average = mean(kept)

  // So each side of the average has a kept score, as well as the dropped ones.
  prove ranked[drop] <= average <= ranked[end - 1]
  prove ranked == ranked[..drop + 1] + ranked[drop + 1..]
  prove ranked[..drop + 1].count(score => score <= average) == drop + 1
  prove ranked.count(score => score <= average) > drop

  Summary {
    lowest: ranked[..drop],
    kept,
    highest: ranked[end..],
    average,
    spread: kept[kept.size - 1] - kept[0],
  }
}

fn mean(scores: [Score]) -> Score {
  require not scores.is_empty()
  claim is_rounded_mean(result, scores)
  claim scores.any(score => score <= result) and scores.any(score => score >= result)

  count = i128(scores.size)
  Number.units(Int((2 * total(scores) + count) / (2 * count)))
}

// The points for a performance, in hundredths. The largest scores earn more than an Int can hold.
pub fn Summary.points(self, difficulty: Difficulty) -> i128 {
  claim is_rounded_points(result, @kept, difficulty)
  claim result >= 0

  // This starts from the total, since the average has already been rounded.
  millionths = 3 * total(@kept) * difficulty.units
  divisor = i128(@kept.size) * 10_000
  (millionths + divisor / 2) / divisor
}

// In thousandths. A judge may send any score that fits an Int, so their total needs more room.
fn total(scores: [Score]) -> i128 {
  var sum: i128 = 0
  for score in scores { sum += score.units }
  sum
}
