// The arithmetic of one round: drop the extremes, average the rest and measure their spread.

pub type Points = Decimal(3)
pub type Score = Points where it >= 0

// Dropping the two extremes has to leave something to average.
pub const fewest_scores = 3

// `lowest` and `highest` are the two scores that were dropped.
pub data Summary { lowest: Score, kept: List<Score>, highest: Score, average: Score, spread: Score }

// Whether `average` is the mean of the scores to the nearest thousandth, with a half rounded up.
spec fn is_rounded_mean(average: Score, scores: [Score]) -> Bool {
  excess = average.units * scores.size - scores.sum(score => score.units)
  -scores.size < 2 * excess <= scores.size
}

// Whether `spread` is the largest gap between any two of the scores.
spec fn is_widest_gap(spread: Score, scores: [Score]) -> Bool {
  (every a in scores {
    every b in scores { a.units - b.units <= spread.units }
  })
    and (any a in scores {
      any b in scores { a.units - b.units == spread.units }
    })
}

pub spec fn is_summary_of(summary: Summary, scores: [Score]) -> Bool {
  is_permutation([summary.lowest] + summary.kept + [summary.highest], scores)
    and (every score in scores { summary.lowest <= score <= summary.highest })
    and is_rounded_mean(summary.average, summary.kept)
    and is_widest_gap(summary.spread, summary.kept)
}

pub fn summarize(scores: [Score]) -> Summary {
  require scores.size >= fewest_scores
  claim is_summary_of(result, scores)

  // However wild one judge's score is, it can't pull the average past all of the others.
  claim scores.count(score => score >= result.average) >= 2
  claim scores.count(score => score <= result.average) >= 2

  ranked = scores.sorted()
  kept = ranked[1..ranked.size - 1]
  average = mean(kept)

  // So each side of the average has a kept score, as well as a dropped one.
  prove ranked[1] <= average <= ranked[ranked.size - 2]

  Summary {
    lowest: ranked[0],
    kept,
    highest: ranked[ranked.size - 1],
    average,
    spread: kept[kept.size - 1] - kept[0],
  }
}

fn mean(scores: [Score]) -> Score {
  require not scores.is_empty()
  claim is_rounded_mean(result, scores)
  claim scores.any(score => score <= result) and scores.any(score => score >= result)

  // A judge may send any score that fits an Int, so their total needs more room.
  var total: i128 = 0
  for score in scores { total += score.units }

  count = i128(scores.size)
  Points.units(Int((2 * total + count) / (2 * count)))
}
