test "the extremes are dropped and the rest are averaged" {
  expect summarize([7.5, 9, 6, 8, 7], 1)
    == Summary { lowest: [6], kept: [7, 7.5, 8], highest: [9], average: 7.5, spread: 1 }
}

test "only one of each tied extreme is dropped" {
  expect summarize([9, 5, 9, 5, 6], 1)
    == Summary { lowest: [5], kept: [5, 6, 9], highest: [9], average: 6.667, spread: 4 }
  expect summarize([0, 0, 0], 1)
    == Summary { lowest: [0], kept: [0], highest: [0], average: 0, spread: 0 }
}

test "three scores leave the middle one, which has no spread" {
  expect summarize([10, 0, 4], 1)
    == Summary { lowest: [0], kept: [4], highest: [10], average: 4, spread: 0 }
}

test "as many scores are dropped at each end as the head judge asks, or none" {
  expect summarize([9, 7, 6, 7.5, 8.5, 7, 6.5], 2) == Summary {
    lowest: [6, 6.5],
    kept: [7, 7, 7.5],
    highest: [8.5, 9],
    average: 7.167,
    spread: 0.5,
  }

  expect summarize([10, 0, 5], 0)
    == Summary { lowest: [], kept: [0, 5, 10], highest: [], average: 5, spread: 10 }
}

test "the average is rounded to the nearest thousandth, and a half goes up" {
  expect summarize([0, 7, 7, 8, 10], 1).average == 7.333
  expect summarize([0, 7, 7.001, 10], 1).average == 7.001
}

test "the largest scores don't overflow" {
  top: Score = Number.units(Int.max_value())
  expect summarize([top, top, top, top, top], 1).average == top
}

test "points are rounded once, from the exact average, and a half goes up" {
  expect summarize([0, 7, 7.5, 10], 1).points(3.1) == 6743
  expect summarize([7, 7, 7.5], 0).points(10) == 21_500  // The rounded average would make 215.01.
  expect summarize([0, 0, 4.999], 0).points(0.001) == 0
}

test "the largest scores earn their points in full" {
  top: Score = Number.units(Int.max_value())
  expect summarize([top, top, top, top], 0).points(10) == 3 * i128(Int.max_value())
}

test "a score is on the scale up to its maximum, in whole steps" {
  diving = Scale { max_score: 10, step: 0.5 }
  expect diving.allows(each(0, 0.5, 6.5, 10))
  expect not diving.allows(each(0.001, 6.25, 10.001, 10.5, 65))
  expect Scale { max_score: 10 }.allows(6.251) and Scale { step: 0.1 }.allows(65.3)
}
