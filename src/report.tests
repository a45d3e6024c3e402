import ./rounds { Mark }

const terms = Terms {
  panel: ["ann", "bo", "cy", "di", "ed"],
  time_allowed: 30s,
  max_spread: 1.5,
  scale: scoring.Scale {},
  drop: 1,
  min_scores: 3,
}

fn entries(marks: [Mark]) -> List<Entry> {
  List.filled_by(marks.size, seat => Entry { judge: terms.panel[seat], mark: marks[seat] })
}

fn too_wide(round: Round) -> Outcome {
  Outcome {
    round,
    entries: entries([:scored(1), :scored(4), :scored(7), :scored(9)]),
    verdict: :too_wide(scoring.summarize([1, 4, 7, 9], 1)),
  }
}

test "an agreed result shows its working" {
  outcome = Outcome {
    round: :first,
    entries: entries([:scored(10), :scored(7.5), :missing(:not_ready), :scored(0), :scored(8)]),
    verdict: :agreed(scoring.summarize([10, 7.5, 0, 8], 1)),
  }

  expect conclusion("dive-7", outcome, terms, none) == """
    dive-7: 7.75
    First round: 4 of 5 judges scored. Dropped 0 and 10. Spread 0.5, limit 1.5.
      ann: 10
      bo: 7.5
      cy: no score (still deciding)
      di: 0
      ed: 8
    """
}

test "a review's notice has no average, and a flagged result has the flag before it" {
  expect review_notice("dive-7", too_wide(:first), terms).lines()[..2] == [
    "dive-7: the spread is too wide, so a review is open for 30s",
    "First round: 4 of 4 judges scored. Dropped 1 and 9. Spread 3, limit 1.5.",
  ]
  expect conclusion("dive-7", too_wide(:review), terms, none).lines()[..2] == [
    "dive-7: FLAGGED for the head judge. Average 5.5, but the review's spread is too wide.",
    "Review: 4 of 4 judges scored. Dropped 1 and 9. Spread 3, limit 1.5.",
  ]
}

test "with too few scores, it says why each one is missing" {
  marks: [Mark] = [
    :missing(:no_answer),
    :missing(:bad_status(500)),
    :missing(:unreadable),
    :missing(:rejected(:other_ballot)),
    :missing(:rejected(:other_judge)),
  ]
  outcome = Outcome { round: :review, entries: entries(marks), verdict: :too_few }
  expect conclusion("dive-7", outcome, terms, none) == """
    dive-7: no result, as a round needs at least 3 scores
    Review: 0 of 5 judges scored.
      ann: no score (didn't answer in time)
      bo: no score (answered with status 500)
      cy: no score (sent a reply that isn't a valid score)
      di: no score (sent a score for another round, run or performance)
      ed: no score (sent a score under another name)
    """
}

test "points always have two places, and the difficulty is shown as scores are" {
  summary = scoring.summarize([7, 7, 7], 1)
  expect points_line(summary, 10) == "Points: 210.00 at difficulty 10.\n"
  expect points_line(summary, 3.1) == "Points: 65.10 at difficulty 3.1.\n"
  expect points_line(summary, 0.001) == "Points: 0.02 at difficulty 0.001.\n"
}

test "a score by hand is marked, in a review's notice and in a conclusion" {
  var outcome = too_wide(:first)
  outcome.entries[1].is_by_hand = true
  listed = ["  ann: 1", "  bo: 4 (by hand)", "  cy: 7", "  di: 9"]
  expect review_notice("dive-7", outcome, terms).lines()[2..] == listed
  expect conclusion("dive-7", outcome, terms, none).lines()[2..] == listed
}

test "a judge's slip follows any other problem, and goes once they have scored" {
  (mark, line): (Mark, Str) = each(
    (
      :missing(:not_ready),
      "ed: no score (still deciding; earlier sent 65, which is off the scale)",
    ),
    (:missing(:rejected(:off_scale(65))), "ed: no score (sent 65, which is off the scale)"),
    (:scored(6.5), "ed: 6.5"),
  )
  expect judge_line(Entry { judge: "ed", mark, slip: 65 }) == line
}
