import sim
import tasks
import ./fake_judges { FakeJudges, Move }
import ./waits

with Judges = FakeJudges {}

const five = Terms {
  panel: ["ann", "bo", "cy", "di", "ed"],
  time_allowed: 10s,
  max_spread: 1.5,
  scale: scoring.Scale {},
  drop: 1,
  min_scores: 3,
}

// Gives each judge, in the panel's order, one move to repeat throughout the round.
fn script(round: Round, moves: [Move]) {
  for seat, move in moves { Judges.script(five.panel[seat], round, [move]) }
}

fn script_scores(round: Round, scores: [Score]) { script(round, scores.map(s => Move.score(s))) }

fn play(terms: Terms = five) -> Outcome {
  judge_performance(terms, "r1", "dive-7", _ => {})
}

fn was_asked_to_review(judge: Str) -> Bool {
  Judges.ask.calls.any(call => call.args.judge == judge and call.args.ballot.round is :review)
}

test "a spread at the limit needs no review, however far out the extremes are" {
  script_scores(:first, [0, 7, 7.5, 8.5, 10])
  expect play() is Outcome { round: :first, verdict: :agreed(summary), .. }
    and summary.average == 7.667
  expect not five.panel.any(judge => was_asked_to_review(judge))
}

test "a spread just over the limit brings a review, whose scores are the result" {
  script_scores(:first, [0, 7, 7.5, 8.501, 10])
  script_scores(:review, [5, 6, 6, 6, 7])
  expect play() is Outcome { round: :review, verdict: :agreed(summary), .. }
    and summary.average == 6
}

test "a review that's still too wide is the last round" {
  script_scores(:first, [1, 3, 5, 7, 9])
  script_scores(:review, [2, 4, 6, 8, 10])
  expect play() is Outcome { round: :review, verdict: :too_wide(summary), .. }
    and summary.average == 6
  expect Judges.ask.calls.size == 10
}

test "a review has a fresh deadline, and asks a judge who missed the first round" {
  sim.set_max_delay(0ms)
  script(:first, [:score(1), :score(3), :score(7), :score(9), :silent])
  script(:review, [:score(5), :score(5), :silent, :down, :slow(5000, 5)])
  start = Clock.monotonic()
  expect play().verdict is :agreed(_)
  expect Clock.monotonic() - start == 20s
}

test "first-round scores don't fill the gaps in a review" {
  script_scores(:first, [1, 3, 5, 7, 9])
  script(:review, [:score(5), :score(5), :first_round_score(5), :silent, :down])
  expect play() is Outcome { round: :review, verdict: :too_few, .. }
}

test "too few first-round scores end the judging, with no review" {
  script_scores(:first, [1, 3, 7, 9])
  expect play(Terms { ..five, min_scores: 5 }) is Outcome { round: :first, verdict: :too_few, .. }
  expect not five.panel.any(judge => was_asked_to_review(judge))
}

test "an interrupted review gives no outcome, though enough judges have scored" {
  script_scores(:first, [1, 3, 5, 7, 9])
  script_scores(:review, [5, 5, 5, 5])
  expect tasks.cancel_when(() => play(), () => { _ = tasks.sleep(5s) }) fails waits.Interrupted {}
  expect was_asked_to_review("ed")
}

test "whatever is lost or delayed, a round has only its own scores, each from its own judge" {
  first: [Score; 5] = [1, 3, 5, 7, 9]
  review: [Score; 5] = [6.1, 6.2, 6.3, 6.4, 6.5]
  for seat, judge in five.panel {
    Judges.script(judge, :first, [:not_ready, :score(first[seat])])
    Judges.script(judge, :review, [:first_round_score(first[seat]), :score(review[seat])])
  }

  outcome = simulate(() => play())
  expected = if outcome.round is :first { first } else { review }
  expect outcome.entries.size == 5
  for seat, entry in outcome.entries {
    if entry.mark is :scored(score) { expect score == expected[seat] }
  }
}

test "whatever is lost or delayed, a judge with several requests open counts once, for that round" {
  for seat, judge in five.panel {
    score = scoring.Number.units(seat * 2000)
    Judges.script(judge, :first, [:slow(11_000, 99), :slow(4000, score)])
    Judges.script(judge, :review, [:slow(6000, 5), :slow(2900, 5)])
  }

  outcome = simulate(() => play())
  expect outcome.entries.map(entry => entry.judge) == five.panel
  for seat, entry in outcome.entries {
    if entry.mark is :scored(score) {
      expect score.units == if outcome.round is :first { seat * 2000 } else { 5000 }
    }
  }
}

test "a panel can't have a judge twice" {
  expect Panel.of(["ann", "bo", "cy"]) is not none
  expect Panel.of(["ann", "bo", each("ann", "Ann", "a nn")]) is none
}

test "a judge's bad answer costs no more than a retry" {
  script_scores(:first, [7, 7, 7, 7, 7])
  problem: rounds.Problem = each(:no_answer, :bad_status(500), :unreadable, :rejected(:other_judge))
  Judges.ask.answer_next(:no_score(problem))
  expect play(Terms { ..five, min_scores: 5 }).verdict is :agreed(_)
}

test "whatever is lost or delayed, a slip never counts, and only goes back to its judge and round" {
  for seat, judge in five.panel {
    slip = scoring.Number.units(65_000 + seat)
    Judges.script(judge, :first, [
      :slow(4000, slip),
      :score(slip),
      :slow(2000, scoring.Number.units(seat * 2000)),
    ])
    Judges.script(judge, :review, [:not_ready, :score(5)])
  }

  outcome = simulate(() => play(Terms { ..five, scale: Scale { max_score: 10 } }))
  expect scores_in(outcome.entries).all(score => score <= 10)
  for call in Judges.ask.calls {
    if call.args.slip is some(slip) {
      expect call.args.ballot.round is :first and call.args.judge == five.panel[slip.units - 65_000]
    }
  }
}

const bo_by_hand = Terms { ..five, by_hand: Map.of_pairs([("bo", 7.5)]) }

test "a score by hand counts in its judge's place, and the round ends with the others' last" {
  sim.set_max_delay(0ms)
  script(:first, [:score(6), each(:silent, :score(1)), :slow(2000, 7), :score(8), :score(9)])
  start = Clock.monotonic()
  outcome = play(Terms { ..bo_by_hand, min_scores: 5 })
  expect outcome.verdict is :agreed(summary) and summary.average == 7.5
  expect outcome.entries[1] == Entry { judge: "bo", mark: :scored(7.5), is_by_hand: true }
  expect Judges.ask(judge: "bo") never called
  expect Clock.monotonic() - start == 2s
}

test "a score by hand doesn't fill a gap in a review" {
  script(:first, [:score(1), :down, :score(3), :score(7), :score(9)])
  script(:review, [:score(5), :down, :score(5)])
  outcome = play(bo_by_hand)
  expect outcome is Outcome { round: :review, verdict: :too_few, .. }
  expect outcome.entries[1] == Entry { judge: "bo", mark: :missing(:unreachable("refused")) }
}

test "whatever is lost or delayed, a score by hand is its own judge's, in the first round alone" {
  script_scores(:first, [1, 2, 3, 7, 9])
  script_scores(:review, [5, 5, 5, 5, 5])
  outcome = simulate(() => play(bo_by_hand))
  for entry in outcome.entries {
    is_expected = outcome.round is :first and entry.judge == "bo"
    expect entry.is_by_hand == is_expected and (entry.mark == :scored(7.5)) == is_expected
  }
}
