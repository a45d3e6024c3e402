// Judging one performance: a first round, and one review if the panel disagrees too widely.
import unicode
import ./ballots { Ballot, Reply, Round }
import ./rounds { Entry, Judges }
import ./scoring { Drop, Scale, Score, Summary }
import ./waits

pub type Panel = List<Text> where find_namesakes(it) is none
pub type Quorum = Int where it >= 3

// What the head judge has decided. Each round gets the whole of `time_allowed`.
pub data Terms {
  panel: Panel,
  time_allowed: Duration,
  max_spread: Score,
  scale: Scale,
  drop: Drop,
  min_scores: Quorum,
  by_hand: Map<Text, Score> = Map(),  // first-round scores that the head judge entered, by judge
} where min_scores > 2 * drop, every _, score in by_hand { scale.allows(score) }

pub type Verdict = agreed(Summary) | too_wide(Summary) | too_few

// How one round ended. A review that's `too_wide` is the result that's flagged for the head judge.
pub data Outcome { round: Round, entries: List<Entry>, verdict: Verdict }

// The fewest scores may leave only one once the extremes are dropped, and one shows no spread. So
// a round needs one more, if the panel has that many.
pub fn default_quorum(panel_size: Int, drop: Drop) -> Quorum {
  fewest = scoring.fewest_scores(drop)
  if panel_size > fewest { fewest + 1 } else { fewest }
}

// Returns the first two names that are the same, apart from spaces and letter case.
pub fn find_namesakes(names: [Text]) -> (Text, Text)? {
  keys = names.map(name => unicode.name_key(unicode.words(name).join("")))
  for later, key in keys {
    if keys[..later].find(key) is some(earlier) { return (names[earlier], names[later]) }
  }

  none
}

// Returns the outcome of the last round that was held. `announce_review` is given the first round's
// outcome just before a review opens.
pub fn judge_performance(
  terms: Terms,
  run: Str,
  performance: Str,
  announce_review: fn(Outcome),
) -> Outcome {
  // There's at most one review, and only after a first round whose spread was too wide.
  claim hold_round.calls.size <= 2
  claim before hold_round(_, ballot) {
    if ballot.round is :first {
      hold_round never called
    } else {
      last hold_round returned first and first.round is :first and first.verdict is :too_wide(_)
    }
  }

  // A first round that's too wide is never the last word, and a review always is.
  claim if succeeds and result.round is :first { result.verdict is not :too_wide(_) }
  claim if succeeds { last hold_round returned outcome and outcome == result }
  claim if succeeds { hold_round never failed }

  // The verdict follows from the result's entries alone. Each judge has one entry, and each score
  // there that isn't by hand is one that its judge sent on the ballot of the result's own round.
  claim if succeeds {
    follows_from(result.verdict, scores_in(result.entries), terms)
  }

  claim if succeeds { result.entries.map(entry => entry.judge) == terms.panel }
  claim if succeeds {
    every entry in result.entries {
      if not entry.is_by_hand and entry.mark is :scored(score) {
        any Judges.ask(_, _, _, _) returned answer {
          answer is :replied(reply)
            and reply.judge == entry.judge
            and reply.score == score
            and reply.ballot.run == run
            and reply.ballot.performance == performance
            and reply.ballot.round == result.round
        }
      }
    }
  }

  // A score by hand counts for its own judge alone, in place of asking them, and never in a review.
  claim if succeeds {
    every entry in result.entries {
      match result.round {
        :first => rounds.has_own_hand_score(entry, terms.by_hand)
        :review => not entry.is_by_hand
      }
    }
  }

  claim before Judges.ask(judge, ballot, _, _) {
    ballot.round is :review or not terms.by_hand.has(judge)
  }

  claim before rounds.gather(_, ballot, _, _, by_hand) {
    if ballot.round is :first { by_hand == terms.by_hand } else { by_hand.is_empty() }
  }

  // No score in a result is off the scale.
  claim if succeeds {
    every entry in result.entries {
      if entry.mark is :scored(score) { scoring.is_on_scale(score, terms.scale) }
    }
  }

  // Each round has the whole panel, on the same scale, and has all of the time allowed from when
  // it opens.
  claim before rounds.gather(panel, _, scale, deadline, _) {
    panel == terms.panel
      and scale == terms.scale
      and waits.deadline_after.calls.size == rounds.gather.calls.size + 1
      and last waits.deadline_after(terms.time_allowed) returned fresh
      and deadline == fresh
  }

  // The result has the last round's entries just as they were gathered, so no score is lost.
  claim rounds.gather.calls.size <= 2
  claim if succeeds {
    last rounds.gather(_, ballot, _, _, _) returned entries
      and result.entries == entries
      and ballot == Ballot { run, performance, round: result.round }
  }

  // The scores that bring a review really are too wide, by the head judge's own limit.
  claim before rounds.gather(_, ballot, _, _, _) {
    if ballot.round is :review {
      last hold_round returned first
        and last rounds.gather returned entries
        and first.verdict is :too_wide(_)
        and follows_from(first.verdict, scores_in(entries), terms)
    }
  }

  claim fails == (rounds.gather failed _)

  opening = hold_round(terms, Ballot { run, performance, round: :first })
  if opening.verdict is not :too_wide(_) { return opening }

  announce_review(opening)
  hold_round(terms, Ballot { run, performance, round: :review })
}

fn hold_round(terms: Terms, ballot: Ballot) -> Outcome {
  // The scores by hand were given before any review opened, so a review has to ask everyone.
  by_hand = if ballot.round is :first { terms.by_hand } else { Map<Text, Score>() }
  deadline = waits.deadline_after(terms.time_allowed)
  entries = rounds.gather(terms.panel, ballot, terms.scale, deadline, by_hand)
  verdict = decide(scores_in(entries), terms)
  Outcome { round: ballot.round, entries, verdict }
}

pub fn scores_in(entries: [Entry]) -> List<Score> {
  // Each score is taken as often as it was entered.
  claim every score: Score {
    result.count(taken => taken == score) == entries.count(entry => entry.mark == :scored(score))
  }

  claim result.size == entries.count(entry => entry.mark is :scored(_))

  entries.filter_map(entry => if entry.mark is :scored(score) { score } else { none })
}

spec fn follows_from(verdict: Verdict, scores: [Score], terms: Terms) -> Bool {
  match verdict {
    :too_few => scores.size < terms.min_scores
    :agreed(summary) => scores.size >= terms.min_scores
      and scoring.is_summary_of(summary, scores, terms.drop)
      and summary.spread <= terms.max_spread
    :too_wide(summary) => scores.size >= terms.min_scores
      and scoring.is_summary_of(summary, scores, terms.drop)
      and summary.spread > terms.max_spread
  }
}

fn decide(scores: [Score], terms: Terms) -> Verdict {
  claim follows_from(result, scores, terms)

  if scores.size < terms.min_scores { return :too_few }

  summary = scoring.summarize(scores, terms.drop)
  if summary.spread > terms.max_spread { :too_wide(summary) } else { :agreed(summary) }
}
