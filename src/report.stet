// What the head judge reads.
import ./ballots { Round }
import ./contest { Outcome, Terms }
import ./rounds { Entry, Problem }
import ./scoring { Difficulty, Score, Summary }

// Whether the text starts with this verdict: its average, the flag if it's too wide, and its points
// if there's a difficulty.
pub spec fn announces(
  text: [u8],
  performance: Str,
  verdict: contest.Verdict,
  difficulty: Difficulty?,
) -> Bool {
  match verdict {
    :agreed(summary) => (
      "{performance}: {number_text(summary.average)}\n".bytes
        + points_line(summary, difficulty).bytes
    ).is_prefix_of(text)
    :too_wide(summary) => (
      "{performance}: FLAGGED for the head judge. Average {number_text(summary.average)}, ".bytes
        + "but the review's spread is too wide.\n".bytes
        + points_line(summary, difficulty).bytes
    ).is_prefix_of(text)
    :too_few => "{performance}: no result, ".bytes.is_prefix_of(text)
  }
}

// The result, or why there is none, and then what each judge did in the round that decided it.
pub fn conclusion(
  performance: Str,
  outcome: Outcome,
  terms: Terms,
  difficulty: Difficulty?,
) -> Text {
  claim announces(result.bytes, performance, outcome.verdict, difficulty)

  heading = match outcome.verdict {
    :agreed(summary) => "{number_text(summary.average)}\n{points_line(summary, difficulty)}"
    :too_wide(summary) => "FLAGGED for the head judge. Average {number_text(summary.average)}, "
      + "but the review's spread is too wide.\n{points_line(summary, difficulty)}"
    :too_few => "no result, as a round needs at least {terms.min_scores} scores\n"
  }

  "{performance}: {heading}{details(outcome, terms)}"
}

fn points_line(summary: Summary, difficulty: Difficulty?) -> Text {
  claim if difficulty is some(factor) {
    result.bytes
      == "Points: ".bytes
        + fixed_point_text(summary.points(factor), 2)
        + " at difficulty {number_text(factor)}.\n".bytes
  } else {
    result == ""
  }

  factor = difficulty else return ""
  "Points: {two_places(summary.points(factor))} at difficulty {number_text(factor)}.\n"
}

fn two_places(hundredths: i128) -> Text {
  require hundredths >= 0
  claim result.bytes == fixed_point_text(hundredths, 2)

  "{(hundredths / 100).text()}.{Int(hundredths % 100).zero_pad(2)}"
}

// This leaves out the first round's average, which nobody should take for a result.
pub fn review_notice(performance: Str, opening: Outcome, terms: Terms) -> Text {
  headline = "the spread is too wide, so a review is open for {terms.time_allowed}"
  "{performance}: {headline}\n{details(opening, terms)}"
}

pub fn interruption(performance: Str) -> Text {
  "{performance}: no result, as the run was interrupted before the judging ended"
}

fn details(outcome: Outcome, terms: Terms) -> Text {
  scored = contest.scores_in(outcome.entries).size
  var text = "{title(outcome.round)}: {scored} of {outcome.entries.size} judges scored."
  if outcome.verdict is :agreed(summary) | :too_wide(summary) {
    text += " Dropped {list_scores(summary.lowest + summary.highest)}."
    text += " Spread {number_text(summary.spread)}, limit {number_text(terms.max_spread)}."
  }

  for entry in outcome.entries { text += "\n  {judge_line(entry)}" }
  text
}

fn list_scores(scores: [Score]) -> Text {
  shown = scores.map(score => number_text(score))
  match shown {
    [] => "none"
    [only] => only
    [.., last] => "{shown[..shown.size - 1].join(", ")} and {last}"
  }
}

table title(round: Round) -> Str {
  :first  => "First round"
  :review => "Review"
}

fn judge_line(entry: Entry) -> Text {
  said = match entry.mark {
    :scored(score) if entry.is_by_hand => "{number_text(score)} (by hand)"
    :scored(score) => number_text(score)
    :missing(problem) if entry.slip is some(slip) and problem is not :rejected(:off_scale(_)) =>
      "no score ({explain(problem)}; earlier {explain_slip(slip)})"
    :missing(problem) => "no score ({explain(problem)})"
  }

  "{entry.judge}: {said}"
}

fn explain(problem: Problem) -> Text {
  match problem {
    :no_answer => "didn't answer in time"
    :not_ready => "still deciding"
    :unreachable(cause) => cause
    :bad_status(status) => "answered with status {status}"
    :unreadable => "sent a reply that isn't a valid score"
    :rejected(:other_ballot) => "sent a score for another round, run or performance"
    :rejected(:other_judge) => "sent a score under another name"
    :rejected(:off_scale(slip)) => explain_slip(slip)
  }
}

fn explain_slip(slip: Score) -> Text { "sent {number_text(slip)}, which is off the scale" }

fn number_text(number: Score) -> Text {
  // It's the number to three places, with nothing left off but zeros after the point.
  claim any zeros in ["", "0", "00", ".000"] {
    result.bytes + zeros.bytes == fixed_point_text(number.units, 3)
  }

  number.text().without_trailing_zeros()
}
