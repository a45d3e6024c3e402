// The command line. The comments on Options and its fields are the text of --help.
import cli
import ./contest
import ./scoring { AboveZero, Difficulty, Scale, Score }

// Gathers the judges' scores for one performance, and holds one review if they disagree too widely.
// Numbers have at most three decimal places. A score that's off the scale of --max-score and --step
// doesn't count, and that judge's later requests in the round carry the latest one as "refused".
// A device that still has that score should tell its judge, and send the correction in its place.
pub data Options {
  panel: cli.File,          // a JSON file with each judge's name and URL
  performance: Name,        // what the judges are asked to score
  deadline: TimeAllowed,    // how long each round stays open, such as 30s
  max_spread: Score,        // the widest spread that needs no review
  max_score: AboveZero?,    // a judge whose score is above this is asked again
  step: AboveZero?,         // a judge whose score isn't a multiple of this is asked again
  drop: scoring.Drop = 1,   // how many of the lowest scores to drop, and of the highest
  difficulty: Difficulty?,  // adds points to a result: the average times 3 times this factor
  // the scores a round needs: 4 by default, or 3 for a panel of three. With a --drop N of 2 or
  // more, it's 2N + 2, or 2N + 1 for a panel of that size, which is the fewest allowed
  min_scores: contest.Quorum?,
  // a judge's first-round score, entered by hand, as in ed=7.5. Give it at most once for each
  // judge. Their device is then only asked in a review, where this score doesn't count
  score: List<cli.AnyText>,
}
  where min_scores is not some(count) or count > 2 * drop,
    "--min-scores: must be more than twice --drop",
    max_score is not some(top) or Scale { step }.allows(top),
    "--step: the maximum score must be a multiple of it"

Options is cli.Cli {
  panel as "PANEL"
  performance as "PERFORMANCE"
  deadline as "--deadline TIME"
  max_spread as "--max-spread POINTS"
  max_score as "--max-score POINTS"
  step as "--step POINTS"
  difficulty as "--difficulty FACTOR"
  score as "--score NAME=POINTS"
}

type TimeAllowed = Duration where it > 0s, "must be longer than 0s"

// The report has a line for each name.
pub type Name = Text
  where not it.is_blank() and not it.chars.any(c => c.is_unsafe_to_print()),
    "can't be blank or have control characters"
