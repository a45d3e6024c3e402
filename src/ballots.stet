// What the judges are asked, what they send back, and which of their replies count.
import json { Json }
import ./scoring { Scale, Score }

pub type Round = first | review

// `run` is new each time the command starts, so that a score left over from an earlier run for the
// same performance can't be taken for one of this run's.
pub data Ballot is Json { run: Text, performance: Text, round: Round }

// A judge sends the ballot back with the score, and signs with their own name. Whatever else the
// request had beside the ballot's fields may come back too, and isn't read.
pub data Reply is Json { ballot: Ballot, judge: Text, score: Score }

pub type Rejection = other_ballot | other_judge | off_scale(Score)

// Returns why the reply doesn't count as this judge's score on this ballot, or none if it does.
pub fn Reply.rejection(self, judge: Str, ballot: Ballot, scale: Scale) -> Rejection? {
  spec is_addressed = @judge == judge and @ballot == ballot
  claim (result is none) == (is_addressed and scoring.is_on_scale(@score, scale))

  // Only a reply that would otherwise count is off the scale.
  claim (result == :off_scale(@score)) == (is_addressed and not scoring.is_on_scale(@score, scale))

  // A first-round score never counts in a review.
  claim if @ballot.round is :first and ballot.round is :review { result is not none }

  if @ballot != ballot { return :other_ballot }
  if @judge != judge { return :other_judge }
  if scale.allows(@score) { none } else { :off_scale(@score) }
}
