// What the judges are asked, what they send back, and which of their replies count.
import json { Json }
import ./scoring { Score }

pub type Round = first | review

// `run` is new each time the command starts, so that a score left over from an earlier run for the
// same performance can't be taken for one of this run's.
pub data Ballot is Json { run: Text, performance: Text, round: Round }

// A judge sends the ballot back with the score, and signs with their own name.
pub data Reply is Json { ballot: Ballot, judge: Text, score: Score }

pub type Rejection = other_ballot | other_judge

// Returns why the reply doesn't count as this judge's score on this ballot, or none if it does.
pub fn Reply.rejection(self, judge: Str, ballot: Ballot) -> Rejection? {
  claim (result is none) == (@judge == judge and @ballot == ballot)

  // A first-round score never counts in a review.
  claim if @ballot.round is :first and ballot.round is :review { result is not none }

  if @ballot != ballot { :other_ballot } else if @judge != judge { :other_judge } else { none }
}
