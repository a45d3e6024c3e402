const review = Ballot { run: "r1", performance: "dive-7", round: :review }

fn from_ann(ballot: Ballot) -> Reply { Reply { ballot, judge: "ann", score: 7.5 } }

test "a reply counts for the judge who signed it, and for no other" {
  expect from_ann(review).rejection("ann", review, Scale {}) is none
  expect from_ann(review).rejection(each("bo", "Ann", "ann "), review, Scale {}) == :other_judge
}

test "a reply for another round, run or performance doesn't count" {
  expect from_ann(Ballot { ..review, round: :first }).rejection("ann", review, Scale {})
    == :other_ballot
  expect from_ann(Ballot { ..review, run: "r0" }).rejection("ann", review, Scale {})
    == :other_ballot
  expect from_ann(Ballot { ..review, performance: "dive-6" }).rejection("ann", review, Scale {})
    == :other_ballot
}

test "only a reply that would otherwise count is off the scale" {
  scale = Scale { max_score: 7 }
  expect from_ann(review).rejection("ann", review, scale) == :off_scale(7.5)
  expect from_ann(review).rejection("bo", review, scale) == :other_judge
  expect from_ann(Ballot { ..review, round: :first }).rejection("ann", review, scale)
    == :other_ballot
}

const review_json = `{"run":"r1","performance":"dive-7","round":"review"}`

fn read_score(score: Str) -> Score? {
  json.try_decode<Reply>(
    `{"ballot":` + review_json + `,"judge":"ann","score":` + score + "}"
  )?.score
}

test "a score is read exactly" {
  expect read_score("7.125") == 7.125
  expect read_score("7.50000") == 7.5
  expect read_score("0") == 0
}

test "a score that's negative, too fine, too large or not a number can't be read" {
  expect read_score(each("-0.5", "7.1234", "1e30", "null", "true", `"high"`)) is none
}
