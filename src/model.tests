// A plain model of the whole command, written from SPEC.md and README.md. It shares no code with
// the program. Scores are in thousandths.

// What a device does with a request until its judge has entered a score.
pub table Habit | reason: Str {
  holds         | "didn't answer in time"
  defers        | "still deciding"
  errs          | "answered with status 503"
  garbles       | "sent a reply that isn't a valid score"
  mixes_rounds  | "sent a score for another round, run or performance"
  impersonates  | "sent a score under another name"
  slips         | "still deciding"  // but where there's a scale, it sends `slip`
}

// These are off every scale below.
pub const slip = 65_001
pub const early_slips = [95_001, 75_001]

// When a judge enters their score. Most are in time, so that most rounds have a result.
pub type Timing = at_once | soon | halfway | just_in_time | just_late | not_at_all

const longer_than_any_round_ms = 3_600_000

// Whole numbers often tie, and the largest scores overflow an Int when they're added up.
pub type Mark = whole(Whole) | exact(Whole, Thousandths) | near_largest(Thousandths)
type Whole = Int where 0 <= it <= 10
type Thousandths = Int where 0 <= it <= 999

// Where there's a scale, a device sends the first `slip_count` of `early_slips`, one for each
// request, before it takes up its habit.
type SlipCount = Int where 0 <= it <= 2

// What a judge and their device do in one round.
pub data Plan { mark: Mark, timing: Timing, habit: Habit, slip_count: SlipCount }
pub data Judge { first: Plan, review: Plan }

// The limits that matter most are at a round's spread, or a thousandth below it.
pub type Limit = fixed(Mark) | at_first | below_first | at_review | below_review

type Extra = List<Judge> where it.size <= 9
type Quorum = Int where 3 <= it <= 8
type Seconds = Int where 1 <= it <= 4

pub data Contest {
  core: [Judge; 3],
  extra: Extra,
  limit: Limit,
  min_scores: Quorum?,
  seconds: Seconds,
}

type Drop = Int where 0 <= it <= 5
type Factor = Int where 1 <= it <= 10_000

pub table Maximum | units: Int {
  six             | 6000
  nine            | 9000
  ten             | 10_000
}

pub table Step | units: Int {
  fine         | 2
  uneven       | 300
  half         | 500
}

// The options that a contest may leave out.
pub data Rules {
  max_score: Maximum? = none,
  step: Step? = none,
  drop: Drop? = none,
  difficulty: Factor? = none,
}

pub data Ending { exit_code: Int, stdout: Text = "", stderr: Text = "", rounds: Int }

pub fn Mark.units(self) -> Int {
  match self {
    :whole(whole) => whole * 1000
    :exact(whole, thousandths) => whole * 1000 + thousandths
    :near_largest(less) => Int.max_value() - less
  }
}

// How long after a round opens the score is entered. A held request is answered at once, but any
// other device is only promised to count if that's 0.1 s before the deadline.
pub fn Plan.entered_ms(self, seconds: Int) -> Int {
  deadline = seconds * 1000
  match @timing {
    :at_once => 0
    :soon => 150
    :halfway => deadline / 2 - 20
    :just_in_time => deadline - if @habit is :holds { 20 } else { 100 }
    :just_late => deadline + 1
    :not_at_all => longer_than_any_round_ms
  }
}

pub fn Rules.has_scale(self) -> Bool { @max_score is not none or @step is not none }

// Returns why the plan brings no score in its round, or none if it counts.
fn Plan.problem(self, rules: Rules, seconds: Int) -> Text? {
  if @counts(rules) { return none }
  if @is_in_time() { return off_scale(@mark.units()) }
  if not rules.has_scale() { return @habit.reason }
  if @habit is :slips { return off_scale(slip) }
  if @slip_count == 0 { return @habit.reason }

  // A request that's held is only a problem after 3 s.
  latest = off_scale(early_slips[@slip_count - 1])
  if @habit is :holds and seconds <= 3 { latest } else { "{@habit.reason}; earlier {latest}" }
}

fn off_scale(score: Int) -> Text { "sent {written(score)}, which is off the scale" }

fn Plan.is_in_time(self) -> Bool { @timing is not (:just_late | :not_at_all) }

fn Plan.counts(self, rules: Rules) -> Bool {
  score = @mark.units()
  if rules.max_score is some(top) and score > top.units { return false }
  if rules.step is some(step) and score % step.units != 0 { return false }
  @is_in_time()
}

pub fn Contest.judges(self) -> List<Judge> { (copy @core[..]) + @extra }

// `by_hand` has the seats whose first score is given by --score, in the command line's order. Such
// a score is there from the start, whatever the device would do.
fn Contest.first_plans(self, by_hand: [Int]) -> List<Plan> {
  var plans = @judges().map(judge => judge.first)
  for seat in by_hand { plans[seat].timing = :at_once }
  plans
}

pub fn Contest.hand_score(self, seat: Int) -> Text {
  "{name_at(seat)}={written(@judges()[seat].first.mark.units())}"
}

// The names aren't in alphabetical order, since a report has to keep the panel's.
pub fn name_at(seat: Int) -> Text { "judge{20 - seat}" }

pub fn written(units: Int) -> Text {
  var text = "{units / 1000}.{(units % 1000).zero_pad(3)}"
  while text.ends_with("0") { _ = text.pop() }
  if text.ends_with(".") { _ = text.pop() }
  text
}

data Tally { dropped: List<Int>, average: Int, spread: Int, points_line: Text }

fn tally(plans: [Plan], rules: Rules) -> Tally? {
  var scores = plans.filter(plan => plan.counts(rules)).map(plan => plan.mark.units())
  var dropped = List<Int>()
  for _ in 0..(rules.drop else 1) {
    dropped.push(scores.remove(try scores.find_max_by(score => score)))
    dropped.push(scores.remove(try scores.find_min_by(score => score)))
  }

  spread = (try scores.max()) - (try scores.min())

  var total: i128 = 0
  for score in scores { total += score }
  count = i128(scores.size)
  average = Int(total / count) + if total % count * 2 >= count { 1 } else { 0 }

  var points_line = ""
  if rules.difficulty is some(factor) {
    // The exact points are cut off after the third place, which then decides the rounding.
    thousandths = total * 3 * factor / count / 1000
    hundredths = thousandths / 10 + if thousandths % 10 >= 5 { 1 } else { 0 }
    digits = hundredths.text().pad_start(3, '0')
    point = digits.size - 2
    points_line = "Points: {digits[..point]}.{digits[point..]} at difficulty {written(factor)}.\n"
  }

  Tally { dropped: dropped.sorted(), average, spread, points_line }
}

pub fn Contest.max_spread(self, rules: Rules, by_hand: [Int]) -> Int {
  first = tally(@first_plans(by_hand), rules)?.spread else 0
  review = tally(@judges().map(judge => judge.review), rules)?.spread else 0
  match @limit {
    :fixed(mark) => mark.units()
    :at_first => first
    :below_first => max(first - 1, 0)
    :at_review => review
    :below_review => max(review - 1, 0)
  }
}

fn Rules.fewest(self) -> Int { [3, 3, 5, 7, 9, 11][@drop else 1] }

fn Contest.needed(self, rules: Rules) -> Int {
  @min_scores else if @judges().size > rules.fewest() { rules.fewest() + 1 } else { rules.fewest() }
}

fn listed(scores: [Int]) -> Text {
  var text = ""
  for at, score in scores {
    if at > 0 {
      text += if at == scores.size - 1 { " and " } else { ", " }
    }

    text += written(score)
  }

  if text == "" { "none" } else { text }
}

// Returns the round's tally, or none if it has too few scores, and the lines below its headline.
fn Contest.round(
  self,
  title: Str,
  plans: [Plan],
  rules: Rules,
  limit: Int,
  by_hand: [Int],
) -> (Tally?, Text) {
  scored = plans.count(plan => plan.counts(rules))
  found = if scored < @needed(rules) { none } else { tally(plans, rules) }
  var text = "{title}: {scored} of {plans.size} judges scored."
  if found is some(sums) {
    text += " Dropped {listed(sums.dropped)}."
    text += " Spread {written(sums.spread)}, limit {written(limit)}."
  }

  for seat, plan in plans {
    said = if plan.problem(rules, @seconds) is some(why) {
      "no score ({why})"
    } else {
      written(plan.mark.units())
    }

    text += "\n  {name_at(seat)}: {said}"
    if by_hand.has(seat) { text += " (by hand)" }
  }

  (found, text + "\n")
}

pub fn Contest.ending(self, performance: Str, rules: Rules, by_hand: [Int]) -> Ending {
  judges = @judges()
  needed = @needed(rules)
  if needed < rules.fewest() {
    stderr = "panel: --min-scores: must be more than twice --drop (see --help)\n"
    return Ending { exit_code: 2, stderr, rounds: 0 }
  }

  if rules.max_score is some(top) and rules.step is some(step) and top.units % step.units != 0 {
    stderr = "panel: --step: the maximum score must be a multiple of it (see --help)\n"
    return Ending { exit_code: 2, stderr, rounds: 0 }
  }

  if judges.size < needed {
    stderr = "panel: a round needs {needed} scores, but the panel has only {judges.size}\n"
    return Ending { exit_code: 2, stderr, rounds: 0 }
  }

  plans = @first_plans(by_hand)
  if by_hand.first_where(seat => not plans[seat].counts(rules)) is some(seat) {
    stderr = "panel: --score \"{@hand_score(seat)}\": that score is off the scale\n"
    return Ending { exit_code: 2, stderr, rounds: 0 }
  }

  limit = @max_spread(rules, by_hand)
  too_few = "{performance}: no result, as a round needs at least {needed} scores\n"
  (opening, first_text) = @round("First round", plans, rules, limit, by_hand)
  first = opening else return Ending { exit_code: 1, stderr: too_few + first_text, rounds: 1 }
  if first.spread <= limit {
    stdout = "{performance}: {written(first.average)}\n{first.points_line}{first_text}"
    return Ending { exit_code: 0, stdout, rounds: 1 }
  }

  notice =
    "{performance}: the spread is too wide, so a review is open for {@seconds}s\n{first_text}"
  (closing, review_text) = @round("Review", judges.map(judge => judge.review), rules, limit, [])
  review = closing
    else return Ending { exit_code: 1, stderr: notice + too_few + review_text, rounds: 2 }

  average = written(review.average)
  (exit_code, headline): (Int, Text) = if review.spread <= limit {
    (0, average)
  } else {
    (3, "FLAGGED for the head judge. Average {average}, but the review's spread is too wide.")
  }

  stdout = "{performance}: {headline}\n{review.points_line}{review_text}"
  Ending { exit_code, stdout, stderr: notice, rounds: 2 }
}
