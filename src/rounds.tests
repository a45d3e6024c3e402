import sim
import ./fake_judges {
  ErraticJudge, FakeJudges, Move, Request, ReturningJudge, SlowJudge, Steps, TimedJudge, Turn,
}

with Judges = FakeJudges {}

const review = Ballot { run: "r1", performance: "dive-7", round: :review }
const out_of_ten = Scale { max_score: 10 }
const diving = Scale { max_score: 10, step: 0.5 }

type SlowMs = Int where 1 <= it <= 600_000
type LongRoundMs = Int where 21 <= it <= 100_000
type RoundMs = Int where 1 <= it <= 25_000
type LeadMs = Int where 100 <= it <= 700
type LagMs = Int where 0 <= it <= 20

// Runs a round with a judge for each script, and returns their marks and how long it took.
fn play(
  scripts: [List<Move>],
  time_allowed: Duration,
  scale: Scale = Scale {},
) -> (List<Mark>, Duration) {
  sim.set_max_delay(0ms)
  judges = List.filled_by(scripts.size, seat => "judge {seat}")
  for seat, moves in scripts { Judges.script(judges[seat], :review, moves) }

  start = Clock.monotonic()
  entries = gather(judges, review, scale, start + time_allowed)
  (entries.map(entry => entry.mark), Clock.monotonic() - start)
}

// Runs a round for one judge, who is played by the caller's provider.
fn play_alone(deadline: MonotonicTime, scale: Scale = Scale {}) -> Entry {
  sim.set_max_delay(0ms)
  [entry] = gather(["ann"], review, scale, deadline) else panic("each judge has one entry")
  entry
}

data ErraticRound {
  entry: Entry,
  requests: List<Request>,
  deadline: MonotonicTime,
  ended: MonotonicTime,
}

// Runs a round, scored out of ten, for one judge who takes these turns.
fn play_turns(turns: [Turn], time_allowed: Duration) -> ErraticRound {
  deadline = Clock.monotonic() + time_allowed
  with Judges = ErraticJudge { turns } {
    entry = play_alone(deadline, out_of_ten)
    ErraticRound { entry, requests: Judges.requests, deadline, ended: Clock.monotonic() }
  }
}

fn slips_told_to(judge: Str) -> List<Score?> {
  Judges.ask.calls.filter(call => call.args.judge == judge).map(call => call.args.slip)
}

// ## Whose scores count

test "the judges are asked at once, and the round ends with the last score" {
  expect play([[:slow(2000, 7)], [:slow(1000, 8)], [:slow(2000, 9)]], 30s)
    == ([:scored(7), :scored(8), :scored(9)], 2s)
}

test "a judge who has scored isn't asked again" {
  expect play([[:score(7), :score(1)], [:slow(2000, 8)]], 30s).0 == [:scored(7), :scored(8)]
  expect Judges.ask.calls.size == 2
}

test "of a judge's differing answers, the first to be read is final" {
  expect play(
    [[:slow(4000, 7), :slow(2000, 1)], [:slow(6000, 1), :slow(2000, 8)], [:slow(8000, 9)]],
    30s,
  ) == ([:scored(7), :scored(8), :scored(9)], 8s)
}

test "the first valid answer to any request is the score, and ends the round" (
  turns: List<Turn>,
  allowed: Steps,
) {
  ErraticRound { entry, requests, deadline, ended } = play_turns(turns, allowed * 100ms)
  in_time = requests.filter(request => request.score is not none and request.due < deadline)
  end = in_time.map(request => request.due).min() else deadline
  expect ended == end
  match entry.mark {
    :scored(score) => expect in_time.any(request => request.due == end and request.score == score)
    :missing(_) => expect in_time.is_empty()
  }
}

test "a first-round score is turned away from a review, and its judge can still score" {
  expect play([[:first_round_score(1)], [:first_round_score(1), :score(8)]], 5s).0
    == [:missing(:rejected(:other_ballot)), :scored(8)]
}

test "a judge can't score again from another seat" {
  expect play([[:score(7)], [:signed_by("judge 0", 7)]], 5s).0
    == [:scored(7), :missing(:rejected(:other_judge))]
}

// ## When a judge is asked next

test "a judge who can't be reached or isn't ready is asked again" {
  (marks, took) = play([[:down, :down, :down, :score(7)], [:not_ready, :score(8)]], 30s)
  expect marks == [:scored(7), :scored(8)] and took < 1s
}

test "retries are paced, and go on until the deadline" {
  expect play([[:down]], 10s) == ([:missing(:unreachable("refused"))], 10s)
  expect 20 <= Judges.ask.calls.size <= 43
}

test "a request that's never answered is followed by another" {
  expect play([[:silent, :score(7)]], 5s).0 == [:scored(7)]
}

test "a request that's overdue is reported as unanswered, until it brings a problem of its own" {
  expect play([[:down, :silent]], each(3400ms, 5s)).0 == [:missing(:no_answer)]
  late_turns = List.filled(2, Turn { steps: 64, says: :not_ready })
  expect play_turns(late_turns, 6s).entry.mark == :missing(:not_ready)
}

test "a judge who is slow to answer every request still gets through" {
  expect play([[:slow(10_000, 7)]], 30s).0 == [:scored(7)]
}

test "a slow judge gets through, whatever a request that's cut off looks like" (
  ms: SlowMs,
  excuse: Problem,
) {
  needed = ms * 1ms
  with Judges = SlowJudge { needed, excuse } {
    expect play_alone(Clock.monotonic() + needed + 1ms).mark == :scored(7)
  }
}

test "until the last half second, a pause follows an answer, a new slip or a doubling wait" (
  turns: List<Turn>,
  allowed: Steps,
) {
  ErraticRound { requests, deadline, ended, .. } = play_turns(turns, allowed * 100ms)
  var wait = 3s, longest = 100ms
  for at, request in requests {
    slips = requests[..at].filter(earlier => earlier.slip is not none)

    // Of two slips that are due just as a request is sent, one can't tell which came after it.
    if slips.count(slip => slip.due == request.sent) > 1 { break }

    news = slips.filter(slip => slip.due >= request.sent and slip.slip != request.told)
    waited_until = min(request.due, request.sent + wait)
    pause_start = min(waited_until, news.map(slip => slip.due).min() else waited_until)
    next = requests.get(at + 1)?.sent
    expect (next else ended) <= pause_start + longest
    if next is some(sent) and sent < deadline - 500ms { expect sent >= pause_start + longest / 2 }

    if pause_start == request.sent + wait { wait = wait * 2 }
    longest = min(longest * 2, 500ms)
  }
}

test "a score that's entered at least 0.1 s before the deadline counts" (
  entered_ms: RoundMs,
  lead_ms: LeadMs,
  lag_ms: LagMs,
  holds: Bool,
) {
  for lead in [100ms, lead_ms * 1ms] {
    entered = Clock.monotonic() + entered_ms * 1ms
    with Judges = TimedJudge { entered, holds, lag: lag_ms * 1ms } {
      expect play_alone(entered + lead).mark == :scored(7)
    }
  }
}

test "a device that's back a second before the deadline counts, whatever it did until then" (
  delays: List<Steps?>,
  allowed_ms: LongRoundMs,
  lag_ms: LagMs,
) {
  deadline = Clock.monotonic() + allowed_ms * 1ms
  with Judges = ReturningJudge { delays, back_at: deadline - 1s, lag: lag_ms * 1ms } {
    expect play_alone(deadline).mark == :scored(7)
  }
}

test "a silent device is asked just once in the last second" (allowed_ms: LongRoundMs) {
  // The fixed ones put a doubling wait's end in each part of that second.
  for allowed in [allowed_ms * 1ms, 3050ms, 3300ms, 3550ms, 3800ms, 4075ms] {
    deadline = Clock.monotonic() + allowed
    with Judges = ReturningJudge { delays: [], back_at: deadline } {
      expect play_alone(deadline).mark == :missing(:no_answer)
      expect Judges.asked_at.count(time => time >= deadline - 1s) == 1
    }
  }
}

// ## The end of a round

test "a silent judge holds up nobody, and is given up at the deadline" {
  expect play([[:silent], [:score(8)]], 30s) == ([:missing(:no_answer), :scored(8)], 30s)
}

test "a score counts just before the deadline, and not at it or after it" {
  expect play([[:slow(1999, 7)], [:slow(2000, 8)], [:slow(2001, 9)]], 2s)
    == ([:scored(7), :missing(:no_answer), :missing(:no_answer)], 2s)
}

test "a score or a slip that comes in time is late if the program is too busy to read it" {
  sim.set_max_delay(0ms)
  Judges.script("ann", :review, [:slow(1000, each(7, 65))])
  (entries, _) = tasks.all(
    () => gather(["ann"], review, out_of_ten, Clock.monotonic() + 2s),
    () => {
      _ = tasks.sleep(500ms)
      Sim.block_core(2000)
    },
  )

  expect entries == [Entry { judge: "ann", mark: :missing(:no_answer) }]
}

test "a request that the deadline cuts off doesn't hide what the judge said before" {
  expect play([[:not_ready, :silent]], each(2s, 2s + 500us)).0 == [:missing(:not_ready)]
}

test "nobody is asked once the deadline has passed" {
  expect play([[:score(7)]], each(0s, -1s)) == ([:missing(:no_answer)], 0s)
  expect Judges.ask never called
}

test "a deadline too far off for the clock leaves the round open" {
  expect play([[:down, :slow(2000, 7)]], Duration.from_ms(Int.max_value())).0 == [:scored(7)]
}

test "an interrupted round ends at once, and gives no entries" {
  delay = each(1s, 3020ms, 4s, 25s)  // By the last, the silent judge has four requests open.
  start = Clock.monotonic()
  expect tasks.cancel_when(
    () => play([[:score(7)], [:silent], [:down], [:silent, :down]], 30s),
    () => { _ = tasks.sleep(delay) },
  ) fails Interrupted {}
  expect Clock.monotonic() - start < delay + 100ms
}

// ## Slips

test "a score that's off the scale isn't final, and its correction has the same deadline" {
  scripts: [List<Move>] = [
    [:score(65), :score(6.5)],
    [:score(6.4), :score(65)],
    [:score(65), :not_ready],
    [:score(65), :slow(2000, 6.5)],
  ]
  off_scale = Mark.missing(:rejected(:off_scale(65)))
  expect play(scripts, 2s, diving)
    == ([:scored(6.5), off_scale, :missing(:not_ready), off_scale], 2s)
}

test "a score that's off the scale doesn't close the judge's other requests" {
  expect play(
    [[:slow(4000, 65), :slow(2000, 6.5), :silent], [:slow(6000, 7), :score(65)]],
    30s,
    diving,
  ) == ([:scored(6.5), :scored(7)], 6s)
}

test "a judge is told of their own latest off-scale score, for the rest of the round" {
  scripts: [List<Move>] = [
    [:not_ready, :score(65), :down, :score(6.4), :score(6.5)],
    [:first_round_score(65), :signed_by("judge 0", 65), :not_ready, :score(7)],
  ]
  expect play(scripts, 5s, diving).0 == [:scored(6.5), :scored(7)]
  expect slips_told_to("judge 0") == [none, none, 65, 65, 6.4]
  expect slips_told_to("judge 1") == [none, none, none, none]
}

test "a judge is told of an off-scale score that answers an overdue request" {
  expect play([[:slow(4000, 65), :slow(2000, 6.4), :silent, :slow(1000, 6.5)]], 30s, diving).0
    == [:scored(6.5)]
  expect play([[:slow(4000, 65), :silent, :score(6.5)]], 30s, diving).0 == [:scored(6.5)]
  expect slips_told_to("judge 0") == [none, none, 65, 6.4, none, none, 65]
}

test "a request that tells of a slip is repeated like any other, and closes no earlier one" {
  scripts: [List<Move>] = [
    [:slow(10_000, 65), :silent, :silent, :not_ready, :not_ready, :score(6.5)],
    [:slow(10_000, 65), :silent, :slow(3000, 7), :silent],
  ]
  (marks, took) = play(scripts, 20s, diving)
  expect marks == [:scored(6.5), :scored(7)] and took < 13s
}

test "a request has the latest off-scale score that was read, whichever request that answered" (
  turns: List<Turn>,
) {
  ErraticRound { requests, .. } = play_turns(turns, 30s)
  for at, request in requests {
    slips = requests[..at].filter(earlier => earlier.slip is not none)

    // What's due at the same instant may be read in either order.
    last_read = slips.map(slip => slip.due).filter(due => due < request.sent).max()
    latest = slips.filter(slip => slip.due == last_read or slip.due == request.sent)
    match request.told {
      some(score) => expect latest.any(slip => slip.slip == score)
      none => expect last_read is none
    }
  }
}

test "a judge is told of an off-scale score within half a second, whichever request it answers" (
  turns: List<Turn>,
  allowed: Steps,
) {
  ErraticRound { requests, ended, .. } = play_turns(turns, allowed * 200ms)
  for slipped in requests {
    limit = slipped.due + 500ms
    if slipped.slip is none or ended <= limit { continue }

    latest = requests.last_where(request => request.sent <= slipped.due)
      else panic("the slip answers a request")
    expect latest.told == slipped.slip or requests.any(request => {
      slipped.due <= request.sent <= limit and request.told is not none
    })
  }
}

test "a judge with no score has the latest slip that was read before the deadline" (
  turns: List<Turn>,
  allowed: Steps,
) {
  ErraticRound { entry, requests, deadline, .. } = play_turns(turns, allowed * 100ms)
  if entry.mark is :scored(_) { return }

  slips = requests.filter(request => request.slip is not none and request.due < deadline)
  match slips.map(slip => slip.due).max() {
    some(last) => expect slips.any(slip => slip.due == last and slip.slip == entry.slip)
    none => expect entry.slip is none
  }
}
