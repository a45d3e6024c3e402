// One round of scoring: every judge is asked at once, again and again, until the deadline.
// src/pacing.stet says when each request is sent.
import tasks
import ./ballots { Ballot, Rejection, Reply }
import ./pacing { Attempt, Pace }
import ./scoring { Scale, Score }
import ./slips { SlipLog, Slips }
import ./waits { Interrupted, pause_until, read_clock, stop_if_interrupted }

pub port Judges {
  // `slip` is the judge's latest score in this round that was off the scale.
  ask(judge: Str, ballot: Ballot, scale: Scale, slip: Score?) within forever
    -> replied(Reply) | no_score(Problem)
}

// Why asking a judge brought no score.
pub type Problem =
  | no_answer
  | not_ready
  | unreachable(Text)
  | bad_status(u16)
  | unreadable
  | rejected(Rejection)

// A missing score has the last problem that was seen before the deadline.
pub type Mark = scored(Score) | missing(Problem)

// `slip` is the judge's latest score that was off the scale, and was read before the deadline.
pub data Entry { judge: Text, mark: Mark, slip: Score? = none, is_by_hand: Bool = false }

// What came of one request, and the time just after that was read.
data Heard { answer: Judges.ask, read_at: MonotonicTime }

// What was learned of a judge, and when.
data Finding { mark: Mark, at: MonotonicTime }

// The score in what was heard, if that's a reply which was read before the deadline, is signed by
// this judge, and is on this ballot and the scale.
spec fn good_score(
  heard: Heard,
  judge: Str,
  ballot: Ballot,
  scale: Scale,
  deadline: MonotonicTime,
) -> Score? {
  :replied(reply) = heard.answer else return none
  is_good = heard.read_at < deadline and reply.judge == judge and reply.ballot == ballot
  if is_good and scoring.is_on_scale(reply.score, scale) { reply.score } else { none }
}

// Whether the finding has the first good score that this judge's requests brought. If they brought
// none, it has to be missing.
spec fn has_first_score(
  found: Finding?,
  judge: Str,
  ballot: Ballot,
  scale: Scale,
  deadline: MonotonicTime,
) -> Bool {
  (every listen(asked, _, _, _) returned heard {
    asked == judge
      and (if good_score(heard, judge, ballot, scale, deadline) is not none {
        found is some(first) and first.mark is :scored(_) and first.at <= heard.read_at
      })
  })
    and (if found is some(first) and first.mark is :scored(score) {
      any listen(asked, _, _, _) returned heard {
        asked == judge
          and good_score(heard, judge, ballot, scale, deadline) == score
          and heard.read_at == first.at
      }
    })
}

// Whether the entry is marked as by hand exactly when its judge was given a score that way, and has
// that score if so.
pub spec fn has_own_hand_score(entry: Entry, by_hand: Map<Text, Score>) -> Bool {
  match by_hand.get(entry.judge) {
    some(score) => entry.is_by_hand and entry.mark == :scored(score)
    none => not entry.is_by_hand
  }
}

// Each request allows for three pauses: one until it's overdue, one before its follow-up and one
// after its answer. A request runs in a task of its own, so it's counted where it's started.
spec fn pauses_allowed() -> Int { 3 * Pace.start_attempt.calls.size - pause_until.calls.size }

// Returns an entry for each name on the panel, as soon as all of those judges have scored or the
// time is up. A judge who has a score in `by_hand` isn't asked.
pub fn gather(
  panel: [Text],
  ballot: Ballot,
  scale: Scale,
  deadline: MonotonicTime,
  by_hand: Map<Text, Score> = Map(),
) -> List<Entry> {
  proved require every _, score in by_hand { scoring.is_on_scale(score, scale) }

  claim if succeeds { result.size == panel.size }
  claim if succeeds {
    every seat, entry in result { entry.judge == panel[seat] }
  }

  // A score by hand goes to its own judge and no other, and that judge is never asked.
  claim if succeeds {
    every entry in result { has_own_hand_score(entry, by_hand) }
  }

  claim before Judges.ask(asked, _, _, _) { not by_hand.has(asked) }

  // Each other score is one that its judge sent, on this very ballot, during this call.
  claim if succeeds {
    every entry in result {
      if not entry.is_by_hand and entry.mark is :scored(score) {
        any Judges.ask(_, _, _, _) returned answer {
          answer == :replied(Reply { ballot, judge: entry.judge, score })
        }
      }
    }
  }

  // A score that's off the scale never counts.
  claim if succeeds {
    every entry in result {
      if entry.mark is :scored(score) { scoring.is_on_scale(score, scale) }
    }
  }

  // A judge has a score if any good one was read before the deadline, whatever else they sent.
  claim never uses Judges.ask except [listen]
  claim if succeeds {
    every listen(judge, _, _, _) returned heard {
      if good_score(heard, judge, ballot, scale, deadline) is not none {
        any entry in result { entry.judge == judge and entry.mark is :scored(_) }
      }
    }
  }

  // No other score counts, and no judge is given up on before the deadline.
  claim if succeeds {
    every entry in result {
      match entry.mark {
        :scored(score) => entry.is_by_hand or any listen(judge, _, _, _) returned heard {
          judge == entry.judge and good_score(heard, judge, ballot, scale, deadline) == score
        }
        :missing(_) => any read_clock() returned now { now >= deadline }
      }
    }
  }

  // Every judge has the chance to score, and only an interruption stops the round from ending.
  claim before Judges.ask(_, sent, shown, _) { sent == ballot and shown == scale }
  claim if succeeds {
    every entry in result {
      entry.is_by_hand or any ask_until_scored(judge, _, _, until, _) returned found {
        judge == entry.judge and until == deadline and found.mark == entry.mark
      }
    }
  }

  claim if fails { tasks.Tasks.canceled returned true } else { stop_if_interrupted returned _ }

  // An interruption is looked for once the asking is over, and not just in its pauses.
  claim if succeeds {
    after ask_at_once(_, _, _, _, _) returned _ { stop_if_interrupted returned _ }
  }

  // No pause is long enough to run past the deadline, and there's no other way to sleep.
  claim before pause_until(end) { end <= deadline }
  claim never uses tasks.Tasks.sleep except [pause_until, Judges.ask]
  claim never uses tasks.Tasks.wait except [Attempt.wait_until_follow_up_needed, Judges.ask]
  claim never uses Timer except [Judges.ask]

  entries = ask_at_once(panel, ballot, scale, deadline, by_hand)
  stop_if_interrupted()
  entries
}

fn ask_at_once(
  panel: [Text],
  ballot: Ballot,
  scale: Scale,
  deadline: MonotonicTime,
  by_hand: Map<Text, Score>,
) -> List<Entry> {
  tasks.map(panel, judge => {
    if by_hand.get(judge) is some(score) {
      return Entry { judge, mark: :scored(score), is_by_hand: true }
    }

    var pace = Pace.new()
    with Slips = SlipLog.new() {
      found = ask_until_scored(judge, ballot, scale, deadline, edit pace)
      Entry { judge, mark: found.mark, slip: Slips.latest() }
    }
  })
}

// Keeps asking until the judge gives a score that counts, or the deadline passes.
//
// A request has to stay open while later ones are sent, and a task can't outlive the call that
// starts it. So `follow_up` does the rest of the asking by calling this again, beside the open
// request. Each follow-up adds a level, of about 1 KB, until the judge scores or the round ends.
// A silent device needs few, since its wait doubles: four in 30 s, and eleven in an hour. But one
// that keeps answering an older request with a new slip adds about three a second, and only the
// deadline limits that.
fn ask_until_scored(
  judge: Str,
  ballot: Ballot,
  scale: Scale,
  deadline: MonotonicTime,
  edit pace: Pace,
) -> Finding {
  claim if succeeds and result.mark is :scored(score) {
    any Judges.ask(_, _, _, _) returned answer {
      answer == :replied(Reply { ballot, judge, score })
    }
  }

  claim if succeeds and result.mark is :scored(score) { scoring.is_on_scale(score, scale) }

  // The first good score is the mark, and without one the asking lasts until the deadline.
  claim has_first_score(if succeeds { result } else { none }, judge, ballot, scale, deadline)
  claim if succeeds and result.mark is :missing(_) {
    any read_clock() returned now { now >= deadline }
  }

  // A judge is asked if there's any time to do so.
  claim listen called
    or (read_clock.calls.size == 1 and any read_clock() returned now { now >= deadline })
  claim before Judges.ask(asked, sent, shown, _) {
    asked == judge and sent == ballot and shown == scale
  }

  // Each request may take until the deadline, and no wait is set to end after it.
  claim before request(_, _, _, _, until) { until == deadline }
  claim before pause_until(end) { end <= deadline }
  claim if fails { tasks.Tasks.canceled returned true }

  // Pauses can't keep following one another, since it takes a request to allow for more.
  claim before pause_until(_) { pauses_allowed() > 0 }
  claim if succeeds { pauses_allowed() >= 0 }
  claim if fails { pauses_allowed() >= 0 }
  claim listen.calls.size == Pace.start_attempt.calls.size

  var found = Finding { mark: :missing(:no_answer), at: MonotonicTime.distant_past() }
  loop {
    invariant listen called or read_clock never called

    // This ties the count to real requests even in a call that never returns.
    invariant listen.calls.size == Pace.start_attempt.calls.size
    invariant pauses_allowed() >= 0

    now = read_clock()
    if now >= deadline { return found }

    attempt = pace.start_attempt(now, deadline)
    (later, heard) = tasks.all(
      () => follow_up(judge, ballot, scale, attempt, deadline, edit pace),
      () => request(judge, ballot, scale, attempt, deadline),
    )

    if attempt.overdue_at < deadline and attempt.overdue_at <= heard.read_at {
      found = prevailing(found, Finding { mark: :missing(:no_answer), at: attempt.overdue_at })
    }

    if later is some(finding) { found = prevailing(found, finding) }

    // Even a good reply is too late once the deadline has passed.
    if heard.read_at < deadline {
      found =
        prevailing(found, Finding { mark: heard.mark(judge, ballot, scale), at: heard.read_at })
    }

    if found.mark is :scored(_) { return found }

    pace.wait_to_retry(attempt, deadline)
  }
}

// Runs beside `follow_up`, and cancels it, unless that has taken over and the request has no score.
fn request(
  judge: Str,
  ballot: Ballot,
  scale: Scale,
  attempt: Attempt,
  deadline: MonotonicTime,
) -> Heard {
  claim before listen(_, _, _, time) { last read_clock returned now and time == deadline - now }

  heard = listen(judge, ballot, scale, deadline - read_clock())

  // This is settled before its own slip is noted, since that calls for a retry and no follow-up.
  is_followed_up = attempt.needs_follow_up(heard.read_at)

  mark = heard.mark(judge, ballot, scale)
  if heard.read_at < deadline and mark is :missing(:rejected(:off_scale(slip))) { Slips.note(slip) }

  if not is_followed_up or mark is :scored(_) { tasks.cancel_siblings() }
  heard
}

// Runs beside `request`, takes over the asking if that goes unanswered, and cancels it on getting a
// score. Returns none if it wasn't needed.
fn follow_up(
  judge: Str,
  ballot: Ballot,
  scale: Scale,
  attempt: Attempt,
  deadline: MonotonicTime,
  edit pace: Pace,
) -> Finding? {
  proved require attempt.resend_by <= deadline

  claim has_first_score(result, judge, ballot, scale, deadline)
  claim if result is some(found) and found.mark is :scored(score) {
    scoring.is_on_scale(score, scale)
  }

  claim if result is some(found) and found.mark is :scored(score) {
    any Judges.ask(_, _, _, _) returned answer {
      answer == :replied(Reply { ballot, judge, score })
    }
  }

  claim before Judges.ask(asked, sent, shown, _) {
    asked == judge and sent == ballot and shown == scale
  }

  claim before request(_, _, _, _, until) { until == deadline }
  claim before pause_until(end) { end <= deadline }

  // Two of its pauses are allowed for by the request that it runs beside.
  claim before pause_until(_) { pauses_allowed() + 2 > 0 }
  claim if succeeds { pauses_allowed() + 2 >= 0 }
  claim listen.calls.size == Pace.start_attempt.calls.size

  found = {
    pace.wait_to_follow_up(attempt, deadline)
    ask_until_scored(judge, ballot, scale, deadline, edit pace)
  } catch Interrupted(_) {
    return none  // An earlier request canceled this, or else the caller is interrupted too.
  }

  if found.mark is :scored(_) { tasks.cancel_siblings() }
  found
}

// The first score is final, and until there is one the latest problem stands.
fn prevailing(a: Finding, b: Finding) -> Finding {
  match (a.mark, b.mark) {
    (:scored(_), :scored(_)) => if b.at < a.at { b } else { a }
    (:scored(_), :missing(_)) => a
    (:missing(_), :scored(_)) => b
    (:missing(_), :missing(_)) => if b.at < a.at { a } else { b }
  }
}

fn Heard.mark(self, judge: Str, ballot: Ballot, scale: Scale) -> Mark {
  :missing(match @answer {
    :replied(reply) =>
      :rejected(reply.rejection(judge, ballot, scale) else return :scored(reply.score))
    :no_score(reason) => reason
    :malformed => :unreadable
    :timed_out | :canceled => :no_answer
  })
}

// Sends one request, and waits at most `time` for the answer.
fn listen(judge: Str, ballot: Ballot, scale: Scale, time: Duration) -> Heard {
  claim Judges.ask.calls.size == 1
  claim last Judges.ask(judge, ballot, scale, _) returned answer and result.answer == answer
  claim before read_clock { Judges.ask returned _ }
  claim last read_clock returned now and result.read_at == now

  answer = tasks.limit_waits(time, () => Judges.ask(judge, ballot, scale, Slips.latest()))
  Heard { answer, read_at: read_clock() }
}
