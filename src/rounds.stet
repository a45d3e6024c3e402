// One round of scoring: every judge is asked at once, again and again, until the deadline.
import backoff
import tasks
import ./ballots { Ballot, Rejection, Reply }
import ./scoring { Score }

const first_pause = 100ms

// A score that's entered during the last pause before the deadline is missed, so pauses stay short.
const longest_pause = 500ms

// How long to wait for one answer. Giving up replaces a connection that has silently died, and the
// wait doubles each time, so that a judge on a slow link still gets through.
const first_patience = 3s

pub port Judges {
  ask(judge: Str, ballot: Ballot) within forever -> replied(Reply) | no_score(Problem)
}

// Why asking a judge brought no score.
pub type Problem =
  | no_answer
  | not_ready
  | unreachable(Text)
  | bad_status(u16)
  | unreadable
  | rejected(Rejection)

// A missing score has the last problem that was seen before the deadline.
pub type Mark = scored(Score) | missing(Problem)

pub data Entry { judge: Text, mark: Mark }

pub data Interrupted {}

// What came of one request, and the time just after that was read.
data Heard { answer: Judges.ask, read_at: MonotonicTime }

// The score in what was heard, if that's a reply which was read before the deadline, is signed by
// this judge and is on this ballot.
spec fn good_score(heard: Heard, judge: Str, ballot: Ballot, deadline: MonotonicTime) -> Score? {
  :replied(reply) = heard.answer else return none
  is_good = heard.read_at < deadline and reply.judge == judge and reply.ballot == ballot
  if is_good { reply.score } else { none }
}

pub fn deadline_after(time: Duration) -> MonotonicTime {
  claim last read_clock returned now and result == now + time

  read_clock() + time
}

// Returns an entry for each judge, as soon as all of them have scored or the time is up.
pub fn gather(judges: [Text], ballot: Ballot, deadline: MonotonicTime) -> List<Entry> {
  claim if succeeds { result.size == judges.size }
  claim if succeeds {
    every seat, entry in result { entry.judge == judges[seat] }
  }

  // Each score is one that its judge sent, on this very ballot, during this call.
  claim if succeeds {
    every entry in result {
      if entry.mark is :scored(score) {
        any Judges.ask(_, _) returned answer {
          answer == :replied(Reply { ballot, judge: entry.judge, score })
        }
      }
    }
  }

  // Every good score that's read before the deadline counts.
  claim never uses Judges.ask except [listen]
  claim if succeeds {
    every listen(judge, _, _) returned heard {
      if good_score(heard, judge, ballot, deadline) is some(score) {
        result.has(Entry { judge, mark: :scored(score) })
      }
    }
  }

  // No other score counts, and no judge is given up on before the deadline.
  claim if succeeds {
    every entry in result {
      match entry.mark {
        :scored(score) => any listen(judge, _, _) returned heard {
          judge == entry.judge and good_score(heard, judge, ballot, deadline) == score
        }
        :missing(_) => any read_clock() returned now { now >= deadline }
      }
    }
  }

  // Every judge has the chance to score, and only an interruption stops the round from ending.
  claim before Judges.ask(_, sent) { sent == ballot }
  claim if succeeds {
    every entry in result {
      any ask_until_scored(judge, _, until) returned mark {
        judge == entry.judge and until == deadline and mark == entry.mark
      }
    }
  }

  claim fails == (stop_if_interrupted failed _)

  entries = tasks.map(judges, judge => {
    Entry { judge, mark: ask_until_scored(judge, ballot, deadline) }
  })

  stop_if_interrupted()
  entries
}

// Keeps asking until the judge gives a score that counts, or the deadline passes.
fn ask_until_scored(judge: Str, ballot: Ballot, deadline: MonotonicTime) -> Mark {
  claim if succeeds and result is :scored(score) {
    last Judges.ask returned :replied(reply)
      and reply.judge == judge
      and reply.ballot == ballot
      and reply.score == score
  }

  // The first good score is the mark, and without one the asking lasts until the deadline.
  claim every listen(asked, _, _) returned heard {
    asked == judge
      and (if good_score(heard, judge, ballot, deadline) is some(score) {
        succeeds and result == :scored(score)
      })
  }

  claim if succeeds {
    match result {
      :scored(score) => last listen(judge, ballot, _) returned heard
        and good_score(heard, judge, ballot, deadline) == score
      :missing(_) => last read_clock returned now and now >= deadline
    }
  }

  // A judge is asked if there's any time to do so, and never goes two pauses without a request.
  claim listen called
    or (read_clock.calls.size == 1 and last read_clock returned now and now >= deadline)
  claim before pause(_) { pause.calls.size < listen.calls.size }

  // No wait is set to end after the deadline, so a judge can't keep the round open.
  claim before listen(_, _, time) { fits_before(time, deadline) }
  claim before pause(time) { fits_before(time, deadline) }
  claim fails == (stop_if_interrupted failed _)

  var pauses = backoff.Backoff.new(first_delay: first_pause, max_delay: longest_pause)
  var patience = first_patience, problem = Problem.no_answer
  loop {
    invariant listen called or read_clock never called

    now = read_clock()
    if now >= deadline { return :missing(problem) }

    heard = listen(judge, ballot, min(patience, deadline - now))

    // Even a good reply is too late once the deadline has passed.
    if heard.read_at >= deadline { return :missing(problem) }

    problem = match heard.answer {
      :replied(reply) => :rejected(reply.rejection(judge, ballot) else return :scored(reply.score))
      :no_score(reason) => reason
      :malformed => :unreadable
      :timed_out | :canceled => :no_answer
    }

    // This goes by the clock, since a request that's cut off can look like any other problem.
    if heard.read_at - now >= patience { patience = patience * 2 }

    pause(min(pauses.next_delay(), deadline - heard.read_at))
  }
}

// Whether a wait that starts at the clock's latest reading ends by the deadline.
spec fn fits_before(time: Duration, deadline: MonotonicTime) -> Bool {
  last read_clock returned now and now < deadline and time <= deadline - now
}

// Sends one request, and waits at most `time` for the answer.
fn listen(judge: Str, ballot: Ballot, time: Duration) -> Heard {
  claim Judges.ask.calls.size == 1
  claim last Judges.ask(judge, ballot) returned answer and result.answer == answer
  claim before read_clock { Judges.ask returned _ }
  claim last read_clock returned now and result.read_at == now

  answer = tasks.limit_waits(time, () => Judges.ask(judge, ballot))
  Heard { answer, read_at: read_clock() }
}

fn pause(time: Duration) {
  _ = tasks.sleep(time)  // Only an interruption ends it early.
  stop_if_interrupted()
}

fn stop_if_interrupted() {
  claim last tasks.Tasks.canceled returned canceled and fails == canceled

  if tasks.is_canceled() { fail Interrupted {} }
}

// The HTTP client reads the clock too, so claims name this function to mean the round's readings.
fn read_clock() -> MonotonicTime {
  claim last Clock.monotonic returned now and result == now

  Clock.monotonic()
}
