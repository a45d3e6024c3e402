// One round of scoring: every judge is asked at once, again and again, until the deadline.
import backoff
import tasks
import ./ballots { Ballot, Rejection, Reply }
import ./scoring { Score }

const first_pause = 100ms

// A score that's entered during the last pause before the deadline is missed, so pauses stay short.
const longest_pause = 500ms

// How long to wait for one answer. Giving up replaces a connection that has silently died, and the
// wait doubles each time, so that a judge on a slow link still gets through.
const first_patience = 3s

pub port Judges {
  ask(judge: Str, ballot: Ballot) within forever -> replied(Reply) | no_score(Problem)
}

// Why asking a judge brought no score.
pub type Problem =
  | no_answer
  | not_ready
  | unreachable(Text)
  | bad_status(u16)
  | unreadable
  | rejected(Rejection)

// A missing score has the last problem that was seen before the deadline.
pub type Mark = scored(Score) | missing(Problem)

pub data Entry { judge: Text, mark: Mark }

pub data Interrupted {}

// Returns an entry for each judge, as soon as all of them have scored or the time is up.
pub fn gather(judges: [Text], ballot: Ballot, time_allowed: Duration) -> List<Entry> {
  claim if succeeds { result.size == judges.size }
  claim if succeeds {
    every seat, entry in result { entry.judge == judges[seat] }
  }

  // Each score is one that its judge sent, on this very ballot, during this call.
  claim if succeeds {
    every entry in result {
      if entry.mark is :scored(score) {
        any Judges.ask(_, _) returned answer {
          answer == :replied(Reply { ballot, judge: entry.judge, score })
        }
      }
    }
  }

  entries = tasks.limit_waits(time_allowed, () => tasks.map(judges, judge => {
    Entry { judge, mark: ask_until_scored(judge, ballot) }
  }))

  // Out here the round's own deadline no longer applies, so this can only be an interruption.
  if tasks.is_canceled() { fail Interrupted {} }
  entries
}

// Keeps asking until the judge gives a score that counts, or the caller's deadline passes.
fn ask_until_scored(judge: Str, ballot: Ballot) -> Mark {
  claim if result is :scored(score) {
    last Judges.ask returned :replied(reply)
      and reply.judge == judge
      and reply.ballot == ballot
      and reply.score == score
  }

  var pauses = backoff.Backoff.new(first_delay: first_pause, max_delay: longest_pause)
  var patience = first_patience, problem = Problem.no_answer
  loop {
    answer = tasks.limit_waits(patience, () => Judges.ask(judge, ballot))

    // Even a good reply is too late once the deadline has passed.
    if tasks.is_canceled() { return :missing(problem) }

    problem = match answer {
      :replied(reply) => :rejected(reply.rejection(judge, ballot) else return :scored(reply.score))
      :no_score(reason) => reason
      :malformed => :unreadable
      :timed_out | :canceled => :no_answer
    }

    if problem is :no_answer { patience = patience * 2 }

    if tasks.sleep(pauses.next_delay()) is not :woke { return :missing(problem) }
  }
}
