// Fake judges, on the tests' simulated clock.
import sim
import tasks
import ./ballots { Ballot, Reply, Round }
import ./rounds { Judges, Problem }
import ./scoring { Scale, Score }

const longer_than_any_round_ms = 86_400_000

// ## Judges who follow a script

// What a judge does with one request.
pub type Move =
  | score(Score)
  | slow(ms: Int, Score)
  | first_round_score(Score)  // whichever round was asked for
  | signed_by(Text, Score)
  | not_ready
  | down
  | silent

pub shared type FakeJudges { pub scripts: Map<(Text, Round), List<Move>> = Map() }

// The judge makes these moves in order, and then repeats the last. One with no script is down.
pub fn FakeJudges.script(edit self, judge: Str, round: Round, moves: [Move]) {
  @scripts[(Text(judge), round)] = copy moves
}

fn FakeJudges.next_move(edit self, judge: Str, round: Round) -> Move {
  edit moves = @scripts.get((Text(judge), round)) else return :down
  if moves.size > 1 { moves.remove(0) } else { moves.first() else :down }
}

pub FakeJudges is Judges {
  fn ask(edit self, judge: Str, ballot: Ballot, _scale: Scale, _slip: Score?) -> Judges.ask {
    match @next_move(judge, ballot.round) {
      :score(score) => :replied(Reply { ballot, judge, score })
      :slow(ms, score) => {
        Sim.delay(ms)
        :replied(Reply { ballot, judge, score })
      }
      :first_round_score(score) =>
        :replied(Reply { ballot: Ballot { ..ballot, round: :first }, judge, score })
      :signed_by(name, score) => :replied(Reply { ballot, judge: name, score })
      :not_ready => :no_score(:not_ready)
      :down => :no_score(:unreachable("refused"))
      :silent => {
        Sim.delay(longer_than_any_round_ms)
        :no_score(:no_answer)
      }
    }
  }
}

// ## Judges who keep their own time

// A judge who needs `needed` for every request, and gives `excuse` for one that's cut off sooner.
pub data SlowJudge { needed: Duration, excuse: Problem }

pub SlowJudge is Judges {
  fn ask(self, judge: Str, ballot: Ballot, _scale: Scale, _slip: Score?) -> Judges.ask {
    if tasks.sleep(@needed) is not :woke { return :no_score(@excuse) }
    :replied(Reply { ballot, judge, score: 7 })
  }
}

// A judge whose score is entered at `entered`. Until then the device holds a request, or else says
// that it's not ready. Its answer takes `lag` to come back.
pub data TimedJudge { entered: MonotonicTime, holds: Bool, lag: Duration }

pub TimedJudge is Judges {
  fn ask(self, judge: Str, ballot: Ballot, _scale: Scale, _slip: Score?) -> Judges.ask {
    early_by = max(@entered - Clock.monotonic(), 0s)
    if tasks.sleep(@lag + if @holds { early_by } else { 0s }) is not :woke {
      return :no_score(:no_answer)
    }

    if early_by > 0s and not @holds { return :no_score(:not_ready) }
    :replied(Reply { ballot, judge, score: 7 })
  }
}

// A delay, in steps of 50 ms, which bring ties with each other and with the deadline.
pub type Steps = Int where 0 <= it <= 300

// Until `back_at`, the device is not ready after each of `delays` in turn, and loses any other
// request. From then on it answers each new one with its score, after `lag`.
pub shared type ReturningJudge {
  pub delays: List<Steps?>,
  pub back_at: MonotonicTime,
  pub lag: Duration = 0s,
  pub asked_at: List<MonotonicTime> = [],
}

pub ReturningJudge is Judges {
  fn ask(edit self, judge: Str, ballot: Ballot, _scale: Scale, _slip: Score?) -> Judges.ask {
    now = Clock.monotonic()
    @asked_at.push(now)
    if now >= @back_at {
      Sim.delay(@lag.ms())
      return :replied(Reply { ballot, judge, score: 7 })
    }

    steps = if @delays.is_empty() { none } else { @delays.remove(0) }
    Sim.delay(steps.map(count => count * 50) else longer_than_any_round_ms)
    :no_score(:not_ready)
  }
}

// ## A judge who may do anything

// What a device does with one request.
pub data Turn { steps: Steps, says: Says }
pub type Says = score | not_ready | not_ready_at_once | first_round_score | off_scale | same_slip

// A request, and when its answer is due, whether or not anyone is still listening by then.
pub data Request {
  sent: MonotonicTime,
  told: Score?,  // the slip that it carried
  due: MonotonicTime,
  score: Score?,
  slip: Score?,  // the score in its answer, if that's off the scale
}

// Takes the turns in order, and after them is never ready. Each request gets a different score,
// unless it's the `same_slip`. Every slip is above 10, and every other score is below it.
pub shared type ErraticJudge { pub turns: List<Turn>, pub requests: List<Request> = [] }

pub ErraticJudge is Judges {
  fn ask(edit self, judge: Str, ballot: Ballot, _scale: Scale, told: Score?) -> Judges.ask {
    turn = @turns.get(@requests.size) else Turn { steps: 0, says: :not_ready }
    ms = if turn.says is :not_ready_at_once { 0 } else { turn.steps * 50 }
    score: Score = scoring.Number.units(@requests.size)
    slip: Score = if turn.says is :same_slip { 11 } else { score + 65 }
    sent = Clock.monotonic()
    @requests.push(Request {
      sent,
      told,
      due: sent + ms * 1ms,
      score: if turn.says is :score { score } else { none },
      slip: if turn.says is :off_scale | :same_slip { slip } else { none },
    })

    Sim.delay(ms)
    match turn.says {
      :score => :replied(Reply { ballot, judge, score })
      :first_round_score =>
        :replied(Reply { ballot: Ballot { ..ballot, round: :first }, judge, score })
      :off_scale | :same_slip => :replied(Reply { ballot, judge, score: slip })
      :not_ready | :not_ready_at_once => :no_score(:not_ready)
    }
  }
}
