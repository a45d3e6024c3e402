// Judges who follow a script, on the tests' simulated clock.
import sim
import ./ballots { Ballot, Reply, Round }
import ./rounds { Judges }
import ./scoring { Scale, Score }

// What a judge does with one request.
pub type Move =
  | score(Score)
  | slow(ms: Int, Score)
  | first_round_score(Score)  // whichever round was asked for
  | signed_by(Text, Score)
  | not_ready
  | down
  | silent

pub shared type FakeJudges { pub scripts: Map<(Text, Round), List<Move>> = Map() }

// The judge makes these moves in order, and then repeats the last. One with no script is down.
pub fn FakeJudges.script(edit self, judge: Str, round: Round, moves: [Move]) {
  @scripts[(Text(judge), round)] = copy moves
}

fn FakeJudges.next_move(edit self, judge: Str, round: Round) -> Move {
  edit moves = @scripts.get((Text(judge), round)) else return :down
  if moves.size > 1 { moves.remove(0) } else { moves.first() else :down }
}

pub FakeJudges is Judges {
  fn ask(edit self, judge: Str, ballot: Ballot, _scale: Scale, _slip: Score?) -> Judges.ask {
    match @next_move(judge, ballot.round) {
      :score(score) => :replied(Reply { ballot, judge, score })
      :slow(ms, score) => {
        Sim.delay(ms)
        :replied(Reply { ballot, judge, score })
      }
      :first_round_score(score) =>
        :replied(Reply { ballot: Ballot { ..ballot, round: :first }, judge, score })
      :signed_by(name, score) => :replied(Reply { ballot, judge: name, score })
      :not_ready => :no_score(:not_ready)
      :down => :no_score(:unreachable("refused"))
      :silent => {
        Sim.delay(86_400_000)
        :no_score(:no_answer)
      }
    }
  }
}
