// The judges' devices, on a scene's simulated network. Each one's peer has its judge's name.
import server/scenarios { FakeResponse, PeerRequest, Peers }

// The judges, in the order that they're seated.
pub const seven = ["ann", "bo", "cy", "di", "ed", "flo", "gus"]
pub const five = ["ann", "bo", "cy", "di", "ed"]

const longer_than_any_round = 1h

pub data Answer { score: Text, delay: Duration = 0s }

// A device first gives its `opening_answers`, one for each request. After those, it never answers
// if it's `silent`. Otherwise it sends its judge's score for the round after its delay, or says
// that the judge is still deciding.
pub shared type FakeDevices {
  pub opening_answers: Map<Text, List<Answer>> = Map(),
  pub silent: Set<Text> = Set(),
  pub delays: Map<Text, Duration> = Map(),
  scores: Map<(Text, Text), Text> = Map(),  // by judge and round
  pub readonly runs: Set<Text> = Set(),
  // each judge's latest request, by round
  pub readonly asked_at: Map<(Text, Text), Moment> = Map(),
  bodies: Map<Text, List<Text>> = Map(),
}

pub fn FakeDevices.new() -> FakeDevices { FakeDevices {} }

pub FakeDevices is Peers {
  fn respond(edit self, request: PeerRequest) -> FakeResponse {
    judge = request.peer
    round = request.text_at("round")
    @runs.add(request.text_at("run"))
    @asked_at[(judge, round)] = request.at
    @bodies.get_or_insert(judge, []).push(request.body)

    if edit @opening_answers.get(judge) is some(answers) and not answers.is_empty() {
      answer = answers.remove(0)
      return reply(request.body, judge, answer.score, answer.delay)
    }

    if @silent.has(judge) { return FakeResponse { delay_ms: longer_than_any_round.ms() } }

    score = @scores.get((judge, round)) else return FakeResponse { status: 202 }
    reply(request.body, judge, score, @delays.get(judge) else 0s)
  }
}

// Gives out the scores, which have spaces between them, in the panel's order.
pub fn FakeDevices.enter_scores(edit self, round: Str, scores: Str) {
  for seat, score in scores.words().list() { @scores[(seven[seat], round)] = score }
}

// The judge's requests from their `round` on, with repeats left out.
pub fn FakeDevices.endings_sent_to(self, judge: Str) -> List<Text> {
  bodies = @bodies.get(judge) else return []
  var endings = bodies.filter_map(body => body.cut_text(`"round":`).1.map(rest => Text(rest)))
  endings.dedup()
  endings
}

pub fn reply(ballot: Str, judge: Str, score: Str, delay: Duration = 0s) -> FakeResponse {
  body = `{"ballot":` + "{ballot},\"judge\":\"{judge}\",\"score\":{score}\}"
  FakeResponse { body, delay_ms: delay.ms() }
}
