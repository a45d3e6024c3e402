// Compares all that the command prints with src/model.tests, on generated contests.
import sim
import server/scenarios {
  CommandResult, FakeResponse, PeerRequest, Peers, peer_address, run_command,
}
import ../model
import ./commands { with_seats }
import ./fake_devices { reply }

with scenarios

// Devices that follow the model's plans. `opened` has when each round's first request came.
shared type PlannedDevices {
  contest: model.Contest,
  rules: model.Rules,
  hand_seats: List<Int>,
  opened: Map<Text, Moment> = Map(),
  slips_sent: Map<(Text, Int), Int> = Map(),  // by round and seat
}

PlannedDevices is Peers {
  fn respond(edit self, request: PeerRequest) -> FakeResponse {
    expect request.text_at("performance") == "vault 2"
    round = request.text_at("round")
    judges = @contest.judges()
    seat = request.route[1].to_int() else panic("a device's path is its seat")
    expect round == "review" or not @hand_seats.has(seat)
    plan = if round == "first" { judges[seat].first } else { judges[seat].review }
    name = model.name_at(seat)
    score = model.written(plan.mark.units())

    opened = @opened.get_or_insert(round, request.at)
    left_ms = plan.entered_ms(@contest.seconds) - (request.at - opened).ms()
    if left_ms <= 0 { return reply(request.body, name, score) }

    edit slips_sent = @slips_sent.get_or_insert((round, seat), 0)
    if @rules.has_scale() and slips_sent < plan.slip_count {
      slips_sent += 1
      return reply(request.body, name, model.written(model.early_slips[slips_sent - 1]))
    }

    other_round = request.body.replace(round, if round == "first" { "review" } else { "first" })
    match plan.habit {
      :holds => reply(request.body, name, score, left_ms * 1ms)
      :slips if @rules.has_scale() => reply(request.body, name, model.written(model.slip))
      :defers | :slips => FakeResponse { status: 202 }
      :errs => FakeResponse { ..reply(request.body, name, "99"), status: 503 }
      :garbles => reply(request.body, name, "-1")
      :mixes_rounds => reply(other_round, name, "99")
      :impersonates => reply(request.body, model.name_at((seat + 1) % judges.size), "99")
    }
  }
}

fn expect_model(contest: model.Contest, rules: model.Rules, hand_seats: [Int] = []) {
  sim.set_max_delay(0ms)
  with Peers = PlannedDevices { contest, rules, hand_seats } {
    listed = List.filled_by(contest.judges().size, seat => model.name_at(seat))
    seats = List.filled_by(listed.size, seat => (listed[seat][..], "{peer_address("desk")}/{seat}"))
    with_seats(seats, () => {
      var command = "panel.json 'vault 2' --deadline {contest.seconds}s"
      command += " --max-spread {model.written(contest.max_spread(rules, hand_seats))}"
      if contest.min_scores is some(count) { command += " --min-scores {count}" }
      if rules.max_score is some(top) { command += " --max-score {model.written(top.units)}" }
      if rules.step is some(step) { command += " --step {model.written(step.units)}" }
      if rules.drop is some(count) { command += " --drop {count}" }
      if rules.difficulty is some(factor) { command += " --difficulty {model.written(factor)}" }
      for seat in hand_seats { command += " --score {contest.hand_score(seat)}" }

      model.Ending { exit_code, stdout, stderr, rounds } =
        contest.ending("vault 2", rules, hand_seats)
      expect run_command(command) == CommandResult { exit_code, stdout, stderr }

      // No device hears of a first round that's all by hand.
      is_unseen = rounds > 0 and hand_seats.size == listed.size
      expect Peers.opened.size == if is_unseen { rounds - 1 } else { rounds }
    })
  }
}

test "all that the command prints, and its exit code, match the model" (contest: model.Contest) {
  set_time_limit(120s)
  expect_model(contest, model.Rules {})
}

test "it matches the model under a contest's own rules too" (
  contest: model.Contest,
  rules: model.Rules,
) {
  set_time_limit(120s)
  expect_model(contest, rules)
}

test "it matches the model when any of the scores are given by hand, in any order" (
  contest: model.Contest,
  rules: model.Rules?,
  picks: List<u8>,
) {
  set_time_limit(120s)
  hand_seats = Set.of(picks.map(pick => Int(pick) % contest.judges().size)).keys()
  expect_model(contest, rules else model.Rules {}, hand_seats)
}
