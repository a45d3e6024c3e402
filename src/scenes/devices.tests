// Devices that are down, slow or wrong.
import sim
import tasks
import server/scenarios {
  CommandResult, Peers, peer_address, run_command, set_peer, start_command, wait,
}
import ./commands { by_hand, dive, diving, with_panel, write_panel }
import ./fake_devices { Answer, FakeDevices, five }

with scenarios
with Peers = FakeDevices.new()

// ## Devices that are down or late

test "a judge who can't be reached is listed with that problem alone, over http or https" {
  (scheme, options): (Str, Str) =
    each(("http", "--deadline 1500ms --max-score 10"), ("https", "--deadline 500ms"))
  with_panel(() => {
    write_panel(five.map(name => (name, "{scheme}://127.0.0.1:1/{name}")))
    stdout = """
      dive-7: 7.25
      First round: 4 of 5 judges scored. Dropped 6 and 8. Spread 0.5, limit 1.5.
        ann: 6 (by hand)
        bo: 7 (by hand)
        cy: 7.5 (by hand)
        di: 8 (by hand)
        ed: no score (not sent, because the connection failed: connection refused)

      """
    scores = by_hand("ann=6 bo=7 cy=7.5 di=8")
    expect run_command("panel.json dive-7 --max-spread 1.5 {options} {scores}")
      == CommandResult { stdout }
  })
}

test "a device that comes back before the deadline is counted" {
  with_panel(() => {
    Peers.enter_scores("first", "7 7 7 7 8")
    set_peer("ed", each(:down, :drop, :stall, :status(503)))
    process = start_command(dive)
    wait(2s)
    set_peer("ed", :ok)
    expect process.wait_for_exit(2s) == 0 and process.stdout().contains("ed: 8")
  })
}

test "a device that loses its requests until late in the round is asked again" {
  (deadline, back_at): (Duration, Duration) = each((30s, 23s), (2s, 900ms))
  with_panel(() => {
    Peers.enter_scores("first", "6 7 7.5 8 7")
    Peers.silent.add("ed")
    process = start_command("panel.json dive-7 --deadline {deadline} --max-spread 1.5")
    wait(back_at)
    Peers.silent.clear()
    expect process.wait_for_exit(deadline) == 0
    expect process.stdout().lines()[0] == "dive-7: 7.167"
  })
}

test "a score that's entered shortly before the deadline counts, on a device that answers 202" {
  entered = each(2850ms, 2900ms)
  with_panel(() => {
    sim.set_max_delay(0ms)
    Peers.enter_scores("first", "7 7 7 7")
    process = start_command("panel.json dive-7 --deadline 3s --max-spread 1.5")
    wait(entered)
    Peers.enter_scores("first", "7 7 7 7 8")
    expect process.wait_for_exit(1s) == 0 and process.stdout().contains("ed: 8")
  })
}

test "a device that takes over 3 s for every request counts" {
  (delay, deadline): (Duration, Duration) = each((3200ms, 6s), (7s, 10s))
  with_panel(() => {
    Peers.enter_scores("first", "7 7 7 7 8")
    Peers.delays["ed"] = delay
    result = run_command("panel.json dive-7 --deadline {deadline} --max-spread 1.5")
    expect result.exit_code == 0 and result.stdout.contains("ed: 8")
  })
}

// ## Slips

test "a slip of 65 for 6.5 is reported, or else its correction counts" {
  with_panel(() => {
    Peers.enter_scores("first", "7.5 8 7 8 65")
    expect run_command(dive).stdout.starts_with("dive-7: 7.833\n")
    expect run_command("{dive} {diving}").stdout
      .ends_with("  ed: no score (sent 65, which is off the scale)\n")

    process = start_command("{dive} {diving}")
    wait(2s)
    Peers.enter_scores("first", "7.5 8 7 8 6.5")
    expect process.wait_for_exit(1s) == 0 and process.stdout().starts_with("dive-7: 7.5\n")
  })
}

test "a slip goes back to its own judge, and isn't carried into the review" {
  with_panel(() => {
    Peers.enter_scores("first", "1 3 7 9 65")
    Peers.enter_scores("review", "7 7 7 7 7.25")
    expect run_command("{dive} {diving}").exit_code == 0
    expect Peers.endings_sent_to("ed") == [
      `"first","max_score":10,"step":0.5}`,
      `"first","max_score":10,"step":0.5,"refused":65}`,
      `"review","max_score":10,"step":0.5}`,
      `"review","max_score":10,"step":0.5,"refused":7.25}`,
    ]
    expect Peers.endings_sent_to("ann")
      == [`"first","max_score":10,"step":0.5}`, `"review","max_score":10,"step":0.5}`]
  })
}

test "a judge hears of a slip that answers an old request, and corrects it" {
  with_panel(() => {
    Peers.enter_scores("first", "6 7 7.5 8 6.5")
    Peers.opening_answers["ed"] = [Answer { score: "65", delay: 10s }]
    Peers.silent.add("ed")
    process = start_command("panel.json dive-7 --deadline 20s --max-spread 1.5 --max-score 10")

    // The requests until the slip stay open, so only one that follows it can bring the correction.
    wait(10s)
    Peers.silent.clear()
    wait(600ms)
    expect process.stdout().starts_with("dive-7: 7\n")
    expect Peers.endings_sent_to("ed")
      == [`"first","max_score":10}`, `"first","max_score":10,"refused":65}`]
  })
}

test "a judge's latest slip is reported after a later problem" {
  with_panel(() => {
    Peers.enter_scores("first", "6 7 7.5 8")
    Peers.opening_answers["ed"] = [Answer { score: "65" }]
    expect run_command("{dive} --max-score 10").stdout.lines().last()
      == "  ed: no score (still deciding; earlier sent 65, which is off the scale)"

    Peers.enter_scores("first", "6 7 7.5 8 7")
    Peers.opening_answers["ed"] = [Answer { score: "65" }, Answer { score: "75" }]
    Peers.silent.add("ed")
    lines = run_command("{dive} --max-score 10").stdout.lines().map(line => Text(line))
    expect lines[0] == "dive-7: 7.25"
    expect lines.last()
      == "  ed: no score (didn't answer in time; earlier sent 75, which is off the scale)"
  })
}

test "a first-round slip is in the review's notice, and not in its result" {
  with_panel(() => {
    for round in ["first", "review"] { Peers.enter_scores(round, "6 7 7.5 8") }
    Peers.opening_answers["ed"] = [Answer { score: "65" }]
    result = run_command("panel.json dive-7 --deadline 5s --max-spread 0.4 --max-score 10")
    expect result.stderr.lines().last()
      == "  ed: no score (still deciding; earlier sent 65, which is off the scale)"
    expect result.exit_code == 3 and result.stdout.contains("Average 7.25,")
    expect result.stdout.lines().last() == "  ed: no score (still deciding)"
  })
}

// ## Scores that mustn't count

test "a first-round score that arrives during the review doesn't slip into it" {
  with_panel(() => {
    Peers.enter_scores("first", "1 3 7 9 5")
    Peers.enter_scores("review", "6 6")

    // The answer to Ed's first request comes 2 s into the review.
    set_peer("ed", :slow(7s))
    result = run_command(dive)
    expect result.exit_code == 1 and result.stdout == ""
    expect result.stderr.contains("First round: 4 of 5")
      and result.stderr.contains("Review: 2 of 5")
  })
}

test "a device that's listed under two names counts once" {
  with_panel(() => {
    Peers.enter_scores("first", "7 7")
    ann = peer_address("ann")
    write_panel([("ann", ann), ("bo", peer_address("bo")), ("anna", ann)])
    result = run_command(dive)
    expect result.exit_code == 1
    expect result.stderr.contains("anna: no score (sent a score under another name)")
  })
}

test "two runs at once each get the panel's scores, on ballots of their own" {
  with_panel(() => {
    Peers.enter_scores("first", "7.5 9 6 8 7")
    results = tasks.map_index(2, _ => run_command(dive))
    expect results.all(result => result.stdout.starts_with("dive-7: 7.5\n"))
    expect Peers.runs.size == 2
  })
}

test "whatever fails, a result after a disagreement comes from the review alone" {
  with_panel(() => {
    // Any four of the first round's scores disagree, and any three or more of the review's give 6.
    Peers.enter_scores("first", "1 3 5 7 9")
    Peers.enter_scores("review", "6 6 6 6 6")
    result = simulate(() => run_command("{dive} --min-scores 4"))
    expect result.stdout == "" or result.stdout.starts_with("dive-7: 6\nReview: ")
    if result.exit_code == 0 { expect result.stdout != "" }
  })
}
