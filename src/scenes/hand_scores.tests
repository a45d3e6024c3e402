// Scores that the head judge enters with --score.
import server/scenarios { CommandResult, Peers, peer_address, run_command, start_command }
import ./commands {
  by_hand, dive, diving, expect_bad_setup, expect_unreachable_panel, with_judges, with_panel,
  write_panel, write_unreachable_panel,
}
import ./fake_devices { FakeDevices, five, seven }

with scenarios
with Peers = FakeDevices.new()

test "a whole panel's scores by hand give a result at once, in the panel's order" {
  with_panel(() => {
    process = start_command("{dive} {by_hand("ed=6.5 cy=7 ann=7.5 di=8 bo=8")}")
    expect process.wait_for_exit(1s) == 0 and Peers.runs.is_empty()
    expect process.stdout() == """
      dive-7: 7.5
      First round: 5 of 5 judges scored. Dropped 6.5 and 8. Spread 1, limit 1.5.
        ann: 7.5 (by hand)
        bo: 8 (by hand)
        cy: 7 (by hand)
        di: 8 (by hand)
        ed: 6.5 (by hand)

      """
  })
}

test "scores by hand count under a contest's own rules" {
  with_judges(seven, () => {
    rules = "--max-spread 0.5 {diving} --drop 2 --difficulty 3.4"
    scores = by_hand("ann=7 bo=10 cy=6 di=7.5 ed=8.5 flo=7 gus=6.5")
    stdout = """
      dive-7: 7.167
      Points: 73.10 at difficulty 3.4.
      First round: 7 of 7 judges scored. Dropped 6, 6.5, 8.5 and 10. Spread 0.5, limit 0.5.
        ann: 7 (by hand)
        bo: 10 (by hand)
        cy: 6 (by hand)
        di: 7.5 (by hand)
        ed: 8.5 (by hand)
        flo: 7 (by hand)
        gus: 6.5 (by hand)

      """
    result = run_command("panel.json dive-7 --deadline 30s {rules} {scores}")
    expect result == CommandResult { stdout }
  })
}

test "any name can have a score by hand, which is shown as scores are" {
  with_panel(() => {
    write_unreachable_panel(["Ann Lee", "seat=2", "cy"])
    stdout = """
      dive-7: 7.25
      First round: 3 of 3 judges scored. Dropped 0 and 8. Spread 0, limit 1.5.
        Ann Lee: 7.25 (by hand)
        seat=2: 0 (by hand)
        cy: 8 (by hand)

      """
    expect run_command("{dive} --score 'Ann Lee=7.250' {by_hand("seat=2=0 cy=8.0")}")
      == CommandResult { stdout }

    write_unreachable_panel(["-north", "Émile", "="])
    expect run_command("{by_hand("-north=1 Émile=2 ==3")} {dive}").stdout.starts_with("dive-7: 2\n")
  })
}

test "scores by hand count toward those that a round needs" {
  with_panel(() => {
    expect_unreachable_panel(five, by_hand("ann=7 cy=8 ed=7.5"), 1, "ed: 7.5 (by hand)")

    scores = by_hand("ann=7.5 bo=8 di=7 ed=8")
    stdout = """
      dive-7: 7.75
      First round: 4 of 5 judges scored. Dropped 7 and 8. Spread 0.5, limit 1.5.
        ann: 7.5 (by hand)
        bo: 8 (by hand)
        cy: no score (not sent, because the connection failed: connection refused)
        di: 7 (by hand)
        ed: 8 (by hand)

      """
    expect run_command("panel.json dive-7 --deadline 300ms --max-spread 1.5 {scores}")
      == CommandResult { stdout }
  })
}

test "a review asks every device, though the whole first round was by hand" {
  with_panel(() => {
    expect_unreachable_panel(five, by_hand("ann=1 bo=3 cy=5 di=7 ed=9"), 1, "Review: 0 of 5")
  })
}

test "a score by hand is read as the other options' numbers are" {
  with_panel(() => {
    stdout = """
      dive-7: 8.833
      First round: 5 of 5 judges scored. Dropped 0 and 10. Spread 2.5, limit 2.5.
        ann: 10 (by hand)
        bo: 7.5 (by hand)
        cy: 10 (by hand)
        di: 0 (by hand)
        ed: 9 (by hand)

      """
    scores = by_hand("ann=1e1 bo=7.5000 cy=10 di=0 ed=9")
    expect run_command("panel.json dive-7 --deadline 30s --max-spread 2.5 {diving} {scores}")
      == CommandResult { stdout }
  })
}

test "a score by hand can bring a review, which asks that judge's device for a new one" {
  with_panel(() => {
    Peers.enter_scores("first", "1 7 7 9 7")
    Peers.enter_scores("review", "6 6 7 7 6.5")
    result = run_command("{dive} --score ed=2")
    expect result.exit_code == 0 and result.stderr.ends_with("  ed: 2 (by hand)\n")
    expect result.stdout.starts_with("dive-7: 6.5\nReview: 5 of 5")
    expect result.stdout.ends_with("  ed: 6.5\n")
    expect Peers.endings_sent_to("ed") == [`"review"}`]
    expect Peers.endings_sent_to("ann") == [`"first"}`, `"review"}`]
  })
}

test "a bad score by hand is refused with its reason, before anyone is asked" {
  (options, message): (Str, Str) = each(
    ("--score ed", `--score "ed": must be NAME=POINTS`),
    ("--score Ed=7.5", `--score "Ed=7.5": that name isn't on the panel`),
    ("--score ed=7.5 --score ed=7.5", `--score "ed=7.5": that name was given twice`),
    ("--score ed=7.5001", `--score "ed=7.5001": that isn't a valid score`),
    ("--score ed=65 --max-score 10", `--score "ed=65": that score is off the scale`),
    ("--score ed=7.25 --step 0.5", `--score "ed=7.25": that score is off the scale`),
  )
  with_panel(() => {
    expect_bad_setup("{dive} {options}", message)
    expect Peers.runs.is_empty()
  })
}

test "a judge with a score by hand still needs a URL" {
  with_panel(() => {
    url = peer_address("ann")
    write_panel([("ann", url), ("bo", url), ("cy", "ftp://desk")])
    expect_bad_setup("{dive} --score cy=7", "the url of cy")
  })
}

test "the help explains --score" {
  with_panel(() => {
    help = run_command("--help").stdout
    expect help.contains("--score NAME=POINTS") and help.contains("ed=7.5")
  })
}
