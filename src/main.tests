// These tests run the real main against fake devices, on a simulated network and clock.
import server/scenarios { CommandResult, Peers, peer_address, run_command, set_peer, start_command }
import ./scenes/commands {
  by_hand, dive, diving, expect_bad_setup, expect_unreachable_panel, review_notice, with_judges,
  with_panel, write_panel, write_unreachable_panel,
}
import ./scenes/fake_devices { FakeDevices, five, seven }

with scenarios
with Peers = FakeDevices.new()

// ## Results

test "a panel that agrees gives a result" {
  with_panel(() => {
    Peers.enter_scores("first", "7.5 9 6 8 7")
    expected = """
      dive-7: 7.5
      First round: 5 of 5 judges scored. Dropped 6 and 9. Spread 1, limit 1.5.
        ann: 7.5
        bo: 9
        cy: 6
        di: 8
        ed: 7

      """
    expect run_command(dive) == CommandResult { stdout: expected }
  })
}

test "a review gives the result, and is flagged if it's still too wide" {
  with_panel(() => {
    Peers.enter_scores("first", "1 3 5 7 9")
    Peers.enter_scores("review", "6 6 6.5 7 7")
    settled = run_command(dive)
    expect settled.exit_code == 0 and settled.stdout.starts_with("dive-7: 6.5\nReview: 5 of 5")
    expect settled.stderr.starts_with("dive-7: the spread is too wide, so a review is open for 5s")

    Peers.enter_scores("review", "2 4 6 8 10")
    flagged = run_command(dive)
    expect flagged.exit_code == 3 and flagged.stdout.starts_with("dive-7: FLAGGED")
  })
}

test "a flagged result's first line calls its number the average" {
  with_panel(() => {
    Peers.enter_scores("first", "1 3 5 7 9")
    Peers.enter_scores("review", "5 6 7 8.5 9")
    result = run_command(dive)
    expect result.exit_code == 3
    expect result.stdout.lines()[..2] == [
      "dive-7: FLAGGED for the head judge. Average 7.167, but the review's spread is too wide.",
      "Review: 5 of 5 judges scored. Dropped 5 and 9. Spread 2.5, limit 1.5.",
    ]
  })
}

test "too few scores give an explanation and no result" {
  with_panel(() => {
    Peers.enter_scores("first", "7 7 7 7")
    set_peer("cy", :stall)
    set_peer("di", :status(500))
    explanation = """
      dive-7: no result, as a round needs at least 4 scores
      First round: 2 of 5 judges scored.
        ann: 7
        bo: 7
        cy: no score (didn't answer in time)
        di: no score (answered with status 500)
        ed: no score (still deciding)

      """
    expect run_command(dive) == CommandResult { exit_code: 1, stderr: explanation }
  })
}

test "a split review that two of five judges miss gives no result, unless three scores will do" {
  with_panel(() => {
    Peers.enter_scores("first", "1 3 5 7 9")
    Peers.enter_scores("review", "1 5 9")
    result = run_command(dive)
    expect result.exit_code == 1 and result.stdout == ""
    expect result.stderr.contains("no result, as a round needs at least 4 scores\nReview: 3 of 5")

    asked_for = run_command("{dive} --min-scores 3")
    expect asked_for.exit_code == 0 and asked_for.stdout.starts_with("dive-7: 5\nReview: 3 of 5")
  })
}

test "a round needs four scores by default, or three from a panel of three" {
  with_panel(() => {
    expect_unreachable_panel(five, "", 1, "at least 4 scores")
    expect_unreachable_panel(five, "--min-scores 3", 1, "at least 3 scores")
    expect_unreachable_panel(five[..4], "", 1, "at least 4 scores")
    expect_unreachable_panel(five[..3], "", 1, "at least 3 scores")
    expect_unreachable_panel(five[..3], "--min-scores 4", 2, "needs 4 scores")
    expect_unreachable_panel(five[..2], "", 2, "needs 3 scores, but the panel has only 2")
    expect run_command("--help").stdout.contains("4 by default, or 3 for a panel of three")
  })
}

test "the head judge can ask for more scores than the default" {
  with_panel(() => {
    Peers.enter_scores("first", "7 7 7 7")
    expect run_command("{dive} --min-scores 4").exit_code == 0
    expect run_command("{dive} --min-scores 5").exit_code == 1
  })
}

test "a result that can't be written goes to standard error" {
  with_panel(() => {
    Peers.enter_scores("first", "7 7 7 7 7")
    process = start_command(dive)
    process.close_output()
    expect process.wait_for_exit(1m) == 4 and process.stderr().contains("dive-7: 7\n")
  })
}

// ## A contest's own rules

test "the dropped scores are listed lowest first" {
  (drop, average, working): (Int, Str, Str) = each(
    (0, "7.357", "Dropped none. Spread 3"),
    (1, "7.3", "Dropped 6 and 9. Spread 2"),
    (2, "7.167", "Dropped 6, 6.5, 8.5 and 9. Spread 0.5"),
    (3, "7", "Dropped 6, 6.5, 7, 7.5, 8.5 and 9. Spread 0"),
  )
  with_judges(seven, () => {
    Peers.enter_scores("first", "9 7 6.5 7.5 6 8.5 7")
    result = run_command("panel.json dive-7 --deadline 5s --max-spread 3 --drop {drop}")
    expect result.stdout.lines()[..2]
      == ["dive-7: {average}", "First round: 7 of 7 judges scored. {working}, limit 3."]
  })
}

test "as many scores are dropped in a review, and when a judge is missing" {
  with_judges(seven, () => {
    Peers.enter_scores("first", "1 2 3 5 7 8 9")
    Peers.enter_scores("review", "1 2 7 7.5 9 10")
    expect run_command("{dive} --drop 2").stdout.lines()[..2] == [
      "dive-7: 7.25",
      "Review: 6 of 7 judges scored. Dropped 1, 2, 9 and 10. Spread 0.5, limit 1.5.",
    ]
  })
}

test "the scores that a round needs follow from how many are dropped" {
  with_panel(() => {
    expect_unreachable_panel(seven, "--drop 2", 1, "at least 6 scores")
    expect_unreachable_panel(seven, "--drop 2 --min-scores 5 --step 0.3", 1, "at least 5 scores")
    expect_unreachable_panel(seven, "--drop 2 --min-scores 4", 2, "--min-scores")
    expect_unreachable_panel(seven, "--drop 5", 2, "needs 11 scores, but the panel has only 7")
    expect_unreachable_panel(five, "--drop 2", 1, "at least 5 scores")
    expect_unreachable_panel(
      five[..4],
      "--drop 2",
      2,
      "a round needs 5 scores, but the panel has only 4",
    )
    expect_unreachable_panel(five, "--drop 0 --difficulty 10", 1, "at least 4 scores")
    expect_unreachable_panel(five, "--drop 0 --min-scores 2", 2, "--min-scores")
    expect_unreachable_panel(five[..3], "--drop 0", 1, "at least 3 scores")
    expect_unreachable_panel(five[..2], "--drop 0", 2, "needs 3 scores, but the panel has only 2")
  })
}

test "a difficulty adds the points to a result" {
  with_judges(seven, () => {
    Peers.enter_scores("first", "6 6.5 7 7 7.5 8.5 9")
    expect run_command("{dive} --drop 2 --difficulty 3.4").stdout.lines()[..4] == [
      "dive-7: 7.167",
      "Points: 73.10 at difficulty 3.4.",
      "First round: 7 of 7 judges scored. Dropped 6, 6.5, 8.5 and 9. Spread 0.5, limit 1.5.",
      "  ann: 6",
    ]
  })
}

test "a flagged result has the review's points, and its notice has none" {
  with_panel(() => {
    Peers.enter_scores("first", "1 3 5 7 9")
    Peers.enter_scores("review", "2 4 6 8 10")
    result = run_command("{dive} --difficulty 0.1")
    expect result.exit_code == 3 and result.stderr == review_notice
    expect result.stdout.lines()[1] == "Points: 1.80 at difficulty 0.1."
  })
}

test "the help explains the contest's rules, and what a device does about a slip" {
  with_panel(() => {
    help = run_command("--help").stdout
    for part in ["--max-score POINTS", "--step POINTS", "--drop N", "--difficulty FACTOR"] {
      expect help.contains(part)
    }

    expect help.contains(`"refused"`) and help.contains("tell its judge")
  })
}

// ## Scores by hand

test "a whole panel's scores by hand give a result at once, in the panel's order" {
  with_panel(() => {
    process = start_command("{dive} {by_hand("ed=6.5 cy=7 ann=7.5 di=8 bo=8")}")
    expect process.wait_for_exit(1s) == 0 and Peers.runs.is_empty()
    expect process.stdout() == """
      dive-7: 7.5
      First round: 5 of 5 judges scored. Dropped 6.5 and 8. Spread 1, limit 1.5.
        ann: 7.5 (by hand)
        bo: 8 (by hand)
        cy: 7 (by hand)
        di: 8 (by hand)
        ed: 6.5 (by hand)

      """
  })
}

test "scores by hand count under a contest's own rules" {
  with_judges(seven, () => {
    rules = "--max-spread 0.5 {diving} --drop 2 --difficulty 3.4"
    scores = by_hand("ann=7 bo=10 cy=6 di=7.5 ed=8.5 flo=7 gus=6.5")
    stdout = """
      dive-7: 7.167
      Points: 73.10 at difficulty 3.4.
      First round: 7 of 7 judges scored. Dropped 6, 6.5, 8.5 and 10. Spread 0.5, limit 0.5.
        ann: 7 (by hand)
        bo: 10 (by hand)
        cy: 6 (by hand)
        di: 7.5 (by hand)
        ed: 8.5 (by hand)
        flo: 7 (by hand)
        gus: 6.5 (by hand)

      """
    result = run_command("panel.json dive-7 --deadline 30s {rules} {scores}")
    expect result == CommandResult { stdout }
  })
}

test "any name can have a score by hand, which is shown as scores are" {
  with_panel(() => {
    write_unreachable_panel(["Ann Lee", "seat=2", "cy"])
    stdout = """
      dive-7: 7.25
      First round: 3 of 3 judges scored. Dropped 0 and 8. Spread 0, limit 1.5.
        Ann Lee: 7.25 (by hand)
        seat=2: 0 (by hand)
        cy: 8 (by hand)

      """
    expect run_command("{dive} --score 'Ann Lee=7.250' {by_hand("seat=2=0 cy=8.0")}")
      == CommandResult { stdout }

    write_unreachable_panel(["-north", "Émile", "="])
    expect run_command("{by_hand("-north=1 Émile=2 ==3")} {dive}").stdout.starts_with("dive-7: 2\n")
  })
}

test "scores by hand count toward those that a round needs" {
  with_panel(() => {
    expect_unreachable_panel(five, by_hand("ann=7 cy=8 ed=7.5"), 1, "ed: 7.5 (by hand)")

    scores = by_hand("ann=7.5 bo=8 di=7 ed=8")
    stdout = """
      dive-7: 7.75
      First round: 4 of 5 judges scored. Dropped 7 and 8. Spread 0.5, limit 1.5.
        ann: 7.5 (by hand)
        bo: 8 (by hand)
        cy: no score (not sent, because the connection failed: connection refused)
        di: 7 (by hand)
        ed: 8 (by hand)

      """
    expect run_command("panel.json dive-7 --deadline 300ms --max-spread 1.5 {scores}")
      == CommandResult { stdout }
  })
}

test "a review asks every device, though the whole first round was by hand" {
  with_panel(() => {
    expect_unreachable_panel(five, by_hand("ann=1 bo=3 cy=5 di=7 ed=9"), 1, "Review: 0 of 5")
  })
}

test "a spread at the limit needs no review, and one a thousandth over it does" {
  with_panel(() => {
    write_unreachable_panel(five[..4])
    stdout = """
      dive-7: 7.001
      First round: 4 of 4 judges scored. Dropped 0 and 10. Spread 0.001, limit 0.001.
        ann: 0 (by hand)
        bo: 7 (by hand)
        cy: 7.001 (by hand)
        di: 10 (by hand)

      """
    scores = by_hand("ann=0 bo=7 cy=7.001 di=10")
    expect run_command("panel.json dive-7 --deadline 30s --max-spread 0.001 {scores}")
      == CommandResult { stdout }

    too_wide = by_hand("ann=0 bo=7 cy=7.5 di=8.501 ed=10")
    expect_unreachable_panel(five, too_wide, 1, "Spread 1.501, limit 1.5")
  })
}

test "with none dropped, the points come from the exact average of all the scores" {
  with_judges(five[..3], () => {
    stdout = """
      dive-7: 7.167
      Points: 215.00 at difficulty 10.
      First round: 3 of 3 judges scored. Dropped none. Spread 0.5, limit 1.5.
        ann: 7 (by hand)
        bo: 7 (by hand)
        cy: 7.5 (by hand)

      """
    expect run_command("{dive} --drop 0 --difficulty 10 {by_hand("ann=7 bo=7 cy=7.5")}")
      == CommandResult { stdout }
  })
}

test "the largest scores give an exact average and exact points" {
  with_judges(five[..3], () => {
    top = "9223372036854775.807"
    stdout = """
      dive-7: {top}
      Points: 276701161105643274.21 at difficulty 10.
      First round: 3 of 3 judges scored. Dropped none. Spread 0, limit 0.
        ann: {top} (by hand)
        bo: {top} (by hand)
        cy: {top} (by hand)

      """
    rules = "--max-spread 0 --drop 0 --difficulty 10"
    scores = by_hand("ann={top} bo={top} cy={top}")
    expect run_command("panel.json dive-7 --deadline 30s {rules} {scores}")
      == CommandResult { stdout }
  })
}

test "a score by hand is read as the other options' numbers are" {
  with_panel(() => {
    stdout = """
      dive-7: 8.833
      First round: 5 of 5 judges scored. Dropped 0 and 10. Spread 2.5, limit 2.5.
        ann: 10 (by hand)
        bo: 7.5 (by hand)
        cy: 10 (by hand)
        di: 0 (by hand)
        ed: 9 (by hand)

      """
    scores = by_hand("ann=1e1 bo=7.5000 cy=10 di=0 ed=9")
    expect run_command("panel.json dive-7 --deadline 30s --max-spread 2.5 {diving} {scores}")
      == CommandResult { stdout }
  })
}

test "one remaining score brings no review and no warning" {
  with_panel(() => {
    stdout = """
      dive-7: 5
      First round: 5 of 5 judges scored. Dropped 0, 2, 9 and 10. Spread 0, limit 1.5.
        ann: 0 (by hand)
        bo: 2 (by hand)
        cy: 5 (by hand)
        di: 9 (by hand)
        ed: 10 (by hand)

      """
    expect run_command("{dive} --drop 2 {by_hand("ann=0 bo=2 cy=5 di=9 ed=10")}")
      == CommandResult { stdout }
  })
}

test "a score by hand can bring a review, which asks that judge's device for a new one" {
  with_panel(() => {
    Peers.enter_scores("first", "1 7 7 9 7")
    Peers.enter_scores("review", "6 6 7 7 6.5")
    result = run_command("{dive} --score ed=2")
    expect result.exit_code == 0 and result.stderr.ends_with("  ed: 2 (by hand)\n")
    expect result.stdout.starts_with("dive-7: 6.5\nReview: 5 of 5")
    expect result.stdout.ends_with("  ed: 6.5\n")
    expect Peers.endings_sent_to("ed") == [`"review"}`]
    expect Peers.endings_sent_to("ann") == [`"first"}`, `"review"}`]
  })
}

test "a bad score by hand is refused with its reason, before anyone is asked" {
  (options, message): (Str, Str) = each(
    ("--score ed", `--score "ed": must be NAME=POINTS`),
    ("--score Ed=7.5", `--score "Ed=7.5": that name isn't on the panel`),
    ("--score ed=7.5 --score ed=7.5", `--score "ed=7.5": that name was given twice`),
    ("--score ed=7.5001", `--score "ed=7.5001": that isn't a valid score`),
    ("--score ed=65 --max-score 10", `--score "ed=65": that score is off the scale`),
    ("--score ed=7.25 --step 0.5", `--score "ed=7.25": that score is off the scale`),
  )
  with_panel(() => {
    expect_bad_setup("{dive} {options}", message)
    expect Peers.runs.is_empty()
  })
}

test "a judge with a score by hand still needs a URL" {
  with_panel(() => {
    url = peer_address("ann")
    write_panel([("ann", url), ("bo", url), ("cy", "ftp://desk")])
    expect_bad_setup("{dive} --score cy=7", "the url of cy")
  })
}

test "the help explains --score" {
  with_panel(() => {
    help = run_command("--help").stdout
    expect help.contains("--score NAME=POINTS") and help.contains("ed=7.5")
  })
}
