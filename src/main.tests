// The command's results. These tests run the real main against fake devices, on a simulated network
// and clock. src/scenes/ has their helpers, and more such tests by subject.
import server/scenarios { CommandResult, Peers, run_command, set_peer, start_command }
import ./scenes/commands {
  by_hand, dive, expect_unreachable_panel, with_panel, write_unreachable_panel,
}
import ./scenes/fake_devices { FakeDevices, five }

with scenarios
with Peers = FakeDevices.new()

test "a panel that agrees gives a result" {
  with_panel(() => {
    Peers.enter_scores("first", "7.5 9 6 8 7")
    expected = """
      dive-7: 7.5
      First round: 5 of 5 judges scored. Dropped 6 and 9. Spread 1, limit 1.5.
        ann: 7.5
        bo: 9
        cy: 6
        di: 8
        ed: 7

      """
    expect run_command(dive) == CommandResult { stdout: expected }
  })
}

test "a review gives the result, and is flagged if it's still too wide" {
  with_panel(() => {
    Peers.enter_scores("first", "1 3 5 7 9")
    Peers.enter_scores("review", "6 6 6.5 7 7")
    settled = run_command(dive)
    expect settled.exit_code == 0 and settled.stdout.starts_with("dive-7: 6.5\nReview: 5 of 5")
    expect settled.stderr.starts_with("dive-7: the spread is too wide, so a review is open for 5s")

    Peers.enter_scores("review", "2 4 6 8 10")
    flagged = run_command(dive)
    expect flagged.exit_code == 3 and flagged.stdout.starts_with("dive-7: FLAGGED")
  })
}

test "a flagged result's first line calls its number the average" {
  with_panel(() => {
    Peers.enter_scores("first", "1 3 5 7 9")
    Peers.enter_scores("review", "5 6 7 8.5 9")
    result = run_command(dive)
    expect result.exit_code == 3
    expect result.stdout.lines()[..2] == [
      "dive-7: FLAGGED for the head judge. Average 7.167, but the review's spread is too wide.",
      "Review: 5 of 5 judges scored. Dropped 5 and 9. Spread 2.5, limit 1.5.",
    ]
  })
}

test "a spread at the limit needs no review, and one a thousandth over it does" {
  with_panel(() => {
    write_unreachable_panel(five[..4])
    stdout = """
      dive-7: 7.001
      First round: 4 of 4 judges scored. Dropped 0 and 10. Spread 0.001, limit 0.001.
        ann: 0 (by hand)
        bo: 7 (by hand)
        cy: 7.001 (by hand)
        di: 10 (by hand)

      """
    scores = by_hand("ann=0 bo=7 cy=7.001 di=10")
    expect run_command("panel.json dive-7 --deadline 30s --max-spread 0.001 {scores}")
      == CommandResult { stdout }

    too_wide = by_hand("ann=0 bo=7 cy=7.5 di=8.501 ed=10")
    expect_unreachable_panel(five, too_wide, 1, "Spread 1.501, limit 1.5")
  })
}

test "one remaining score brings no review and no warning" {
  with_panel(() => {
    stdout = """
      dive-7: 5
      First round: 5 of 5 judges scored. Dropped 0, 2, 9 and 10. Spread 0, limit 1.5.
        ann: 0 (by hand)
        bo: 2 (by hand)
        cy: 5 (by hand)
        di: 9 (by hand)
        ed: 10 (by hand)

      """
    expect run_command("{dive} --drop 2 {by_hand("ann=0 bo=2 cy=5 di=9 ed=10")}")
      == CommandResult { stdout }
  })
}

test "too few scores give an explanation and no result" {
  with_panel(() => {
    Peers.enter_scores("first", "7 7 7 7")
    set_peer("cy", :stall)
    set_peer("di", :status(500))
    explanation = """
      dive-7: no result, as a round needs at least 4 scores
      First round: 2 of 5 judges scored.
        ann: 7
        bo: 7
        cy: no score (didn't answer in time)
        di: no score (answered with status 500)
        ed: no score (still deciding)

      """
    expect run_command(dive) == CommandResult { exit_code: 1, stderr: explanation }
  })
}

test "a split review that two of five judges miss gives no result, unless three scores will do" {
  with_panel(() => {
    Peers.enter_scores("first", "1 3 5 7 9")
    Peers.enter_scores("review", "1 5 9")
    result = run_command(dive)
    expect result.exit_code == 1 and result.stdout == ""
    expect result.stderr.contains("no result, as a round needs at least 4 scores\nReview: 3 of 5")

    asked_for = run_command("{dive} --min-scores 3")
    expect asked_for.exit_code == 0 and asked_for.stdout.starts_with("dive-7: 5\nReview: 3 of 5")
  })
}

test "a round needs four scores by default, or three from a panel of three" {
  with_panel(() => {
    expect_unreachable_panel(five, "", 1, "at least 4 scores")
    expect_unreachable_panel(five, "--min-scores 3", 1, "at least 3 scores")
    expect_unreachable_panel(five[..4], "", 1, "at least 4 scores")
    expect_unreachable_panel(five[..3], "", 1, "at least 3 scores")
    expect_unreachable_panel(five[..3], "--min-scores 4", 2, "needs 4 scores")
    expect_unreachable_panel(five[..2], "", 2, "needs 3 scores, but the panel has only 2")
    expect run_command("--help").stdout.contains("4 by default, or 3 for a panel of three")
  })
}

test "the head judge can ask for more scores than the default" {
  with_panel(() => {
    Peers.enter_scores("first", "7 7 7 7")
    expect run_command("{dive} --min-scores 4").exit_code == 0
    expect run_command("{dive} --min-scores 5").exit_code == 1
  })
}

test "a result that can't be written goes to standard error" {
  with_panel(() => {
    Peers.enter_scores("first", "7 7 7 7 7")
    process = start_command(dive)
    process.close_output()
    expect process.wait_for_exit(1m) == 4 and process.stderr().contains("dive-7: 7\n")
  })
}
