// The options that set a contest's own rules. devices.tests has the scores that are off its scale.
import server/scenarios { CommandResult, Peers, run_command }
import ./commands {
  by_hand, dive, expect_unreachable_panel, review_notice, with_judges, with_panel,
}
import ./fake_devices { FakeDevices, five, seven }

with scenarios
with Peers = FakeDevices.new()

test "the dropped scores are listed lowest first" {
  (drop, average, working): (Int, Str, Str) = each(
    (0, "7.357", "Dropped none. Spread 3"),
    (1, "7.3", "Dropped 6 and 9. Spread 2"),
    (2, "7.167", "Dropped 6, 6.5, 8.5 and 9. Spread 0.5"),
    (3, "7", "Dropped 6, 6.5, 7, 7.5, 8.5 and 9. Spread 0"),
  )
  with_judges(seven, () => {
    Peers.enter_scores("first", "9 7 6.5 7.5 6 8.5 7")
    result = run_command("panel.json dive-7 --deadline 5s --max-spread 3 --drop {drop}")
    expect result.stdout.lines()[..2]
      == ["dive-7: {average}", "First round: 7 of 7 judges scored. {working}, limit 3."]
  })
}

test "as many scores are dropped in a review, and when a judge is missing" {
  with_judges(seven, () => {
    Peers.enter_scores("first", "1 2 3 5 7 8 9")
    Peers.enter_scores("review", "1 2 7 7.5 9 10")
    expect run_command("{dive} --drop 2").stdout.lines()[..2] == [
      "dive-7: 7.25",
      "Review: 6 of 7 judges scored. Dropped 1, 2, 9 and 10. Spread 0.5, limit 1.5.",
    ]
  })
}

test "the scores that a round needs follow from how many are dropped" {
  with_panel(() => {
    expect_unreachable_panel(seven, "--drop 2", 1, "at least 6 scores")
    expect_unreachable_panel(seven, "--drop 2 --min-scores 5 --step 0.3", 1, "at least 5 scores")
    expect_unreachable_panel(seven, "--drop 2 --min-scores 4", 2, "--min-scores")
    expect_unreachable_panel(seven, "--drop 5", 2, "needs 11 scores, but the panel has only 7")
    expect_unreachable_panel(five, "--drop 2", 1, "at least 5 scores")
    expect_unreachable_panel(
      five[..4],
      "--drop 2",
      2,
      "a round needs 5 scores, but the panel has only 4",
    )
    expect_unreachable_panel(five, "--drop 0 --difficulty 10", 1, "at least 4 scores")
    expect_unreachable_panel(five, "--drop 0 --min-scores 2", 2, "--min-scores")
    expect_unreachable_panel(five[..3], "--drop 0", 1, "at least 3 scores")
    expect_unreachable_panel(five[..2], "--drop 0", 2, "needs 3 scores, but the panel has only 2")
  })
}

test "a difficulty adds the points to a result" {
  with_judges(seven, () => {
    Peers.enter_scores("first", "6 6.5 7 7 7.5 8.5 9")
    expect run_command("{dive} --drop 2 --difficulty 3.4").stdout.lines()[..4] == [
      "dive-7: 7.167",
      "Points: 73.10 at difficulty 3.4.",
      "First round: 7 of 7 judges scored. Dropped 6, 6.5, 8.5 and 9. Spread 0.5, limit 1.5.",
      "  ann: 6",
    ]
  })
}

test "a flagged result has the review's points, and its notice has none" {
  with_panel(() => {
    Peers.enter_scores("first", "1 3 5 7 9")
    Peers.enter_scores("review", "2 4 6 8 10")
    result = run_command("{dive} --difficulty 0.1")
    expect result.exit_code == 3 and result.stderr == review_notice
    expect result.stdout.lines()[1] == "Points: 1.80 at difficulty 0.1."
  })
}

test "with none dropped, the points come from the exact average of all the scores" {
  with_judges(five[..3], () => {
    stdout = """
      dive-7: 7.167
      Points: 215.00 at difficulty 10.
      First round: 3 of 3 judges scored. Dropped none. Spread 0.5, limit 1.5.
        ann: 7 (by hand)
        bo: 7 (by hand)
        cy: 7.5 (by hand)

      """
    expect run_command("{dive} --drop 0 --difficulty 10 {by_hand("ann=7 bo=7 cy=7.5")}")
      == CommandResult { stdout }
  })
}

test "the largest scores give an exact average and exact points" {
  with_judges(five[..3], () => {
    top = "9223372036854775.807"
    stdout = """
      dive-7: {top}
      Points: 276701161105643274.21 at difficulty 10.
      First round: 3 of 3 judges scored. Dropped none. Spread 0, limit 0.
        ann: {top} (by hand)
        bo: {top} (by hand)
        cy: {top} (by hand)

      """
    rules = "--max-spread 0 --drop 0 --difficulty 10"
    scores = by_hand("ann={top} bo={top} cy={top}")
    expect run_command("panel.json dive-7 --deadline 30s {rules} {scores}")
      == CommandResult { stdout }
  })
}

test "the help explains the contest's rules, and what a device does about a slip" {
  with_panel(() => {
    help = run_command("--help").stdout
    for part in ["--max-score POINTS", "--step POINTS", "--drop N", "--difficulty FACTOR"] {
      expect help.contains(part)
    }

    expect help.contains(`"refused"`) and help.contains("tell its judge")
  })
}
