// Mistakes in the command line or the panel's file, and the setups that only look like one.
import server/scenarios { CommandResult, Peers, peer_address, run_command }
import ./commands {
  by_hand, dive, diving, expect_bad_setup, expect_unreachable_panel, with_panel, write_panel,
  write_unreachable_panel,
}
import ./fake_devices { FakeDevices, five, seven }

with scenarios
with Peers = FakeDevices.new()

// ## The command line

test "a bad command line is refused" {
  with_panel(() => {
    expect_bad_setup("panel.json dive-7 --max-spread 1", "--deadline")
    expect_bad_setup("panel.json dive-7 --deadline 0s --max-spread 1", "longer than 0s")
    expect_bad_setup("panel.json dive-7 --deadline 5s --max-spread -1", "--max-spread")
    expect_bad_setup("panel.json ' ' --deadline 5s --max-spread 1", "can't be blank")
    expect_bad_setup("{dive} --min-scores 2", "--min-scores")
    expect_bad_setup("{dive} --min-scores 6", "needs 6 scores, but the panel has only 5")
    expect_bad_setup("other.json dive-7 --deadline 5s --max-spread 1", "other.json")
  })
}

test "a bad value for one of the contest's rules is refused by name, before anyone is asked" {
  (option, values): (Str, Str) = each(
    ("--max-score", "0 -1 9.9999 ten"),
    ("--step", "0 -0.5 0.0005 half"),
    ("--drop", "-1 6 1.5 two"),
    ("--difficulty", "0 -1 10.001 3.1415 hard"),
  )
  with_panel(() => {
    for value in values.words() { expect_bad_setup("{dive} {option} {value}", option) }
    expect Peers.runs.is_empty()
  })
}

test "the maximum has to be a multiple of the step" {
  with_panel(() => {
    expect_unreachable_panel(five, "--max-score 10 --step {each("0.3", "20")}", 2, "--step")
    expect_unreachable_panel(five, "--max-score 0.9 --step 0.3", 1, "at least 4 scores")
    expect_unreachable_panel(seven, "{diving} --drop 2 --difficulty 3.4", 1, "at least 6 scores")
  })
}

// ## The panel's file

test "a bad panel is refused" {
  with_panel(() => {
    url = peer_address("ann")
    write_panel([("ann", url), ("bo", url), ("ann", url)])
    expect_bad_setup(dive, "two judges have the same name")
    write_panel([("ann", url), ("bo", url), ("c\ny", url)])
    expect_bad_setup(dive, "control characters")
    write_panel([("ann", url), ("bo", url), ("cy", "ftp://desk")])
    expect_bad_setup(dive, "the url of cy")
    write_panel([])
    expect_bad_setup(dive, "the panel has only 0")
  })
}

test "only the first mistake is reported, and the panel's come before those of --score" {
  with_panel(() => {
    expect_bad_setup("{dive} --step 0.5 --score ed=7.25 --score flo=7", "off the scale")

    seats = five.map(name => (name, if name == "cy" { "ftp://desk" } else { peer_address(name) }))
    write_panel(seats)
    expect_bad_setup("{dive} --score flo=7", "the url of cy")
    expect_bad_setup("{dive} --min-scores 6", "needs 6 scores")
    expect_unreachable_panel(["ann", "Ann"], "", 2, "same name")
  })
}

// ## Names that are alike

test "names that differ only in case or spacing are refused, and both are shown" {
  with_panel(() => {
    expect_unreachable_panel(["ann", "bo", "cy", "di", "Ann"], "", 2, `same name: "ann" and "Ann"`)
    expect_unreachable_panel(
      ["Ann Lee", "bo", "annlee ", "di", "ed"],
      "",
      2,
      `same name: "Ann Lee" and "annlee "`,
    )
    expect_unreachable_panel(
      ["Émile", "bo", "cy", "émile", "ed"],
      "",
      2,
      `same name: "Émile" and "émile"`,
    )
    expect_unreachable_panel(["Strauß", "bo", "cy", "STRAUSS", "ed"], "", 2, "same name")
    expect_unreachable_panel(["Emile", "Émile", "ann", "anna"], "", 1, "at least 4 scores")
  })
}

test "a zero-width character makes a name another judge's" {
  with_panel(() => {
    write_unreachable_panel(["a", "a\u{200d}", "b"])
    stdout = """
      dive-7: 7
      First round: 3 of 3 judges scored. Dropped 6 and 8. Spread 0, limit 1.5.
        a: 6 (by hand)
        a\u{200d}: 7 (by hand)
        b: 8 (by hand)

      """
    expect run_command("{dive} {by_hand("a=6 a\u{200d}=7 b=8")}") == CommandResult { stdout }
  })
}

// A letter of a name, and the ways to write it. Few letters, so that names are often the same.
table Letter | lower: Str | upper: Str {
  e          | "e"        | "E"
  acute      | "é"        | "É"
  combining  | "e\u{301}" | "E\u{301}"
  sigma      | "ς"        | "Σ"
  zhe        | "ж"        | "Ж"
  quote      | "\""       | "\""
}

table Gap     | text: Str {
  closed      | ""
  space       | " "
  wide        | "  "
  no_break    | "\u{a0}"
  ideographic | "\u{3000}"
}

data Glyph { before: Gap, letter: Letter, is_upper: Bool, after: Gap }
type Spelling = List<Glyph> where 1 <= it.size <= 2

fn written(spelling: [Glyph]) -> Text {
  spelling
    .map(glyph => {
      letter = if glyph.is_upper { glyph.letter.upper } else { glyph.letter.lower }
      "{glyph.before.text}{letter}{glyph.after.text}"
    })
    .join("")
}

fn letters(spelling: [Glyph]) -> List<Letter> {
  spelling.map(glyph => if glyph.letter is :combining { Letter.acute } else { glyph.letter })
}

test "nobody is asked if two names have the same letters, and any other panel is accepted" (
  spellings: [Spelling; 3],
) {
  with_panel(() => {
    listed = spellings.map(spelling => written(spelling))
    write_panel(listed.map(name => (name[..], peer_address("desk"))))
    result = run_command("panel.json dive-7 --deadline 50ms --max-spread 1.5")
    for (a, b) in [(0, 1), (0, 2), (1, 2)] {
      if letters(spellings[a]) == letters(spellings[b]) {
        stderr = "panel: two judges have the same name: \"{listed[a]}\" and \"{listed[b]}\"\n"
        expect result == CommandResult { exit_code: 2, stderr }
        expect Peers.runs.is_empty()
        return
      }
    }

    expect result.exit_code == 1 and Peers.runs.size == 1
  })
}
