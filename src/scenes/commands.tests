// A scene runs the real main against fake devices, on a simulated network and clock. These are the
// panels, the command lines and the checks that the scenes share.
import json
import server/scenarios { peer_address, run_command, write_file }
import ../main
import ./fake_devices { five }

// ## Panels

pub fn panel_json(seats: [(Str, Text)]) -> Text {
  judges = seats.map(((name, url)) => json.object().put("name", name).put("url", url).finish())
  json.object().raw_list("judges", judges).finish()
}

// Starts a scene whose panel.json has these names and URLs.
pub fn with_seats(seats: [(Str, Text)], scene: fn()) {
  scenarios.run(main.main, autostart: false, files: [("panel.json", panel_json(seats))], scene)
}

pub fn with_judges(judges: [Str], scene: fn()) {
  with_seats(judges.map(name => (name, peer_address(name))), scene)
}

pub fn with_panel(scene: fn()) { with_judges(five, scene) }

pub fn write_panel(seats: [(Str, Text)]) { write_file("panel.json", panel_json(seats)) }

pub fn write_unreachable_panel(judges: [Str]) {
  write_panel(List.filled_by(judges.size, seat => (judges[seat], "http://127.0.0.1:1/{seat}")))
}

// ## Command lines

pub const dive = "panel.json dive-7 --deadline 5s --max-spread 1.5"
pub const diving = "--max-score 10 --step 0.5"

// Turns "ann=7 bo=8" into an option for each.
pub fn by_hand(scores: Str) -> Text { scores.words().map(score => "--score {score}").join(" ") }

// ## What to expect

// What `dive` writes to standard error before its review, where the first round is "1 3 5 7 9".
pub const review_notice = """
  dive-7: the spread is too wide, so a review is open for 5s
  First round: 5 of 5 judges scored. Dropped 1 and 9. Spread 4, limit 1.5.
    ann: 1
    bo: 3
    cy: 5
    di: 7
    ed: 9

  """

pub fn expect_bad_setup(arguments: Str, message: Str) {
  result = run_command(arguments)
  expect result.exit_code == 2 and result.stdout == "" and result.stderr.contains(message)
}

// Runs a short round with these judges, none of whom can be reached.
pub fn expect_unreachable_panel(judges: [Str], options: Str, exit_code: Int, message: Str) {
  write_unreachable_panel(judges)
  result = run_command("panel.json dive-7 --deadline 300ms --max-spread 1.5 {options}")
  expect result.exit_code == exit_code and result.stdout == "" and result.stderr.contains(message)
}
