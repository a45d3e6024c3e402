// Which stream each report goes to, and the exit code. Only a result goes to standard output.
import io
import ./contest { Outcome, Terms }
import ./report
import ./scoring { Difficulty }

pub table Ending | exit_code: u8 {
  agreed         | 0
  no_result      | 1
  bad_setup      | 2
  flagged        | 3
  output_lost    | 4
}

pub fn publish(
  performance: Str,
  outcome: Outcome,
  terms: Terms,
  difficulty: Difficulty?,
) -> Ending {
  // These are the exit codes in README.md. A result is always written, unless that fails.
  claim result.exit_code == match outcome.verdict {
    :too_few => 1
    :agreed(_) => if io.write_stdout returned _ { 0 } else { 4 }
    :too_wide(_) => if io.write_stdout returned _ { 3 } else { 4 }
  }

  claim io.write_stdout.calls.size == if outcome.verdict is :too_few { 0 } else { 1 }

  // What doesn't reach standard output goes to standard error.
  claim io.write_stdout returned _
    or (last report.conclusion(performance, outcome, terms, difficulty) returned whole
      and any io.print_error(shown) returned _ { shown.ends_with(whole) })

  text = report.conclusion(performance, outcome, terms, difficulty)
  ending: Ending = match outcome.verdict {
    :agreed(_) => :agreed
    :too_wide(_) => :flagged
    :too_few => {
      io.print_error(text)
      return :no_result
    }
  }

  // The judges can't be asked for the same scores again, so the result is shown where it can be.
  io.write_stdout("{text}\n") catch e {
    io.print_error("panel: couldn't write the result: {e}\n{text}")
    return :output_lost
  }

  ending
}

pub fn explain_bad_setup(mistake: LogLine) -> u8 {
  io.report(Ending.bad_setup.exit_code, "panel: {mistake}")
}

pub fn explain_interruption(performance: Str) { io.print_error(report.interruption(performance)) }

pub fn announce_review(performance: Str, opening: Outcome, terms: Terms) {
  io.print_error(report.review_notice(performance, opening, terms))
}
