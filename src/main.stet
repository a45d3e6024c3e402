// panel PANEL PERFORMANCE --deadline TIME --max-spread POINTS
//
// Gathers a panel's scores for one performance. This file runs the steps in order, and decides what
// a signal does to each.
import cli
import client
import io
import sockets
import tasks
import uuid
import ./contest { Outcome, Terms }
import ./devices { Devices }
import ./hand_scores
import ./options { Options }
import ./output
import ./panel_file { BadPanel }
import ./report
import ./rounds { Judges }
import ./setup { Setup }
import ./waits { Interrupted }

// How long a run may take to stop after a signal. It outlasts the 5 s that `as_cleanup` gives a
// result to be written, so that one which is stuck can still go to standard error.
const grace = 10s

spec fn catches_signals() -> Bool { Signals.catch called and Signals.release never called }

// One more than the fewest scores that will do, unless the panel has exactly the fewest.
spec fn usual_quorum(panel_size: Int, drop: Int) -> Int {
  fewest = if drop == 0 { 3 } else { 2 * drop + 1 }
  fewest + if panel_size == fewest { 0 } else { 1 }
}

pub fn main() -> u8 {
  // The judging happens once, and a result is only written if it ran to its end with enough scores.
  claim contest.judge_performance.calls.size <= 1
  claim before io.write_stdout(_) {
    last contest.judge_performance returned judged and judged.verdict is not :too_few
  }

  // The judging is on the terms of the command line, with the panel that was loaded.
  claim before contest.judge_performance(used, _, performance, _) {
    (any cli.read<Options>(_, _, _, _, _) returned given {
      performance == given.performance
        and used.time_allowed == given.deadline
        and used.max_spread == given.max_spread
        and used.scale.max_score == given.max_score
        and used.scale.step == given.step
        and used.drop == given.drop
        and used.min_scores == (given.min_scores else usual_quorum(used.panel.size, given.drop))
    })
      and last setup.check returned checked
      and used.panel == checked.terms.panel
  }

  // The scores by hand are those of --score, checked against that panel and scale.
  claim before contest.judge_performance(used, _, _, _) {
    last hand_scores.parse(arguments, used.panel, used.scale) returned scores
      and used.by_hand == scores
      and any cli.read<Options>(_, _, _, _, _) returned given {
        arguments == given.score.map(argument => argument.text())
      }
  }

  // Standard output gets at most one result, which gives the verdict that the judging came to.
  claim never uses Stdout except [io.write_stdout, cli.read, cli.report]
  claim io.write_stdout.calls.size <= 1
  claim before io.write_stdout(text) {
    any contest.judge_performance(_, _, performance, _) returned judged {
      any cli.read<Options>(_, _, _, _, _) returned given {
        report.announces(text, performance, judged.verdict, given.difficulty)
      }
    }
  }

  // Unless the head judge asks for it, a panel of four or more never gets a result from three
  // scores, since the one that would remain can't disagree with anything.
  claim before io.write_stdout(_) {
    last contest.judge_performance(used, _, _, _) returned judged
      and (used.panel.size < 4
        or judged.entries.count(entry => entry.mark is :scored(_)) > 3
        or any cli.read<Options>(_, _, _, _, _) returned given { given.min_scores == 3 })
  }

  // Nor does a result rest on one remaining score while a judge is missing, unless that's asked
  // for.
  claim before io.write_stdout(_) {
    last contest.judge_performance(used, _, _, _) returned judged
      and (if judged.verdict is :agreed(summary) | :too_wide(summary) and summary.kept.size < 2 {
        used.panel.size == 2 * used.drop + 1
          or any cli.read<Options>(_, _, _, _, _) returned given {
            given.min_scores == 2 * used.drop + 1
          }
      })
  }

  // Only a review is ever flagged.
  claim before io.write_stdout(_) {
    last contest.judge_performance returned judged
      and (judged.round is :review or judged.verdict is :agreed(_))
  }

  // Once the judging has ended, the run can only end by publishing that outcome, with its code.
  claim before output.publish(_, published, _, _) {
    last contest.judge_performance returned judged and published == judged
  }

  claim before tasks.Exit.quit(code) {
    cli.read<Options> never returned _  // as with --help
      or (setup.check failed _ and contest.judge_performance never called and code == 2)
      or (last output.publish returned ending and code == ending.exit_code)
  }

  // Otherwise its options were refused, or it was interrupted and says so. There's no result.
  claim if succeeds {
    cli.read<Options> failed _
      or ((setup.check failed BadPanel(_) or contest.judge_performance failed _)
        and output.explain_interruption called
        and Signals.exit_with_signal called)
  }

  claim if succeeds {
    contest.judge_performance never returned _ and io.write_stdout never called
  }

  claim after contest.judge_performance(_, _, _, _) failed _ {
    io.print_error called and Signals.exit_with_signal called
  }

  // Ending by the signal is the last thing that it does, so the explanation has to come first.
  claim before Signals.exit_with_signal(_) {
    output.explain_interruption called and io.print_error called
  }

  // Signals are caught for as long as the run could be waiting for a file, a judge or its reader.
  claim never uses files except [panel_file.read]
  claim never uses network except [contest.judge_performance]
  claim before panel_file.read { catches_signals() }
  claim before contest.judge_performance(_, _, _, _) { catches_signals() }
  claim before output.publish(_, _, _, _) { catches_signals() }

  options = cli.read<Options>("panel") catch e { return cli.report(e) }
  (_, signal) = sockets.until_signal([:int, :term, :hup], grace, () => {
    run_and_quit(options) catch Interrupted(_) { output.explain_interruption(options.performance) }
  })

  received = signal else panic("only a signal interrupts the run")
  Signals.exit_with_signal(received)  // Shells expect a program to end by the signal it got.
  received.exit_code()
}

// Ends the program, unless it fails because a signal came before the judging ended.
fn run_and_quit(options: Options) {
  Setup { terms, devices } = setup.check(options) catch e {
    // A signal stops the reading of the file too, and then there may be nothing wrong with it.
    if e is BadPanel(_) { waits.stop_if_interrupted() }
    tasks.quit(output.explain_bad_setup("{e}"))
  }

  outcome = consult_panel(options.performance, terms, devices)

  // The judging is over, so a signal no longer changes how the run ends. It has to end in here,
  // since a signal after `until_signal` would kill it with its result already written.
  ending = as_cleanup(() => output.publish(options.performance, outcome, terms, options.difficulty))
  tasks.quit(ending.exit_code)
}

fn consult_panel(performance: Str, terms: Terms, take devices: Devices) -> Outcome {
  run = "{uuid.v4(Random.bytes(16))}"

  // The report says why a judge couldn't be reached, so each failed try needn't be logged.
  with Http = client.new_pool(quiet: true) {
    with Judges = take devices {
      contest.judge_performance(terms, run, performance, opening => {
        output.announce_review(performance, opening, terms)
      })
    }
  }
}
