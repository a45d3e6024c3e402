// A signal leaves either the whole result or the explanation alone.
import sim
import unix
import server/scenarios {
  CommandResult, HostProcess, Peers, run_command, set_peer, start_command, wait,
}
import ./commands { dive, review_notice, with_panel }
import ./fake_devices { FakeDevices }

with scenarios
with Peers = FakeDevices.new()

const interrupted = "dive-7: no result, as the run was interrupted before the judging ended\n"

fn ending_of(process: HostProcess) -> CommandResult {
  exit_code = process.wait_for_exit(500ms) else panic("the command ends soon after a signal")
  CommandResult { exit_code, stdout: process.stdout(), stderr: process.stderr() }
}

// Runs the command with Ed as the last to answer, a second after he's asked. The signal is sent
// `offset` after his answer in this round.
fn signal_near_last_answer(round: Str, offset: Duration, signal: unix.SignalKind) -> CommandResult {
  sim.set_max_delay(0ms)
  Peers.delays["ed"] = 1s
  simulate(only: [], () => {
    process = start_command(dive)
    wait(if round == "first" { 500ms } else { 1500ms })
    wait(Peers.asked_at[("ed", round)] + 1s + offset - Clock.now())
    process.signal(signal)
    ending_of(process)
  })
}

// The simulator takes up to 2 ms to deliver an answer, and only a signal in that time may go either
// way.
fn expect_either(
  result: CommandResult,
  offset: Duration,
  early: CommandResult,
  late: CommandResult,
) {
  if offset < 0ms {
    expect result == early
  } else if offset > 2ms {
    expect result == late
  } else {
    expect result == early or result == late
  }
}

test "a signal ends the first round with no result, though enough judges have scored" {
  signal: unix.SignalKind = each(:int, :term, :hup)
  with_panel(() => {
    Peers.enter_scores("first", "7 7 7 7")
    set_peer("ed", :stall)
    process = start_command(dive)
    wait(1s)
    process.signal(signal)
    expect process.wait_for_exit(500ms) == Int(signal.exit_code())
    expect process.stdout() == "" and process.stderr() == interrupted
  })
}

test "a signal ends a review with no result from either round" {
  with_panel(() => {
    Peers.enter_scores("first", "1 3 5 7 9")
    Peers.enter_scores("review", "7 7 7 7")
    process = start_command(dive)
    wait(2s)
    process.signal(:int)
    expect process.wait_for_exit(500ms) == 130 and process.stdout() == ""
    expect process.stderr().contains("a review is open") and process.stderr().ends_with(interrupted)
  })
}

test "a signal as the last score arrives gives the whole result, or else the explanation alone" {
  set_time_limit(120s)
  (first, review, exit_code, signal): (Str, Str, Int, unix.SignalKind) = each(
    ("7 7 7 7 8", "", 0, :int),
    ("1 3 5 7 9", "6 6 6 6 7", 0, :term),
    ("1 3 5 7 9", "2 4 6 8 10", 3, :hup),
  )
  offset = each(-1..=3) * 1ms
  with_panel(() => {
    Peers.enter_scores("first", first)
    Peers.enter_scores("review", review)
    whole = run_command(dive)
    expect whole.exit_code == exit_code and whole.stdout != ""

    stopped = CommandResult { exit_code: signal.exit_code(), stderr: whole.stderr + interrupted }
    result = signal_near_last_answer(if review == "" { "first" } else { "review" }, offset, signal)
    expect_either(result, offset, stopped, whole)
  })
}

test "a signal as the first round gives way to the review leaves no result from either" {
  set_time_limit(120s)
  (offset_ms, signal): (Int, unix.SignalKind) =
    each((-1, :int), (0, :int), (0, :term), (1, :hup), (1, :int), (2, :term), (3, :hup))
  with_panel(() => {
    Peers.enter_scores("first", "1 3 5 7 9")
    Peers.enter_scores("review", "6 6 6 6 6")
    result = signal_near_last_answer("first", offset_ms * 1ms, signal)
    stopped = CommandResult { exit_code: signal.exit_code(), stderr: interrupted }
    announced = CommandResult { ..stopped, stderr: review_notice + interrupted }
    expect_either(result, offset_ms * 1ms, stopped, announced)
  })
}

test "a signal as the deadline passes gives the round's own ending, or else the explanation" {
  set_time_limit(120s)

  // Without Ed, the first round agrees, has too few scores or brings a review.
  (first, exit_code): (Str, Int) = each(("7 7 7 8", 0), ("7 7", 1), ("1 3 7 9", 1))
  offset = each(-1..=3) * 1ms
  with_panel(() => {
    sim.set_max_delay(0ms)
    Peers.enter_scores("first", first)
    set_peer("ed", :stall)
    short_dive = "panel.json dive-7 --deadline 1s --max-spread 1.5"
    whole = run_command(short_dive)
    expect whole.exit_code == exit_code

    stopped = CommandResult { exit_code: 130, stderr: interrupted }
    late = match whole.stderr.cut_text("dive-7: no result") {
      (announcement, some(_)) if announcement != "" => CommandResult {
        ..stopped,
        stderr: announcement + interrupted,
      }
      else => whole
    }

    result = simulate(only: [], () => {
      process = start_command(short_dive)
      wait(1s + offset)
      process.signal(:int)
      ending_of(process)
    })

    expect_either(result, offset, stopped, late)
  })
}
