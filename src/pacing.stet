// When a judge who has no score yet is asked next. A request is followed by another:
// - after a pause, once it has been answered
// - after a pause, once it's overdue or an earlier request has brought a new slip
// - half a second before the deadline, if it's from before the last second and is still unanswered
//
// In the last two cases the request stays open, and the next one is its follow-up.
import backoff
import tasks
import ./slips { Slips }
import ./waits { Interrupted, pause_until, read_clock, stop_if_interrupted }

// ## Waiting for an answer

// How long a request goes unanswered before it's overdue, in case its connection has silently died.
// This doubles each time, so that few requests are ever open at once.
const first_patience = 3s

// A device that's back this long before the deadline has to be asked, however great the patience.
const comeback_margin = 1s

// How one judge's waits have grown so far in one round.
pub type Pace { patience: Duration, pauses: backoff.Backoff }

pub fn Pace.new() -> Pace {
  pauses = backoff.Backoff.new(first_delay: first_pause, max_delay: longest_pause)
  Pace { patience: first_patience, pauses }
}

// One request, and what decides when it's followed up.
pub type Attempt {
  pub readonly overdue_at: MonotonicTime,
  pub readonly resend_by: MonotonicTime,  // a follow-up goes by then, even if that cuts its pause
  slips_told: Int,                        // how many slips there had been when it was sent
}

// Claims count the requests by the calls of this.
pub fn Pace.start_attempt(self, now: MonotonicTime, deadline: MonotonicTime) -> Attempt {
  // A request from before the margin may have been lost, so another goes halfway through that.
  resend_by = if now < deadline - comeback_margin {
    deadline - comeback_margin / 2
  } else {
    deadline
  }

  Attempt { overdue_at: now + @patience, resend_by, slips_told: Slips.count() }
}

// Whether a request that was unanswered until `now` needs a follow-up. Once true, it stays true.
pub fn Attempt.needs_follow_up(self, now: MonotonicTime) -> Bool {
  now >= @waits_until() or @has_new_slip()
}

// Returns as soon as `needs_follow_up` is true, by waiting for each of its two conditions.
fn Attempt.wait_until_follow_up_needed(self) {
  tasks.cancel_when(
    () => pause_until(@waits_until()),
    () => {
      while not @has_new_slip() and Slips.changed().wait() is :woke {}
    },
  ) catch Interrupted(_) {
    stop_if_interrupted()  // A new slip cancels just the pause, and not the caller.
  }
}

fn Attempt.waits_until(self) -> MonotonicTime { min(@overdue_at, @resend_by) }

fn Attempt.has_new_slip(self) -> Bool { Slips.count() > @slips_told }

// ## Pausing before the next request

const first_pause = 100ms
const longest_pause = 500ms

// A device has to hear of a slip within half a second, and the request takes some of that.
const longest_pause_after_slip = 400ms

// A score that's entered this long before the deadline has to count, so from then on pauses are
// brief. That leaves time for a request that just misses it, a pause and one more, at 20 ms each.
const late_score_margin = 100ms
const brief_pause = 20ms

// Returns when it's time for the next request, after one that was answered with no score.
pub fn Pace.wait_to_retry(edit self, attempt: Attempt, deadline: MonotonicTime) {
  pause_until(@next_pause_end(read_clock(), deadline, attempt.has_new_slip()))
}

// Returns when it's time for the next request, after one that's still unanswered.
pub fn Pace.wait_to_follow_up(edit self, attempt: Attempt, deadline: MonotonicTime) {
  attempt.wait_until_follow_up_needed()
  now = read_clock()
  if now >= attempt.overdue_at { @patience = @patience * 2 }
  pause_until(min(@next_pause_end(now, deadline, attempt.has_new_slip()), attempt.resend_by))
}

// When a pause that starts now should end. Each call lengthens the pauses that follow.
fn Pace.next_pause_end(
  edit self,
  now: MonotonicTime,
  deadline: MonotonicTime,
  has_new_slip: Bool,
) -> MonotonicTime {
  latest = min(max(deadline - late_score_margin, now + brief_pause), deadline)
  longest = if has_new_slip { longest_pause_after_slip } else { longest_pause }
  min(now + min(@pauses.next_delay(), longest), latest)
}
