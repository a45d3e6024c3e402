// Reading the clock and pausing, in a run that may be interrupted.
import tasks

pub data Interrupted {}

pub fn deadline_after(time: Duration) -> MonotonicTime {
  claim last read_clock returned now and result == now + time

  read_clock() + time
}

pub fn pause_until(end: MonotonicTime) {
  claim last tasks.Tasks.canceled returned canceled and fails == canceled

  // It sleeps once, for no longer than the time that's left by a fresh reading of the clock.
  claim tasks.Tasks.sleep.calls.size == 1
  claim before tasks.Tasks.sleep(_, micros) {
    last read_clock returned now and micros <= max((end - now).micros(), 0)
  }

  _ = tasks.sleep(end - read_clock())  // Only a cancel ends it early.
  stop_if_interrupted()
}

pub fn stop_if_interrupted() {
  claim last tasks.Tasks.canceled returned canceled and fails == canceled

  if tasks.is_canceled() { fail Interrupted {} }
}

// The HTTP client reads the clock too, so claims name this function to mean the round's readings.
pub fn read_clock() -> MonotonicTime {
  claim last Clock.monotonic returned now and result == now

  Clock.monotonic()
}
