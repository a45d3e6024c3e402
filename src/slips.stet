// A slip is a score that's off the scale. It never counts, and the judge's later requests carry it
// back, so that it can be corrected.
import tasks
import ./scoring { Score }

// One judge's slips in one round. That judge's requests share this, since an overdue one may bring
// a slip while another task is doing the asking.
pub shared port Slips = SlipLog { note, latest, count, changed }

pub type SlipLog { latest_slip: Score? = none, changes: Int = 0, on_change: tasks.Notify }

pub fn SlipLog.new() -> SlipLog { SlipLog { on_change: tasks.Notify.new() } }

// A repeat of the latest slip isn't a new one.
pub fn SlipLog.note(edit self, slip: Score) {
  if @latest_slip == slip { return }

  @latest_slip = slip
  @changes += 1
  @on_change.wake_all()
}

pub fn SlipLog.latest(self) -> Score? { @latest_slip }

pub fn SlipLog.count(self) -> Int { @changes }

pub fn SlipLog.changed(self) -> tasks.Notify { @on_change }
