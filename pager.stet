// Keeps track of what will make the supervisor look at the pool, apart from its next sample. Like
// the roster, it touches no thread itself, so whoever calls the supervisor also has to wake it.

pub type Pager {
  // While this is true the supervisor is going to look, so it needs no second wake.
  pub readonly is_called: Bool = false,
  // When it's to look for a late job. This stays set after the job that it was for has started,
  // since it's early enough for the younger ones, whose submitters then wake nobody.
  pub readonly alarm: MonotonicTime? = none,
}

pub fn Pager.new() -> Pager { Pager {} }

pub fn Pager.call(edit self) { @is_called = true }

// The supervisor may be asleep, so it has to be called to see an alarm.
pub fn Pager.call_with_alarm(edit self, due: MonotonicTime) { (@is_called, @alarm) = (true, due) }

// A job that has come back to the queue may be older than the one that the alarm is for.
pub fn Pager.cancel_alarm(edit self) { @alarm = none }

// Notes that the supervisor will look again by itself, at once or after a pause. So nobody has to
// call it, and an alarm would only cut that pause short.
pub fn Pager.expect_return(edit self) { (@is_called, @alarm) = (true, none) }

// Notes that the supervisor has nothing more to do until it's called, or `alarm` goes off.
pub fn Pager.rest(edit self, alarm: MonotonicTime?) { (@is_called, @alarm) = (false, alarm) }

// Returns the alarm, unless it has gone off.
pub fn Pager.pending_alarm(self, now: MonotonicTime) -> MonotonicTime? {
  due = try @alarm
  if due > now { due } else { none }
}
