// The record of every change in a pool's thread count, target or ceiling, with its cause.
import ./controller { Change, Measurement, rate_needed }

pub type Cause =
  | retargeted(Change)  // The controller moved the target. Threads then start or retire to suit it.
  | started             // A worker was started for a waiting job.
  | stand_in            // The same, but it's beyond the target, since others are blocked.
  | late_job(Duration)  // Only lateness allowed this worker. The oldest job had waited this long.
  | start_refused       // The system had no thread for the worker that was just counted.
  | retired             // A worker had no job for `idle_timeout`.
  | dismissed           // A worker left because a lower ceiling had been set, which let it fall.
  | shut_down           // A worker left because the pool closed.
  // The program set the ceiling, which it had last set to `from`. A target above `to` fell to it.
  | ceiling_set(from: Int, to: Int)

// The counts are as they stood just after the change.
pub data Resize {
  // Entries are numbered from 0, so a reader can tell if it has missed some.
  number: Size,
  at: Moment,
  cause: Cause,
  threads: Int,
  target: Int,
  blocked: Int,
  waiting: Int,
}

Resize is Shown {
  fn text(self) -> Text {
    counts = "threads {@threads}, target {@target}, blocked {@blocked}, waiting {@waiting}"
    "{explain(@cause)}{explain_hold(self)} ({counts})"
  }
}

// The ceiling is never below the number of workers, so it may not have got to where it was set.
fn explain_hold(entry: Resize) -> Text {
  is_held = entry.cause is :ceiling_set(_, to) and entry.threads > to
  if is_held { ", but held at {entry.threads} until workers leave" } else { "" }
}

fn explain(cause: Cause) -> Text {
  match cause {
    :retargeted(change) => "target {change.from} -> {change.to}: {explain_change(change)}"
    :started => "started a worker for a waiting job"
    :stand_in => "started a stand-in for a blocked worker"
    :late_job(waited) => "started a worker for a late job, which had waited {waited}"
    :start_refused => "the system refused a thread"
    :retired => "an idle worker retired"
    :dismissed => "a worker left to lower the ceiling"
    :shut_down => "a worker left at shutdown"
    :ceiling_set(from, to) => "ceiling {from} -> {to}: set by the program"
  }
}

fn explain_change(change: Change) -> Text {
  match change.reason {
    :probing(latest) => "trying to beat {describe(latest)}"
    :helped(before, after) => "going further, as {describe(after)} won over {describe(before)}"
      + explain_win(winner: after, loser: before)
    :reverted(before, after) => "going back, as {describe(after)} lost to {describe(before)}"
      + explain_win(winner: before, loser: after)
    :stalled => "jobs are waiting and none is finishing"
    :overrun(running) => "late jobs started beyond it, and {running} are running"
  }
}

// More threads have to earn their place, so fewer can win without being faster. Otherwise the two
// rates speak for themselves.
fn explain_win(winner: Measurement, loser: Measurement) -> Text {
  if winner.target >= loser.target or winner.jobs_per_second > loser.jobs_per_second { return "" }
  needed = rate_needed(loser.target, to_beat: winner)
  ", since {loser.target} threads needed {needed.to_fixed(1)}"
}

fn describe(measurement: Measurement) -> Text {
  "{measurement.jobs_per_second.to_fixed(1)} jobs/s at {measurement.target}"
}

// Keeps the latest `limit` entries.
pub type History {
  pub readonly limit: Size,
  entries: Deque<Resize> = Deque(),
  pub readonly count: Size = 0,
} where limit > 0
  claim @entries.size == min(@count, @limit)
  claim every at, entry in @entries.items() { entry.number == @count - @entries.size + at }

pub fn History.new(limit: Size) -> History {
  require limit > 0
  claim result.limit == limit and result.count == 0

  History { limit }
}

pub spec fn History.latest(self) -> Resize? { @entries.items().last() }

pub fn History.add(edit self, entry: Resize) {
  require entry.number == @count
  claim @count == old @count + 1 and identical(@latest(), some(entry))

  // No entry is changed, and only the oldest is dropped.
  claim identical(@entries.items(), (old @entries.items() + [entry])[Int(old @count >= @limit)..])

  @entries.push_back(entry)
  @count += 1
  if @entries.size > @limit { @entries.pop_front() }
}

// Returns the entries that it still has, from number `first` on.
pub fn History.since(self, first: Size) -> List<Resize> {
  claim result.size == max(min(@count - first, @entries.size), 0)
  claim every at, entry in result { identical(entry, @entries[@entries.size - result.size + at]) }

  wanted = (@count - first).clamp(0, @entries.size)
  List.filled_by(wanted, offset => @entries[@entries.size - wanted + offset])
}
