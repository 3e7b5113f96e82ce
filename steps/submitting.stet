// How a job gets into the pool.

part of pool

// Accepts a job, or fails and gives it back if the pool isn't running, memory is short or the queue
// is full. It never waits.
pub fn Pool.submit(edit self, take job: Job) fails Refused<Job> uses Clock, tasks {
  spec has_room = (old @settings).max_waiting is not some(most) or (old self).backlog.size() < most

  claim succeeds == (old @backlog.is_open and last memory.is_short returned false and has_room)
  claim if succeeds {
    last Clock.monotonic returned accepted_at
      and identical(
        @backlog.waiting(),
        (old self).backlog.waiting() + [Queued { job: old job, accepted_at }],
      )
      and @backlog.accepted() == (old self).backlog.accepted() + 1
  } else {
    identical(self, Pool { ..old self, interval: @interval, backlog: @backlog })
      and @interval == Interval { ..old @interval, overflowed: @interval.overflowed }
      and identical(@backlog.waiting(), (old self).backlog.waiting())
      and @backlog.accepted() == (old self).backlog.accepted()
  }

  claim if fails backlog.Refused { job: returned, .. } { identical(returned, old job) }
  claim if fails backlog.Refused { reason, .. } {
    (reason is :closed) == not @backlog.is_open
      and (reason is :low_memory) == (@backlog.is_open and last memory.is_short returned true)
  }

  // Only a full queue is a reason to add threads.
  claim @interval.overflowed
    == (old @interval.overflowed or fails backlog.Refused { reason: :full, .. })

  is_short = is_memory_short(edit @backlog)
  @backlog.add(job, is_short) catch refused {
    if refused.reason is :full { @interval.overflowed = true }
    fail refused
  }

  @dispatch()
}
