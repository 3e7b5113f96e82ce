// Telling the controller what happened in each interval.

part of pool

// What the next sample needs to know of the time since the last one.
data Interval {
  // How many jobs had ended when it began.
  ended_before: Size = 0,
  // Whether the backlog has been empty in it, or too full for a job.
  ran_dry: Bool = true,
  overflowed: Bool = false,
  // Whether a late job has started beyond the target in it.
  overran: Bool = false,
}

// Tells the controller what has happened since the last sample, which was `elapsed` ago.
internal fn Pool.take_sample(edit self, elapsed: Period, has_memory: Bool) uses Clock, tasks {
  claim has_memory or @controller.target == old @controller.target
  claim before Controller.observe(_, sample) {
    sample.elapsed == elapsed
      and sample.completed == (old self).completed() + old @panicked - old @interval.ended_before
      and sample.waiting == (old self).backlog.size()
      and sample.blocked == old @roster.blocked
      and sample.running == old @roster.running
      and sample.overran == old @interval.overran
      and sample.ran_dry == old @interval.ran_dry
      and sample.overflowed == old @interval.overflowed
  }

  // The next sample starts from here.
  claim if @backlog.is_open {
    @interval.ended_before == @completed() + @panicked
      and @interval.ran_dry == (@backlog.size() == 0)
      and not @interval.overflowed
      and not @interval.overran
  }

  claim if @backlog.is_open { Pool.wake_called_workers called }

  // However busy the pool is, it frees the room that a past burst took.
  claim if @backlog.is_open { Backlog.trim_to_recent_use called }

  if not @backlog.is_open { return }
  @wake_called_workers()
  sample = Sample {
    elapsed,
    completed: @completed() + @panicked - @interval.ended_before,
    waiting: @backlog.size(),
    blocked: @roster.blocked,
    running: @roster.running,
    ran_dry: @interval.ran_dry,
    overflowed: @interval.overflowed,
    overran: @interval.overran,
  }

  @begin_interval()
  @backlog.trim_to_recent_use()

  // Jobs that are waiting for memory would look like a stall, and no thread would help them.
  if not has_memory { return }
  change = @controller.observe(sample) else return
  @resizes.add(@entry_for(:retargeted(change)))
  @dispatch()
}

fn Pool.begin_interval(edit self) {
  @interval = Interval { ended_before: @completed() + @panicked, ran_dry: @backlog.size() == 0 }
}
