// Setting the ceiling, and letting go of the workers that a lower one has no room for.

part of pool

// Sets the ceiling on workers, or fails if it isn't from `min_threads` to `max_threads`. It never
// waits. If there are more workers than that, the ceiling comes down as they leave.
pub fn Pool.set_ceiling(edit self, ceiling: Int) fails BadCeiling uses Clock, tasks {
  spec is_new = ceiling != old @roster.wanted_ceiling

  claim succeeds == (@settings.min_threads <= ceiling <= @settings.max_threads)
  claim if succeeds and is_new {
    @roster.wanted_ceiling == ceiling
      and @controller.target == min(old @controller.target, ceiling)
      and Controller.set_maximum called
  } else {
    identical(self, old self)
  }

  claim every id: ThreadId { @roster.is_undisturbed(old @roster, id) }
  claim every id: ThreadId {
    if (old self).is_parked(id) and not @is_parked(id) {
      wake((old self).worker_signals[id]) called
    }
  }

  Settings { min_threads, max_threads, .. } = @settings
  if ceiling < min_threads or ceiling > max_threads {
    fail BadCeiling { ceiling, min_threads, max_threads }
  }

  from = @roster.wanted_ceiling
  if ceiling == from { return }
  @roster.set_ceiling(ceiling)
  @controller.set_maximum(ceiling)
  if @roster.has_surplus() { @roster.unpark_all() }
  @resizes.add(@entry_for(:ceiling_set(from, ceiling)))
  if @roster.has_surplus() { @wake_called_workers() }
  @dispatch()
}

// Returns true if the worker is no longer in the pool, which had too many. It stays if others have
// left first, or the ceiling has been raised again.
internal fn Pool.dismiss(edit self, id: ThreadId) -> Bool uses Clock, tasks {
  spec is_free = old @roster.activities[id] is :looking | :parked

  claim result == (is_free and (old self).roster.size() > old @roster.wanted_ceiling)
  claim @roster.ceiling == old @roster.ceiling - Int(result)
  claim if result { @roster.activities[id] is :absent } else { identical(self, old self) }
  claim every other: ThreadId { other == id or @roster.is_undisturbed(old @roster, other) }

  if not @roster.has_surplus() or @roster.activities[id] is not :looking { return false }
  @roster.leave(id)
  @retired_threads[id] = true

  // Its last job says nothing about the target that the pool is coming down to.
  @controller.drop_measurement()
  @resizes.add(@entry_for(:dismissed))
  @dispatch()
  true
}
