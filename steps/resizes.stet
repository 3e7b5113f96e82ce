// Reading the history, and what each of its entries has to say.

part of pool

// Returns the changes in the pool's size and ceiling, oldest first, from the entry whose number is
// `since`. Only the latest `history_limit` are kept.
pub fn Pool.history(self, since: Size) -> List<Resize> {
  claim result.size == max(min(@resizes.count - since, @settings.history_limit), 0)
  claim every at, entry in result { entry.number == @resizes.count - result.size + at }

  @resizes.since(since)
}

// Returns the history's next entry, for a change that has just been made.
fn Pool.entry_for(self, cause: Cause) -> Resize {
  Resize {
    number: @resizes.count,
    at: Clock.now(),
    cause,
    threads: @roster.size(),
    target: @controller.target,
    blocked: @roster.blocked,
    waiting: @backlog.size(),
  }
}

// Whether an entry has the numbers that a step left, and a cause that fits what the step did.
internal spec fn explains<Job: Owned>(entry: Resize, before: Pool<Job>, after: Pool<Job>) -> Bool {
  added = after.roster.size() - before.roster.size()
  is_cause_right = match entry.cause {
    :retargeted(change) => added == 0
      and change.from == before.controller.target
      and change.to == after.controller.target
    :started => added == 1 and entry.threads <= entry.target
    :stand_in => added == 1 and entry.target < entry.threads <= entry.target + entry.blocked
    :late_job(waited) => added == 1
      and before.roster.running >= entry.target
      and before.roster.size() == before.roster.running + before.roster.blocked
      and after.settings.late_after is some(limit)
      and waited >= limit
    :start_refused => added == -1 and after.roster.starting < before.roster.starting
    :retired => added == -1
      and after.roster.parked.size < before.roster.parked.size
      and entry.threads >= after.settings.min_threads
    :dismissed => added == -1
      and after.roster.ceiling == before.roster.ceiling - 1
      and entry.threads >= after.roster.wanted_ceiling
    :shut_down => added == -1 and not after.backlog.is_open
    :ceiling_set(from, to) => added == 0
      and from == before.roster.wanted_ceiling
      and to == after.roster.wanted_ceiling
      and entry.target == min(before.controller.target, to)
  }

  is_cause_right
    and (entry.cause is :retargeted(_) | :ceiling_set(_, _)
      or after.controller.target == before.controller.target)
    and (entry.cause is :ceiling_set(_, _)
      or after.roster.wanted_ceiling == before.roster.wanted_ceiling)
    and entry.threads == after.roster.size()
    and entry.target == after.controller.target
    and entry.blocked == after.roster.blocked
    and entry.waiting == after.backlog.size()
}
