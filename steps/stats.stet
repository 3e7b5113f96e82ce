// The pool's statistics, and how they're printed.

part of pool

// A view of the pool at one moment.
pub data Stats {
  // How many jobs the pool lets run at once, not counting blocked ones. Late jobs may exceed it.
  target: Int,
  // All the workers, whatever they're doing, stand-ins included.
  threads: Int,
  // Each accepted job is counted in exactly one of the six fields that follow this one.
  accepted: Int,
  waiting: Int,
  running: Int,
  blocked: Int,
  completed: Int,
  // Their handler was called, and was stopped by a panic or for lack of memory.
  panicked: Int,
  handed_back: Int,
  // How long the oldest waiting job has waited, or zero if there's none.
  oldest_wait: Duration,
  // The jobs that have started, by their wait: under 1 ms, 10 ms, 100 ms, 1 s, 10 s, and the rest.
  waits: [Size; 6],
  // How many of those were late.
  started_late: Int,
  // The most workers that there may be. It's what was last set, or `threads` while that's more.
  ceiling: Int,
}

// Another package can't print a record by its parts if one is an array, so this spells them out.
// It's a LogLine, since a log would put a Text in quotes.
Stats is Shown {
  fn text(self) -> LogLine {
    // With no `..`, this won't compile if a field is left out.
    Stats {
      target,
      threads,
      accepted,
      waiting,
      running,
      blocked,
      completed,
      panicked,
      handed_back,
      oldest_wait,
      waits,
      started_late,
      ceiling,
    } = self

    size: LogLine = "target: {target}, threads: {threads}"
    live: LogLine = "waiting: {waiting}, running: {running}, blocked: {blocked}"
    ended: LogLine = "completed: {completed}, panicked: {panicked}, handed_back: {handed_back}"
    timing: LogLine = "oldest_wait: {oldest_wait}, waits: {waits}, started_late: {started_late}"
    "Stats \{ {size}, accepted: {accepted}, {live}, {ended}, {timing}, ceiling: {ceiling} }"
  }
}

pub fn Pool.stats(self) -> Stats uses Clock {
  claim result.threads <= result.ceiling <= @settings.max_threads
  claim @settings.min_threads <= result.target <= result.ceiling
  claim result.ceiling == max(@roster.wanted_ceiling, result.threads)
  claim result.accepted
    == result.waiting
      + result.running
      + result.blocked
      + result.completed
      + result.panicked
      + result.handed_back

  claim result.accepted == @backlog.accepted() and result.handed_back == @backlog.handed_back
  claim result.completed == @completed() and result.panicked == @panicked
  claim result.waiting == @backlog.waiting().size
  claim result.running == @roster.running and result.blocked == @roster.blocked
  claim result.threads == @roster.size() and result.target == @controller.target
  claim result.waits.sum() == result.running + result.blocked + result.completed + result.panicked
  claim result.started_late <= result.waits.sum()
  claim @settings.late_after is not none or result.started_late == 0
  claim if result.waiting == 0 {
    result.oldest_wait == 0s
  } else {
    last Clock.monotonic returned now
      and result.oldest_wait == now - @backlog.waiting()[0].accepted_at
  }

  Stats {
    target: @controller.target,
    threads: @roster.size(),
    accepted: @backlog.accepted(),
    waiting: @backlog.size(),
    running: @roster.running,
    blocked: @roster.blocked,
    completed: @completed(),
    panicked: @panicked,
    handed_back: @backlog.handed_back,
    oldest_wait: if @backlog.waiting_since() is some(since) {
      Clock.monotonic() - since
    } else {
      0s
    },
    waits: @backlog.waits.counts(@backlog.started()),
    started_late: @backlog.waits.late_count(@backlog.started()),
    ceiling: @roster.ceiling,
  }
}
