// Counts the jobs that have started, by how long they waited and whether they were late.

type Band = Int where 0 <= it < 6

pub fn band_of(wait: Duration) -> Band {
  if wait < 1ms { return 0 }
  if wait < 10ms { return 1 }
  if wait < 100ms { return 2 }
  if wait < 1s { return 3 }
  if wait < 10s { 4 } else { 5 }
}

// The same rule, as README.md gives it.
spec fn is_in(band: Band, wait: Duration) -> Bool {
  limits = [1ms, 10ms, 100ms, 1s, 10s]
  (band == 0 or wait >= limits[band - 1]) and (band == 5 or wait < limits[band])
}

// A count that each start changed would be a cache miss under the pool's lock, which costs about
// 0.15 µs a job. But most jobs wait about as long as the one before. So this changes only when a
// job is counted differently, and each method is told how many jobs have started.
pub type Waits {
  pub readonly late_after: Duration?,
  // These cover the first `counted` jobs.
  bands: [Size; 6] = [0; 6],
  late: Size = 0,
  pub readonly counted: Size = 0,
  // The rest are all counted like one that waited this long.
  latest: Duration = 0s,
}
  claim @bands.sum() == @counted and @late <= @counted
  claim @late_after is not none or @late == 0

pub fn Waits.new(late_after: Duration?) -> Waits {
  claim result.counted == 0 and result.late_after == late_after

  Waits { late_after }
}

pub fn Waits.is_late(self, wait: Duration) -> Bool { @late_after is some(limit) and wait >= limit }

pub fn Waits.counts(self, started: Size) -> [Size; 6] {
  proved require started >= @counted
  claim result.sum() == started

  var counts = @bands
  counts[band_of(@latest)] += started - @counted
  counts
}

pub fn Waits.late_count(self, started: Size) -> Size {
  proved require started >= @counted
  claim result <= started

  if @is_late(@latest) { @late + started - @counted } else { @late }
}

// Counts the job that starts after `started` others.
pub fn Waits.add(edit self, wait: Duration, started: Size) {
  proved require @counted <= started < Size.largest()
  claim @counted <= started
  claim every band: Band {
    @counts(started + 1)[band] == (old self).counts(started)[band] + Int(is_in(band, wait))
  }

  claim @late_count(started + 1) == (old self).late_count(started) + Int(@is_late(wait))

  if band_of(wait) == band_of(@latest) and @is_late(wait) == @is_late(@latest) { return }
  @catch_up(started)
  @latest = wait
}

// Undoes `add` for one of the `started` jobs, which never reached its handler.
pub fn Waits.remove(edit self, wait: Duration, started: Size) {
  proved require started >= @counted
  claim @counted == started - 1
  claim every band: Band {
    @counts(started - 1)[band] == (old self).counts(started)[band] - Int(is_in(band, wait))
  }

  claim @late_count(started - 1) == (old self).late_count(started) - Int(@is_late(wait))

  @catch_up(started)
  is_late = @is_late(wait)
  alike = if is_late { @late } else { @counted - @late }
  if @bands[band_of(wait)] == 0 or alike == 0 {
    panic("a job was put back with a wait that was never counted")
  }

  @bands[band_of(wait)] -= 1
  @late -= Int(is_late)
  @counted -= 1
}

fn Waits.catch_up(edit self, started: Size) {
  proved require started >= @counted

  (@bands, @late, @counted) = (@counts(started), @late_count(started), started)
}
