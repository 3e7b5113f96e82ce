// Counts the jobs that have started, by how long they waited.

type Band = Int where 0 <= it < 6

pub fn band_of(wait: Duration) -> Band {
  if wait < 1ms { return 0 }
  if wait < 10ms { return 1 }
  if wait < 100ms { return 2 }
  if wait < 1s { return 3 }
  if wait < 10s { 4 } else { 5 }
}

// A count that each start changed would be a cache miss under the pool's lock, which costs about
// 0.15 µs a job. But most jobs wait about as long as the one before. So this changes only when a
// job falls in another band, and each method is told how many jobs have started.
pub type Waits {
  // These cover the first `counted` jobs, and all that have started since are in the band `latest`.
  bands: [Size; 6] = [0; 6],
  pub readonly counted: Size = 0,
  latest: Band = 0,
}
  claim @bands.sum() == @counted

pub fn Waits.new() -> Waits {
  claim result.counted == 0

  Waits {}
}

pub fn Waits.counts(self, started: Size) -> [Size; 6] {
  proved require started >= @counted
  claim result.sum() == started

  var counts = @bands
  counts[@latest] += started - @counted
  counts
}

// Counts the job that starts after `started` others.
pub fn Waits.add(edit self, wait: Duration, started: Size) {
  proved require started >= @counted
  claim @counted <= started

  if band_of(wait) == @latest { return }
  @catch_up(started)
  @latest = band_of(wait)
}

// Undoes `add` for one of the `started` jobs, which never reached its handler.
pub fn Waits.remove(edit self, wait: Duration, started: Size) {
  proved require started >= @counted
  claim @counted == started - 1

  @catch_up(started)
  if @bands[band_of(wait)] == 0 {
    panic("a job was put back with a wait that was never counted")
  }

  @bands[band_of(wait)] -= 1
  @counted -= 1
}

fn Waits.catch_up(edit self, started: Size) {
  proved require started >= @counted

  @bands = @counts(started)
  @counted = started
}
