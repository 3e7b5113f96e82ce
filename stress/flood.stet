// Offers a busy pool more jobs than fit in the process's memory limit, in several shapes. It exits
// with a failure unless each accepted job is then run or handed back, and the pool accepts again.
// It's meant to run with STET_MEMORY=100M.
import pool { Pool, Settings }
import tasks
import ./rules { check }

const flood_size = 150 << 20

// A job's data is either in the queue's own room, or in memory that the job owns.
locked port Small = Pool<[u8; 64]>
locked port Large = Pool<[u8; 10_000]>
locked port Huge = Pool<[u8; 185_000]>
locked port Owners = Pool<List<u8>>

type Source = body | job
type Ending = drain | shut_down

data Tally { is_flooding: Bool = true, started: Int = 0, settled: Int = 0, refused: Int = 0 }

// Returns true for the first job.
fn Tally.start(edit self) -> Bool {
  @started += 1
  @started == 1
}

fn Tally.end_flood(edit self, refused: Int) { (@is_flooding, @refused) = (false, refused) }

fn Tally.settle(edit self, count: Int) { @settled += count }

fn Tally.all(self) -> Tally { self }

locked port Count = Tally { start, end_flood, settle, all }

fn offer<Job: Owned + Copy>(jobs: port Pool<Job>, job: Job) -> Bool {
  jobs.submit(job) catch _ { return false }
  true
}

fn pour<Job: Owned + Copy>(jobs: port Pool<Job>, job: Job, count: Int) {
  var refused = 0
  for _ in 0..count { refused += Int(not offer(jobs, job)) }
  Count.end_flood(refused)
}

fn wait_out_flood() {
  while Count.all().is_flooding and tasks.sleep(10ms) is :woke {}
}

fn flood<Job: Owned + Copy>(
  jobs: port Pool<Job>,
  job: Job,
  size: Int,
  source: Source,
  ending: Ending,
) {
  with Count = Tally {} {
    pool.run(
      jobs,
      handle: _ => {
        if Count.start() and source is :job { pour(jobs, job, flood_size / size) }
        wait_out_flood()
        Count.settle(1)
      },
      hand_back: left => Count.settle(left.size),
      body: () => {
        check("the first job is accepted", offer(jobs, job))
        if source is :body { pour(jobs, job, flood_size / size) } else { wait_out_flood() }
        if ending is :shut_down { return }
        check("the pool gets through its jobs", pool.wait_until_idle(jobs, 30s))
        check("one more job is accepted", offer(jobs, job))
      },
    )

    check("some jobs are refused", Count.all().refused > 0)
    check("each accepted job runs or is handed back", Count.all().settled == jobs.stats().accepted)
    check("the pool takes a good part of the flood", jobs.stats().accepted * size > flood_size / 5)
  }
}

fn main() {
  [shape, source_name, ending_name] =
    Env.args().map(arg => arg.text()) else panic("wrong arguments")
  source = Source.from_name(source_name) else panic("there's no such source")
  ending = Ending.from_name(ending_name) else panic("there's no such ending")

  // No sample comes to tidy up after the flood.
  settings = Settings { max_threads: 4, initial_threads: 4, sample_interval: 1h }
  with Small = Pool<[u8; 64]>.new(settings),
      Large = Pool<[u8; 10_000]>.new(settings),
      Huge = Pool<[u8; 185_000]>.new(settings),
      Owners = Pool<List<u8>>.new(settings) {
    match shape {
      "small" => flood(Small, [1; 64], 64, source, ending)
      "large" => flood(Large, [1; 10_000], 10_000, source, ending)
      "huge" => flood(Huge, [1; 185_000], 185_000, source, ending)
      else => {
        size = shape.to_int() else panic("there's no such shape")
        flood(Owners, List.filled(size, u8(1)), size, source, ending)
      }
    }
  }
}
