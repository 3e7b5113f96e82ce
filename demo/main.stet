// A pretend photo service, whose work changes as it runs. It prints each resizing of its pool.
import pool
import tasks

type Job =
  | resize(pixels: Int)  // This computes.
  | upload               // This waits, and the pool has to find that out for itself.
  | query                // This waits, and says so.

locked port Jobs = pool.Pool<Job>

fn handle(job: Job) {
  match job {
    :resize(pixels) => resize(pixels)
    :upload => _ = tasks.sleep(5ms)
    :query => _ = pool.blocking(Jobs, () => tasks.sleep(5ms))
  }
}

fn resize(pixels: Int) {
  var checksum: u64 = 1
  for _ in 0..pixels {
    checksum = (checksum *% 6364136223846793005) ^ (checksum >> 7)
  }

  if checksum == 0 { Log.line("that photo was blank") }
}

// Prints the history from entry number `first` on, and returns the number of the next.
fn print_history(first: Size) -> Size {
  entries = Jobs.history(first)
  for entry in entries { Console.print("  {entry}") }
  if entries.last() is some(last) { last.number + 1 } else { first }
}

// Keeps the pool supplied with one kind of job for a while, and then lets it finish them.
fn supply(job: Job, time: Duration) {
  end = Clock.monotonic() + time
  while Clock.monotonic() < end and tasks.sleep(5ms) is :woke {
    for _ in Jobs.stats().waiting..200 { Jobs.submit(job) }
  }

  _ = pool.wait_until_idle(Jobs)
}

fn serve() {
  Console.print("Queries that say they're blocked get stand-ins at once:")
  supply(:query, 500ms)
  var printed = print_history(0)

  Console.print("With nothing to do, workers retire:")
  _ = tasks.sleep(1.5s)
  printed = print_history(printed)

  Console.print("Uploads wait without saying so, and the pool climbs:")
  supply(:upload, 2s)
  printed = print_history(printed)

  Console.print("Resizing only computes, so it comes back down to the number of cores:")
  supply(:resize(pixels: 500_000), 4s)
  _ = print_history(printed)

  // These are still waiting when this function returns, so most of them are handed back.
  for _ in 0..100 { Jobs.submit(:upload) }
}

fn main() {
  with Jobs = pool.Pool<Job>.new(pool.Settings { max_threads: 16, idle_timeout: 1s }) {
    pool.run(
      Jobs,
      handle: handle,
      hand_back: jobs => Console.print("{jobs.size} jobs were handed back at shutdown."),
      body: serve,
    )

    stats = Jobs.stats()
    Console.print("Of {stats.accepted} jobs, {stats.completed} were completed.")
  }
}
