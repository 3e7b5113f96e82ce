# pool
A thread pool that finds its own size. You give it job records and one handler. It measures how many jobs finish, tries other thread counts, and keeps the changes that help. A worker that says it's blocked gets a stand-in, idle workers retire, and a history explains every resizing.

## Using it
Add the package with `stet add PATH_TO_THIS_FOLDER acme/pool`. Then write `trusted` at the end of its line in your package.stet, since only a trusted package may start threads.

```stet
import acme/pool
import tasks

data Email { to: Text }

locked port Jobs = pool.Pool<Email>

fn send(email: Email) {
  // Say when a job is only waiting, and another thread runs jobs meanwhile.
  _ = pool.blocking(Jobs, () => tasks.sleep(20ms))
  Console.print("sent to {email.to}")
}

fn main() {
  with Jobs = pool.Pool<Email>.new(pool.Settings { max_threads: 16 }) {
    pool.run(
      Jobs,
      handle: send,
      hand_back: unsent => for email in unsent { Console.print("not sent to {email.to}") },
      body: () => {
        for n in 0..100 { Jobs.submit(Email { to: "user{n}@example.com" }) }
        _ = pool.wait_until_idle(Jobs, 10s)
      },
    )

    for entry in Jobs.history(0) { Console.print("{entry}") }
  }
}
```

| Call | What it does |
|-|-|
| `pool.run(Jobs, handle, hand_back, body)` | Runs the pool while `body` lasts. When `body` returns, fails or is canceled, running jobs finish, and waiting ones go to `hand_back`. A panic in `handle` ends only that job. |
| `Jobs.submit(job)` | Queues a job, from `body` or from another job, and never waits for a worker. If the pool is full or isn't running, it fails with `pool.Refused`, which holds the job. |
| `pool.blocking(Jobs, wait)` | Calls `wait`, and meanwhile counts the current job as blocked. |
| `pool.wait_until_idle(Jobs, timeout)` | Waits until every job has ended, and returns false if it gave up. |
| `Jobs.stats()` | Returns the counts of threads and jobs. |
| `Jobs.history(since)` | Returns the resizings from entry number `since` on, each with its time and cause. |

| Setting | Default | Meaning |
|-|-|-|
| `min_threads` | 1 | The lowest target. Idle workers don't retire below it. |
| `max_threads` | 64 | The ceiling on workers, stand-ins included. It can be up to 254. |
| `initial_threads` | the number of cores | The first target. |
| `sample_interval` | 100 ms | How often throughput is sampled. |
| `idle_timeout` | 10 s | How long a worker goes without a job before it retires. |
| `max_waiting` | no limit | While this many jobs are waiting, more are refused. |
| `history_limit` | 10,000 | How many of the latest entries the history keeps. |

Stet's rules for threads apply:
- Only main's own task can call `run`. So a program runs one pool at a time, and can't call `cores.each` inside it.
- A panic in `body` ends the program, as one in `main` does, and the waiting jobs are lost. To get them back even then, put `body`'s work inside `tasks.isolated`.
- If a job has a `tasks.isolated` of its own, put it inside `blocking`. If it's outside, and stops the wait, the job counts as blocked until it ends.
- A job's type can't have a `cleanup`.
- State that `handle` or `body` changes has to be behind a `locked port`.
- A retired worker's thread goes back to the runtime, which keeps it asleep for the next one.

Set `max_waiting` so that the queue fits well within the process's memory limit. Near that limit, the runtime can stop a worker as it takes a job, which then counts as `panicked` and never runs. Over it, no job that owns memory can start until some is freed, and the one that a worker had just finished may count as `panicked`.

## How it sizes itself
The *target* is how many jobs may run at once, not counting blocked ones. A worker starts only when a job is waiting and there's room for it under the target and the ceiling. One more thread, the supervisor, takes the samples and starts the workers.

While jobs are backed up, or some are waiting and others are being refused, the controller measures throughput, moves the target by an eighth, and measures again. More threads are kept only if throughput rises by a third as much as they did, so of two counts that do as well, the smaller wins. A move that helps is followed by one twice as large. One that doesn't is taken back, and after a rest it tries the other way.

If jobs are waiting and none finishes for five samples, it raises the target by one, and then waits twice as long before the next. That wait starts again from five once the pool has caught up, unless the jobs have shown themselves to be long. Don't count on this to free jobs that wait for each other, since it starts no job while resumed ones keep the pool over its target. Put such waits inside `blocking`.

To watch it, run the demo, which takes about 8 seconds:

    stet build demo/main.stet -o tmp/demo && tmp/demo

```text
target 4 -> 5: trying to beat 778.3 jobs/s at 4 (threads 4, target 5, blocked 0, waiting 197)
started a worker for a waiting job (threads 5, target 5, blocked 0, waiting 197)
target 5 -> 7: going further, as 967.6 jobs/s at 5 won over 778.3 jobs/s at 4 (threads 5, target 7, blocked 0, waiting 197)
```

## Speed
These are from bench/main.stet, on four cores. Each self-sizing run lasts two or three seconds, which includes its climb from 4.

| Jobs a second | Self-sizing | 4 threads | 64 threads |
|-|-:|-:|-:|
| Computing for 90 µs | 42,000 | 44,000 | 43,000 |
| The same, and waiting 1 ms | 29,000 | 3,400 | 38,000 |
| The same, inside `blocking` | 37,000 | 3,300 | 38,000 |

bench/server.stet is a busy server's work: 12.5 million jobs of 0.2 to 2 µs, some of which submit more or block. It takes 7.7 s, and the process peaks at 5 MB, about half of which is its 15 or so threads.

| A submit, when the workers are | Costs |
|-|-:|
| Busy | 60 to 180 ns |
| Idle for under about 250 µs | 350 ns |
| Asleep | 3 to 5 µs |

To spare submitters that wake, the last worker spins for up to 250 µs, by the clock, before it sleeps. So a steady trickle of jobs keeps one core busy, and at one empty job a millisecond the process uses about 300 µs of processor time for each.

All threads share one lock, so the pool tops out near 5 million jobs a second. If yours take only a microsecond or two, put several in one record.

## What's proved
Everything that the threads share is one locked value. These hold for each step on it, and so for any order of threads:
- A job is accepted exactly when the pool is running and has room, and otherwise comes back unchanged. An accepted job stays in the queue until it's given to one worker, oldest first, or handed back.
- In `stats`, `accepted` counts the submits that succeeded, and `handed_back` the jobs that were returned. `completed` or `panicked` rises by one when a worker reports that its job has ended, and at no other time. The pool is idle exactly when those three add up to `accepted`.
- A worker that's awake and asks for a job gets one exactly when the pool is running, a job is waiting, and fewer others are running than the target. So none starts over the target, or after the pool has closed. A blocked job doesn't count toward the target until its last `blocking` call ends.
- The pool never counts more workers than `max_threads`, including stand-ins and those that are still starting. The target stays between `min_threads` and `max_threads`, and no sample more than doubles or halves it.
- Neither the workers nor the target grow while nothing is waiting.
- Each change in either adds one entry to the history, and nothing else does. The entry has the new numbers, and a cause that fits the change: a stand-in, for one, is beyond the target by no more than the blocked jobs. The controller's reason fits the move that it made. Only the oldest entries are ever dropped, and only beyond `history_limit`.
- While the pool is running, a job that could run always has a worker marked as on its way, or the supervisor marked to start one, unless the pool is at its ceiling. The step that marks a sleeping thread signals it, except that `blocking` signals a stand-in just afterward, before its job starts to wait.

These hold for the code that the threads run (proved.stet):
- Whether `body` returns or fails, `run` closes the pool, waits for its threads, and then calls `hand_back` once, with the jobs that it took from the queue. The exception is `NoThreads`, when `body` never ran.
- A worker calls the handler once with each job that it's given, before it asks for another.
- The supervisor starts at most one thread for each worker that the pool has counted, and takes back the count if it gets none.

The pool's own code has no index, sum or `require` that can fail, apart from counts that would have to pass 2^56. It still checks two things at run time, and a failure would end the program:
- That no thread takes a step out of turn. turns.stet proves that none does, in any order of threads, if each keeps its own steps in order, and proved.stet has claims on that order. The two are matched by reading. They take it that the runtime gives each thread its own number, and it's only tested that a worker reports a job that panicked.
- That the runtime's thread numbers are below 256.

That doesn't cover Stet's own library and runtime, or running out of memory.

The proofs are checked for the job types in this folder's programs, and those in proved.stet and turns.stet for `Int`. The compiler checks that the controller uses no clock, random numbers or other outside state, so the same samples give the same choices. It also checks that `submit` can't wait for a worker or start a thread.

## What's only tested
- That a thread that's signaled wakes up and carries on, and what happens when a job panics or `run` is canceled. Simulations try this with races, cancels and panics, and test/stress.sh does with over a million jobs on real threads. It also checks the ceiling against the system's own count.
- That `run` gives the workers your handler, and that the supervisor takes samples and asks for threads when it should.
- That the controller climbs to a good count, despite noise, a short queue or bursts of long jobs, and follows when the jobs change. That includes how it measures throughput, and which of two measurements it takes to be better.
- All timing: that a worker retires only after `idle_timeout`, that a refused thread is asked for every 10 ms, and that the last worker's spin ends after 250 µs.
- That a worker that's stopped before it has a job pauses for 10 ms. test/memory.sh tries that over a real memory limit.
- That the history blames the system only for a thread that it refused.

The figures under Speed were measured by hand, and no test checks them.
