# pool
This is a thread pool for Stet programs that works out how many threads to run. That number is hard to choose by hand, because jobs that compute need about one thread for each core, and jobs that wait need many more. You give the pool your jobs and one function that handles them. It measures how fast they finish, tries more threads or fewer, and keeps the changes that help. It never goes over a limit that you set, and it records why it made each change.

## Running jobs on it
In your program's folder, run `stet add PATH_TO_THIS_FOLDER acme/pool`. That reports that the package isn't trusted, since only a trusted one may start threads. So write `trusted` at the end of its line in your package.stet. Then put this in src/main.stet, and run it with `stet run`:

```stet
import acme/pool
import tasks

data Email { to: Text }

locked port Jobs = pool.Pool<Email>

fn send(email: Email) {
  // This stands for a slow mail server. While a job waits inside `blocking`, another can run.
  _ = pool.blocking(Jobs, () => tasks.sleep(20ms))
  Console.print("sent to {email.to}")
}

fn main() {
  with Jobs = pool.Pool<Email>.new(pool.Settings { max_threads: 16 }) {
    pool.run(
      Jobs,
      handle: send,
      hand_back: unsent => for email in unsent { Console.print("not sent to {email.to}") },
      body: () => {
        for name in ["ann", "bo", "cy"] { Jobs.submit(Email { to: "{name}@example.com" }) }
        _ = pool.wait_until_idle(Jobs, 10s)
      },
    )

    Console.print("{Jobs.stats().completed} jobs completed")
  }
}
```

It prints these lines, the first three in any order:

```text
sent to ann@example.com
sent to bo@example.com
sent to cy@example.com
3 jobs completed
```

The pool runs for as long as `body` does, and its threads call `handle` with each job, oldest first. When `body` ends, the running jobs finish, and any that haven't started go to `hand_back`, so that you can save them. To have them all run, end `body` with `wait_until_idle`, as this one does.

The rest of this page uses these words:
- A *worker* is a thread that runs jobs. One more thread, the *supervisor*, starts the workers and measures them.
- The *ceiling* is your limit on the number of workers.
- The *target* is how many jobs the pool has chosen to run at once. The part that chooses it is the *controller*.
- A job is *blocked* while it's inside `blocking`. It doesn't count toward the target then, so an extra worker, a *stand-in*, can run other jobs.
- A job is *late* once it has waited as long as the setting `late_after`, if you give that.

## What's proved, and what's only tested
Stet's compiler proves these rules, for any order in which the threads take their steps:
- **The queue loses no job.** A job is accepted exactly when the pool is running, its queue has room and memory wasn't found to be short. Otherwise it comes back unchanged, with the right reason. An accepted job stays in the queue until it's handed back, or reaches the front and is given to one worker.
- **A worker calls your handler at most once each time that it's given a job.** It puts the job back only if that try reports that the handler was never called.
- **Shutdown hands back the rest.** Once `body` has returned or failed, `run` waits for its threads, and calls `hand_back` once with the jobs that were left.
- **The ceiling holds.** No worker is added and no job starts beyond the ceiling that you last set, stand-ins included. The target stays between that and `min_threads`, and only a late job starts beyond the target.
- **The pool never grows while nothing is waiting,** and adds no worker beyond those that it found memory for.
- **No waiting job is overlooked** while the pool is running and has fewer jobs under way than its ceiling. If fewer are running than the target, a worker has been called, or the supervisor has been asked for one. If not, and `late_after` is set, a worker is on its way or the supervisor is due to look.
- **The same measurements give the same choices,** and no measurement more than doubles or halves the target.
- **The statistics and the history add up.** Each accepted job is counted as just one of waiting, running, blocked, completed, panicked and handed back. Each change in the workers, the target or the ceiling adds one entry to the history, with the new numbers and the right kind of cause.
- **`submit` starts no thread,** and waits for nothing but the pool's lock.

The proofs don't say how soon anything happens, or that the target is a good one. These things are only tested, in simulations with races, cancels and panics, against plain versions, and by the scripts in test/ on real threads:
- **That each job runs exactly once,** as far as that rests on `run` giving the workers your handler, and on a try's report being true. We've never seen the runtime stop a call before its handler, so the tests imitate that.
- **What happens when a job panics or `run` is canceled.**
- **That the threads do their part.** A thread that's called wakes up, the supervisor takes its samples and passes them on, and extra workers leave for a lower ceiling.
- **That the controller finds a good target,** follows when the jobs change, and notices when they're stuck behind long ones.
- **All timing,** such as when a late job starts, a worker retires or a spin ends.
- **How memory is measured,** that no job is lost when it's short, and that a burst's memory is freed.
- **The details of what you read:** which of `waits` a job is counted in, the history's reasons, rates and wording, and that a program can print it all.

The proofs leave out Stet's own library and runtime, and running out of memory. They're checked for `Int` jobs and for the job types of the programs in this folder. `stet prove pool.stet --list-claims` lists the exact claims, and proved.stet has those about the order of each thread's steps.

No index, sum or `require` in the pool's code can fail, short of a count that passes 2^56. It does check three things as it runs, and would end the program if one were false: that the runtime's thread numbers are below 256, that a job which is put back had its wait counted, and that no thread takes a step out of turn. turns.stet proves the last if each thread keeps its own steps in order, but that's matched with proved.stet only by reading.

## Limits
The pool can size itself badly:
- Changes of ceiling that keep cutting trials short can walk the target down to 1. Switching between 31 and 32 every 5 s finished 10,345 jobs of 500 ms, against 25,464 with the ceiling left alone. If you change it in every sample interval, the pool can't climb at all.
- A few slow jobs make the climb slow. With one in 20 taking 100 times longer, work that 64 threads do in 18 s took 51 to 156 s.
- A trial outlives an idle spell, so it may be judged on different work.
- Jobs that wait for queued ones are freed only one at a time, and ever more slowly, unless they wait inside `blocking` or you set `late_after`. Even then, the ceiling and the memory limit have to allow more workers than may be waiting.

Near the memory limit:
- More threads can be much slower. When 4,000 jobs each made 150 texts, 1.1 MB in all, and then blocked for 100 ms, they took 17 s under 128 MB with `max_threads` of 254, and 6 s with 64.
- A handler that submits a very large job (55 MB, under a limit of 100) is stopped, and not refused.
- The pool doesn't know what a handler will need. One that has been called is stopped if it allocates too much, or something else takes the memory meanwhile. Past fifteen sixteenths of the limit, that can happen at its first call of a port.
- The pool can't tell whose memory it is. If the rest of your program keeps over 70% of the limit, every job is refused, and from about 60% the pool's threads can make up the difference. If it keeps the total over seven eighths, jobs wait until it frees some, even if running them would free enough.

When things go wrong:
- A panic in `body` ends the program and loses the waiting jobs, unless you put its work inside `tasks.isolated`. So does a panic while shared state is being changed, which "Sharing state between jobs" says how to avoid.
- After a cancel, `hand_back` can wait only until 5 s have passed since, and a slow job can use those up. Putting its work inside `tasks.uncanceled` cures that.
- Threads that the system refuses can push everything else out of the history, since each try adds two entries.

Stet's rules for threads apply too:
- Only main's own task can call `run`. So a program runs one pool at a time, and can't call `cores.each` inside it.
- A job's type can't have a `cleanup`.

## Calls and settings
| Call | What it does |
|-|-|
| `pool.run(Jobs, handle, hand_back, body)` | Runs the pool, and returns or fails as `body` did. It calls `hand_back` even if no job is left, and a failure of that takes the place of `body`'s result. A cancel or a deadline closes the pool too, and ends the running jobs' waits. A pool can be run again, and keeps its ceiling, target, counts and history. |
| `Jobs.submit(job)` | Queues a job, from `body` or from another job. It may fail with `pool.Refused`, which holds the job and a reason: `:closed` if the pool isn't running, or else `:low_memory`, or else `:full`. |
| `pool.blocking(Jobs, wait)` | Calls `wait`, and meanwhile counts the current job as blocked. |
| `pool.wait_until_idle(Jobs, timeout)` | Waits until every job has ended, and returns false if it gave up. |
| `Jobs.set_ceiling(n)` | Sets the ceiling, and never waits. It fails with `pool.BadCeiling` unless `n` is from `min_threads` to `max_threads`. |
| `Jobs.stats()` | Returns the counts of threads and jobs, how long jobs have waited, and the ceiling. It prints as `Stats { target: 4, threads: 0, … }`. |
| `Jobs.history(since)` | Returns the history from entry number `since` on. Each entry has its time, its cause and its number, so you can tell when some are gone. |

| Setting | Default | Meaning |
|-|-|-|
| `min_threads` | 1 | The lowest target. Idle workers don't retire below it. |
| `max_threads` | 64 | The first ceiling, and the highest that you can set. It can be up to 254. |
| `initial_threads` | the number of cores | The first target. |
| `sample_interval` | 100 ms | How often throughput is sampled. |
| `idle_timeout` | 10 s | How long a worker goes without a job before it retires. |
| `max_spin` | 250 µs | The longest that the last worker spins before it sleeps. At zero, it sleeps at once, and it can't be negative. |
| `max_waiting` | no limit | While this many jobs are waiting, more are refused. |
| `history_limit` | 10,000 | How many of the latest entries the history keeps. |
| `late_after` | none | How long a job waits before it's late. It's at least 1 ms. |

When you write a handler:
- A panic in it ends only that job, as does being stopped for lack of memory. The job counts as `panicked`, and is neither run again nor handed back.
- Have it borrow its job, as `send` does. If it says `take`, each call begins by copying the job, which counts as `panicked` if the copy doesn't fit.
- If it has a `tasks.isolated` of its own, put that inside `blocking`. If it's outside, and stops the wait, the job counts as blocked until it ends.
- Don't call `serving.set_hint(:progress(n))`, which the pool uses to mark how far each call has got.

## Sharing state between jobs
State that `handle` or `body` changes has to be behind a `locked port`. **A panic in one of its `edit self` methods, or inside `atomic`, ends the whole program,** with code 101. Stet won't go on with a value that may be half changed, and neither the pool nor `tasks.isolated` can prevent that.

To avoid it, keep the state in a `SharedState`. Each change is then made to a draft, so a panic drops the draft and ends only that job:

```stet
import shared_state { SharedState }

data Tally { jobs: Int = 0, total: Int = 0 }

locked port Totals = SharedState<Tally>

fn handle(job: Job) {
  shared_state.change(Totals, (tally, _) => {
    tally.jobs += 1
    tally.total += 100 / job.divisor
  })
}
```

Provide it around `run`, as `with Totals = shared_state.new(Tally {})`, and read it with `shared_state.read`. Each change copies the state, so see `stet doc SHARING.changing` if yours is large.

If you keep a plain `locked port`, do whatever could panic in the handler, and give the method just the result, as in `Totals.add(100 / job.divisor)`. What's left in the method mustn't be able to panic, even by overflow. A panic in a method that only reads ends just its job.

## How it sizes itself
While jobs are backed up, or some are waiting and a full queue is refusing others, the controller measures throughput, moves the target by an eighth, and measures again. That's a *trial*. More threads are kept only if throughput rises by a third as much as they did, so of two counts that do as well, the smaller wins. A move that helps is followed by one twice as large. One that doesn't is taken back, and after a rest it tries the other way. The history reads like this:

```text
target 4 -> 5: trying to beat 600.0 jobs/s at 4 (threads 4, target 5, blocked 0, waiting 197)
started a worker for a waiting job (threads 5, target 5, blocked 0, waiting 197)
target 5 -> 4: going back, as 620.0 jobs/s at 5 lost to 600.0 jobs/s at 4, since 5 threads needed 650.0 (threads 5, target 4, blocked 0, waiting 197)
```

If jobs are waiting and none finishes for five samples, that's a *stall*. The target rises to one more than are running, so that a job starts, and a trial of fewer threads is taken back. If that more than doubles it, it takes a few samples. The controller then tries more threads, and waits twice as long before the next stall. That wait starts again from five once the pool has caught up, unless the jobs have shown themselves to be long, and when a ceiling lowers the target.

A trial, a dip in the ceiling or jobs that resume from `blocking` can leave the target below your long jobs. If no job has started for 30 samples since, that's a stall too, however long the wait had grown. The exception is when the controller lowers the target while jobs aren't finishing in quick succession. They get 600 samples to come down to it, or longer if even the old target would have started no job.

To watch it, run the demo in this folder, which takes about 8 seconds:

    stet build demo/main.stet -o tmp/demo && tmp/demo

## Changing the ceiling
You can set the ceiling from `body`, from a job or while the pool isn't running. A number that's refused changes nothing, and nor does the one that you last set, so you can call it after every health check:

```stet
// Each job holds a connection, so run fewer while the database is struggling.
fn suit_database(is_struggling: Bool) {
  Jobs.set_ceiling(if is_struggling { 3 } else { 16 }) catch refusal { Log.line("{refusal}") }
}
```

A target above the new ceiling falls to it. Raising the ceiling leaves the target to climb by itself, and starts the stand-ins and late jobs that only the old ceiling kept back. Either way, the controller drops its measurement and any trial, without going back, and measures again from the next interval.

**If the pool has more workers than you set, the ceiling comes down as they leave.** No job is cut short, and none starts until the extra workers have gone. Idle ones leave at once, and busy ones as their jobs end. Until then, `stats().ceiling` is *held* at the number of workers. So read it to see when your number has been reached, and not to remember what you set. The change has one entry, with the cause `:ceiling_set(from, to)`, and each worker that leaves has one, with `:dismissed`:

```text
ceiling 8 -> 2: set by the program, but held at 4 until workers leave (threads 4, target 2, blocked 0, waiting 3)
a worker left to lower the ceiling (threads 3, target 2, blocked 0, waiting 3)
a worker left to lower the ceiling (threads 2, target 2, blocked 0, waiting 3)
```

## How long jobs wait
A job's wait runs from when it's accepted until it starts. With or without `late_after`, `stats` has these:

| Field | Meaning |
|-|-|
| `oldest_wait` | How long the oldest waiting job has waited, or zero if there's none. |
| `waits` | Six counts of the jobs that have started, by their wait: under 1 ms, 10 ms, 100 ms, 1 s, 10 s, and the rest. Each job is in the first that fits. |
| `started_late` | How many of those were late. |

A late job starts even beyond the target, on an idle worker or else a new one, as long as there's memory and room under the ceiling. The history gives such a new worker the cause `:late_job`. An interval in which that happened doesn't measure the target, so the controller drops its measurement and any trial, without going back. If jobs are still waiting, it raises the target to one more than are running, but at most doubles it, with the reason `:overrun`.

**This outranks throughput, so a lasting overload runs the pool at its ceiling,** even if more threads only get in each other's way. Jobs then wait longer than `late_after` all the same. To choose the setting:
- Run without it first, and read `waits`. Set it above the waits of an ordinary burst, and below the longest that your users can bear. If `started_late` keeps rising under a usual load, it's too low, or the ceiling is.
- It helps when jobs wait without saying so, or get stuck. If they only compute, leave it unset.
- Make the ceiling a number that you can afford to run for long, and use `max_waiting` to refuse an overload.
- Leave a margin. A late job starts 1 or 2 ms after it's due, or later if the cores are all busy. When 250 were late at once, the last waited 40 ms more.

## When memory is short
The limit is the process's: `STET_MEMORY`, or else its container's or its machine's. The pool does three things as it gets near:
- **It refuses jobs while long-lived memory is over 70% of the limit.** That counts the waiting and running jobs, the one that's being submitted, the pool's threads, and whatever `main`, `body` and shared values hold. It leaves out what running handlers have allocated.
- **It starts no job while all the memory in use is over seven eighths,** where the runtime begins to stop handlers. The jobs wait in their order.
- **It runs fewer workers.** A thread takes about 144 KB, or more for a handler that needs a deep stack or many sizes of allocation, and the runtime never frees that. So a worker is added only if all their threads would fit in a sixth of the limit, and in half of what's still free below seven eighths. A sixth is 28 workers at 24 MB, 64 at 54 MB, and 254 from 215 MB on. This outranks the ceiling, the target and `min_threads`, though it changes none of them. The first worker is always started, and none is sent away for memory.

A job or a worker that's kept back is tried again every 10 ms. Neither a refusal for memory nor a wait to start a job raises the target.

The queue's own room is given back soon after a burst, however busy the pool still is. Each sample frees what hasn't been needed since the one before, so a long `sample_interval` keeps it for longer.

## Speed
These figures were measured by hand, on four cores, and no test checks them. In bench/main.stet, each self-sizing run lasts two or three seconds, which includes its climb from 4.

| Jobs a second | Self-sizing | 4 threads | 64 threads |
|-|-:|-:|-:|
| Computing for 90 µs | 48,000 | 49,000 | 49,000 |
| The same, and waiting 1 ms | 33,000 | 3,400 | 46,000 |
| The same, inside `blocking` | 41,000 | 3,400 | 44,000 |

| A submit, when the workers are | Costs |
|-|-:|
| Busy | 100 to 180 ns, or up to 600 ns if 64 of them are competing for the cores |
| Spinning | 450 to 650 ns |
| Asleep | 3 to 5 µs |

- The pool tops out a little over 2 million jobs a second. If yours take only a microsecond or two, put several in one record. The queue moves its records, so keep a job's large data in a List.
- bench/server.stet runs 12.5 million jobs of 0.2 to 2 µs in about 9.4 s, or 10 s with a `late_after` of 1 s, and peaks at 5 MB.
- The last worker spins so that submitters needn't wake it. So by default a steady trickle of jobs keeps one core busy. With `max_spin: 0s`, 2,500 empty jobs a second take 15% of a core, down from 75%.
- Once half of the memory limit is in use, a submit takes about 0.1 µs more with 4 threads, and 1 µs more with 64. With `late_after`, about one submit in each such period costs as much as waking a worker.
- Setting the ceiling below the number of workers holds up the other threads while it wakes the idle ones. With 254 of them, that took 9 ms.

## Working on it
pool.stet is what programs import. state.stet has the value that the threads share, steps/ has its methods and their tests by topic, and threads.stet has what each thread does with them. controller.stet and stalls.stet choose the target. The scripts in test/ run the programs in stress/ and this page's first example. NOTES.md has the rules that must always hold, and the finer ones that this page leaves out. To check a change, run `stet prove --thorough` and then `stet test --thorough --scripts`.
