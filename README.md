# pool
A thread pool that finds its own size. You give it job records and one handler. It measures how many jobs finish, tries other thread counts, and keeps the changes that help. A worker that says it's blocked gets a stand-in, a job that has waited too long can get a worker, idle workers retire, you can change its ceiling while it runs, and a history explains every resizing.

## Using it
Add the package with `stet add PATH_TO_THIS_FOLDER acme/pool`. Then write `trusted` at the end of its line in your package.stet, since only a trusted package may start threads.

```stet
import acme/pool
import tasks

data Email { to: Text }

locked port Jobs = pool.Pool<Email>

fn send(email: Email) {
  // Say when a job is only waiting, and another thread runs jobs meanwhile.
  _ = pool.blocking(Jobs, () => tasks.sleep(20ms))
  Console.print("sent to {email.to}")
}

fn main() {
  with Jobs = pool.Pool<Email>.new(pool.Settings { max_threads: 16 }) {
    pool.run(
      Jobs,
      handle: send,
      hand_back: unsent => for email in unsent { Console.print("not sent to {email.to}") },
      body: () => {
        for n in 0..100 { Jobs.submit(Email { to: "user{n}@example.com" }) }
        _ = pool.wait_until_idle(Jobs, 10s)
      },
    )

    for entry in Jobs.history(0) { Console.print("{entry}") }
  }
}
```

| Call | What it does |
|-|-|
| `pool.run(Jobs, handle, hand_back, body)` | Runs the pool while `body` lasts. When `body` returns, fails or is canceled, running jobs finish, and waiting ones go to `hand_back`. `handle` borrows its job, as in `fn send(email: Email)`, and a panic in it ends only that job, unless it's in the middle of changing shared state. That's a crash, which "Sharing state between jobs" says how to avoid. |
| `Jobs.submit(job)` | Queues a job, from `body` or from another job, and never waits for a worker or for memory. It may fail with `pool.Refused`, which holds the job and a reason: `:closed` if the pool isn't running, or else `:low_memory`, or else `:full`. |
| `pool.blocking(Jobs, wait)` | Calls `wait`, and meanwhile counts the current job as blocked. |
| `pool.wait_until_idle(Jobs, timeout)` | Waits until every job has ended, and returns false if it gave up. |
| `Jobs.set_ceiling(n)` | Sets the ceiling on workers, and never waits. It fails with `pool.BadCeiling` unless `n` is from `min_threads` to `max_threads`. |
| `Jobs.stats()` | Returns the counts of threads and jobs, how long jobs have waited, and the ceiling. `"{Jobs.stats()}"` gives every field, as `Stats { target: 4, threads: 0, … }`, in ordinary text or a log line. |
| `Jobs.history(since)` | Returns the resizings and changes of ceiling from entry number `since` on, each with its time and cause. |

| Setting | Default | Meaning |
|-|-|-|
| `min_threads` | 1 | The lowest target. Idle workers don't retire below it. |
| `max_threads` | 64 | The first ceiling on workers, stand-ins included, and the highest that you can set. It can be up to 254. |
| `initial_threads` | the number of cores | The first target. |
| `sample_interval` | 100 ms | How often throughput is sampled. |
| `idle_timeout` | 10 s | How long a worker goes without a job before it retires. |
| `max_spin` | 250 µs | The longest that the last worker spins before it sleeps. At zero, it sleeps at once. |
| `max_waiting` | no limit | While this many jobs are waiting, more are refused. |
| `history_limit` | 10,000 | How many of the latest entries the history keeps. |
| `late_after` | none | A job that has waited this long starts even beyond the target. It's at least 1 ms. |

Stet's rules for threads apply:
- Only main's own task can call `run`. So a program runs one pool at a time, and can't call `cores.each` inside it.
- A panic in `body` ends the program, as one in `main` does, and the waiting jobs are lost. To get them back even then, put `body`'s work inside `tasks.isolated`.
- If a job has a `tasks.isolated` of its own, put it inside `blocking`. If it's outside, and stops the wait, the job counts as blocked until it ends.
- A job's type can't have a `cleanup`.
- State that `handle` or `body` changes has to be behind a `locked port`. A panic while it's being changed ends the program too, as below.
- A retired worker's thread goes back to the runtime, which keeps it asleep for the next one, and keeps its memory.

## Sharing state between jobs
**A panic in an `edit self` method of a `locked port`, or inside `atomic`, ends the whole program,** with code 101, even if a job called it. Stet won't go on with a value that may be half changed, and neither the pool nor `tasks.isolated` can prevent that. It's a crash, like a panic in `body`: the running jobs are cut short, and the waiting ones are never handed back.

To avoid it, keep the state in a `SharedState`. Each change is then made to a draft, so a panic drops the draft and ends only that job:

```stet
import shared_state { SharedState }

data Tally { jobs: Int = 0, total: Int = 0 }

locked port Totals = SharedState<Tally>

fn handle(job: Job) {
  shared_state.change(Totals, (tally, _) => {
    tally.jobs += 1
    tally.total += 100 / job.divisor
  })
}
```

Provide it around `run`, as `with Totals = shared_state.new(Tally {})`, and read it with `shared_state.read`. Each change copies the state, so see `stet doc SHARING.changing` if yours is large.

If you keep a plain `locked port`, do whatever could panic in the handler, and give the method just the result, as in `Totals.add(100 / job.divisor)`. What's left in the method mustn't be able to panic, even by overflow. A panic in a method that only reads ends just its job.

## Changing the ceiling
The *ceiling* limits ordinary workers, stand-ins, late jobs and the target. It starts out as `max_threads`. You can set it from `body`, from a job or while the pool isn't running, and a pool that's run again keeps it.

```stet
// Each job holds a connection, so run fewer while the database is struggling.
fn suit_database(is_struggling: Bool) {
  Jobs.set_ceiling(if is_struggling { 3 } else { 16 }) catch refusal { Log.line("{refusal}") }
}
```

- A number that's refused changes nothing, and nor does the one that you last set. So you can call it after every health check.
- A target above the new ceiling falls to it. Raising the ceiling leaves the target where it is, to climb by itself, and starts the stand-ins and late jobs that only the old ceiling held back.
- The controller drops its measurement and any trial, without going back, and measures again from the next interval. So it can't climb if you change the ceiling in every one.
- The history gets one entry, with the cause `:ceiling_set(from, to)`:

```text
ceiling 8 -> 3: set by the program (threads 0, target 3, blocked 0, waiting 0)
```

**If the pool has more workers than you set, the ceiling comes down as they leave.** No job is cut short, and none starts until the extra workers have gone. Idle ones leave as soon as they wake, and busy ones as their jobs end. Until then, `stats().ceiling` is held at the number of workers, so it's always a true limit on the jobs under way. Read it to see when your number has been reached, and don't read it to remember what you set. Each worker that leaves has an entry, with the cause `:dismissed`:

```text
ceiling 8 -> 2: set by the program, but held at 4 until workers leave (threads 4, target 2, blocked 0, waiting 3)
a worker left to lower the ceiling (threads 3, target 2, blocked 0, waiting 3)
a worker left to lower the ceiling (threads 2, target 2, blocked 0, waiting 3)
```

If your jobs wait for queued ones, keep the ceiling above the number that may be waiting, or no worker is left to run the rest.

## When memory is short
The limit is the process's: `STET_MEMORY`, or else its container's or its machine's.

**Memory is short when long-lived memory is over 70% of the limit.** `submit` then refuses jobs with `:low_memory`, until it's under again. That counts the waiting and running jobs, the one that's being submitted, the pool's threads, and whatever `main`, `body` and shared values hold. It leaves out what running handlers have allocated.

Accepted jobs go on running. But while all the memory in use is over seven eighths of the limit, where the runtime begins to stop handlers, no job starts. They wait in their order, and the workers look again every 10 ms. Neither that nor a refusal for memory raises the target.

**Under a small limit, or near any limit, the pool runs fewer workers.** A thread takes about 144 KB, which the runtime never frees. So a worker is added only if all the workers' threads would come to no more than:
- A sixth of the limit. That's 28 workers at 24 MB, 64 at 54 MB, and 254 from 215 MB on.
- Half of the memory that's still free below seven eighths of the limit.

That goes for stand-ins and late jobs too, and outranks the ceiling, the target and `min_threads`, though it changes none of them. The first worker is always started, and none is sent away for memory. The supervisor looks again every 10 ms. If your jobs wait for queued ones, set a limit that allows more workers than may be waiting.

The queue's own room is given back soon after a burst, however busy the pool still is. Each sample frees what hasn't been needed since the one before, so a long `sample_interval` keeps it for longer.

These rules have their limits:
- The pool can't tell whose memory it is. If the rest of your program keeps over 70%, every job is refused, and so is any job that's that large itself. From about 60%, the pool's threads can make up the difference. If it keeps the total over seven eighths, jobs wait until it frees some, or until shutdown, even if running them would free enough.
- They don't know what a handler will need. One that has been called can still be stopped, if it allocates too much or something else takes the memory meanwhile. Its job counts as `panicked`, and isn't run again. Past fifteen sixteenths of the limit, that can happen at its first call of a port, including `submit`.
- **A handler shouldn't say `take`.** If the job can be copied, that still compiles, but each call then begins by copying its job. That's part of the call, so the job counts as `panicked` if the copy doesn't fit. Copy just the parts that you keep.
- The pool marks how far each call has got with `serving.set_hint(:progress(n))`, so a handler mustn't set that itself.

## How it sizes itself
The *target* is how many jobs may run at once, not counting blocked ones. A worker starts only when a job is waiting and there's memory and room for it under the ceiling, and under the target too unless the job is late. One more thread, the supervisor, takes the samples and starts the workers.

While jobs are backed up, or some are waiting and a full queue is refusing others, the controller measures throughput, moves the target by an eighth, and measures again. More threads are kept only if throughput rises by a third as much as they did, so of two counts that do as well, the smaller wins. A move that helps is followed by one twice as large. One that doesn't is taken back, and after a rest it tries the other way.

If jobs are waiting and none finishes for five samples, that's a *stall*. The target rises to one more than are running, so that a job starts, and a trial of fewer threads is taken back. If that more than doubles it, it takes a few samples. The controller then tries more threads, and waits twice as long before the next stall. That wait starts again from five once the pool has caught up, unless the jobs have shown themselves to be long, and when a ceiling lowers the target.

**A target that's below your long jobs holds up the others only briefly,** whether a trial, a dip in the ceiling or resumed jobs left it there. If no job has started for 30 samples since, and there's room under the ceiling, that's a stall too, however long the wait had grown. The exception is when the controller lowers the target while jobs aren't finishing in quick succession. They get 600 samples to come down to it, or longer if even the old target would have started no job.

Stalls free jobs that wait for each other only one at a time, and ever more slowly. Put such waits inside `blocking`, or set `late_after`.

To watch it, run the demo, which takes about 8 seconds:

    stet build demo/main.stet -o tmp/demo && tmp/demo

```text
target 4 -> 5: trying to beat 778.3 jobs/s at 4 (threads 4, target 5, blocked 0, waiting 197)
started a worker for a waiting job (threads 5, target 5, blocked 0, waiting 197)
target 5 -> 7: going further, as 967.6 jobs/s at 5 won over 778.3 jobs/s at 4 (threads 5, target 7, blocked 0, waiting 197)
```

When the smaller count wins although its rate is no higher, the entry gives the least rate at which the larger would have won:

```text
target 5 -> 4: going back, as 620.0 jobs/s at 5 lost to 600.0 jobs/s at 4, since 5 threads needed 650.0 (threads 5, target 4, blocked 0, waiting 197)
```

## How long jobs wait
A job's wait runs from when it's accepted until it starts. With or without `late_after`, `stats` has these, and a pool that's run again keeps its counts:

| Field | Meaning |
|-|-|
| `oldest_wait` | How long the oldest waiting job has waited, or zero if there's none. |
| `waits` | Six counts of the jobs that have started, by their wait: under 1 ms, 10 ms, 100 ms, 1 s, 10 s, and the rest. Each job is in the first that fits. |
| `started_late` | How many of those were late. |

A job is *late* once it has waited `late_after`. It then starts even beyond the target, on an idle worker or else a new one, as long as there's memory and room under the ceiling. Jobs still start oldest first. The history gives such a new worker the cause `:late_job`, with how long the oldest job had waited.

An interval in which that happened doesn't measure the target, so the controller drops its measurement and any trial. If jobs are still waiting, it raises the target to one more than are running, but at most doubles it. The history gives that the reason `:overrun`, with how many were running.

**This outranks throughput, so a lasting overload runs the pool at its ceiling,** even if more threads only get in each other's way. Jobs then wait longer than `late_after` all the same. To choose the setting:
- Run without it first, and read `waits`. Set it above the waits of an ordinary burst, and below the longest that your users can bear. If `started_late` keeps rising under a usual load, it's too low, or the ceiling is.
- It helps when jobs wait without saying so, or get stuck. If they only compute, more threads won't finish them sooner, so leave it unset.
- Make the ceiling a number that you can afford to run for long, and use `max_waiting` to refuse an overload.
- Leave a margin. On real threads a late job starts 1 or 2 ms after it's due, or later if the cores are all busy. Workers for late jobs come one at a time, about 0.15 ms apart, so when 250 were late at once, the last waited 40 ms more.

## Speed
These are from bench/main.stet, on four cores. Each self-sizing run lasts two or three seconds, which includes its climb from 4.

| Jobs a second | Self-sizing | 4 threads | 64 threads |
|-|-:|-:|-:|
| Computing for 90 µs | 48,000 | 49,000 | 49,000 |
| The same, and waiting 1 ms | 33,000 | 3,400 | 46,000 |
| The same, inside `blocking` | 41,000 | 3,400 | 44,000 |

bench/server.stet is a busy server's work: 12.5 million jobs of 0.2 to 2 µs, some of which submit more or block. It takes about 9.4 s, or 10 s with a `late_after` of 1 s, and the process peaks at 5 MB, about half of which is its 15 or so threads.

| A submit, when the workers are | Costs |
|-|-:|
| Busy | 100 to 180 ns, or up to 600 ns if 64 of them are competing for the cores |
| Spinning | 450 to 650 ns |
| Asleep | 3 to 5 µs |

Timing the waits is about 0.1 µs a job of that. Measured side by side, bench/server.stet took 8.3 s without it, and a submit cost 50 to 150 ns less. It also adds 8 bytes to each waiting job, and moves its record once more, so keep a job's large data in a List. With `late_after`, about one submit in each such period wakes the supervisor, which costs as much as waking a worker.

Once half of the memory limit is in use, a submit measures that exactly, which adds about 0.1 µs with 4 threads and 1 µs with 64.

Setting the ceiling below the number of workers wakes all the idle ones, and other threads wait meanwhile. With 254 of them, that took 9 ms.

To spare submitters that wake, the last worker spins for up to `max_spin`, by the clock, before it sleeps. So by default a steady trickle of jobs keeps one core busy, and each empty job takes about 300 µs of processor time. With `max_spin: 0s`, 2,500 empty jobs a second take 15% of a core, down from 75%, and that includes their submitter. On one core, the spin is only a few tries.

Each job is isolated by itself, which takes about 0.3 µs, and all threads share one lock. So the pool tops out a little over 2 million jobs a second. If yours take only a microsecond or two, put several in one record.

## What's proved
The threads share one locked value, and change it a step at a time. The rules below are proved of those steps, so they hold in any order of threads. They don't say how soon anything happens, or that the target is a good one.

Jobs:
- A job is accepted exactly when the pool is running, its queue has room and memory wasn't found to be short. Otherwise it comes back unchanged, with the right reason, and only `:full` counts as a reason to add threads.
- An accepted job stays in the queue until it's handed back, or reaches the front and is given to one worker. If that worker puts it back, it keeps the time at which it was accepted, and the other jobs keep their order.
- A worker that's awake and asks for a job gets one exactly when all of these hold:
  - The pool is running, a job is waiting, and the worker found memory for it.
  - There are no more workers than the ceiling that you last set.
  - Fewer other jobs are running than the target, or this one is late. A blocked job doesn't count until its last `blocking` call ends.

The pool's size:
- No worker is added beyond the ceiling that you last set, counting stand-ins and those that are still starting. So there are never more than `max_threads`. After you lower the ceiling, there can be more than you set until they leave, and `stats().ceiling` gives their number meanwhile.
- The target stays between `min_threads` and the ceiling that you last set.
- No worker is added beyond the number that there was found to be memory for. Unless that's one, it leaves room for jobs to start beside a program that uses 70% of the limit, and takes at most half of the room that's left, if a thread takes 144 KB. With plenty of memory, it's 254.
- Neither the workers nor the target grow while nothing is waiting.
- `set_ceiling` accepts exactly the numbers from `min_threads` to `max_threads`. A refusal, or the number that you last set, changes nothing. A new number brings a higher target down to it, and has the controller drop its measurement and its trial. The queue and the jobs under way are left alone.
- A worker that has no job, and asks whether to leave for the ceiling, is let go exactly when there are too many. None is put to sleep or left asleep meanwhile.
- The controller never more than doubles or halves the target for one sample, and gives a reason that fits the move. If it's told that a late job started beyond the target, it drops its measurement, its trial and its count toward a stall, and moves the target as "How long jobs wait" says.
- When the controller finds a stall, the target rises above the running jobs, or else doubles. It takes back any trial of fewer threads, goes no further than that or one job's room, and heads up from there. When it finds one is only tested.
- A sample that says there's no memory to start a job doesn't move the target.

No waiting job is overlooked, while the pool is running and has fewer jobs under way than its ceiling:
- If fewer are running than the target, a worker has been called for the job, or the supervisor has been asked to start one. When it looks, only memory keeps it from counting that worker in.
- If only the target holds the job back and `late_after` is set, a worker is on its way, or the supervisor is due to look. If it finds the job late and no worker on its way, it calls an idle one, or else adds one if there's memory. If the job isn't late yet, it sets an alarm for just when it will be.
- A sleeping thread that's called is also sent a signal. For a stand-in, that's before the blocked job starts to wait.

Statistics and history:
- `accepted` counts the submits that succeeded, and `handed_back` the jobs that were returned. `completed` or `panicked` rises by one when a worker reports that its job has ended, and at no other time. The pool is idle exactly when those three add up to `accepted`.
- `oldest_wait` is the time since the job at the front was accepted. `waits` adds up to the running, blocked, completed and panicked jobs. `started_late` is no more than that, and is 0 without `late_after`.
- Each step that changes the workers, the target or the ceiling adds one entry to the history, and nothing else does. Only the oldest entries are ever dropped, and only beyond `history_limit`.
- An entry has the new numbers, and the right kind of cause. For example, a stand-in is beyond the target by no more than the blocked jobs, and a worker is added for a late job only when the target is full and no other is free.

These are proved of the code that the threads run (proved.stet):
- Whether `body` returns or fails, `run` closes the pool, waits for its threads, and then calls `hand_back` once, with the jobs that were left in the queue. The exception is `NoThreads`, when `body` never ran.
- A worker makes one try at each job that it's given, before it asks for another, and a try calls the handler at most once. The job goes back to the queue just when the try reports that the handler was never called, and counts as `panicked` just when it reports that the handler was stopped. That those reports are true is only tested, so "each job runs exactly once" rests on tests for that part.
- The supervisor starts at most one thread for each worker that the pool has counted, and takes back the count if it gets none.

The pool's own code has no index, sum or `require` that can fail, apart from counts that would have to pass 2^56. It still checks three things at run time, and a failure would end the program:
- That no thread takes a step out of turn. turns.stet proves that none does, in any order of threads, if each keeps its own steps in order, and proved.stet has claims on that order. The two are matched by reading. They take it that the runtime gives each thread its own number.
- That the runtime's thread numbers are below 256.
- That a job which is put back has a wait that was counted.

None of this covers Stet's own library and runtime, or running out of memory.

The proofs are checked for the job types in this folder's programs, and those in proved.stet and turns.stet for `Int`. The compiler checks that the controller uses no clock, random numbers or other outside state, so the same samples give the same choices. It also checks that `submit` can't start a thread, or wait for anything but the pool's lock.

## What's only tested
- That a thread that's signaled wakes up and carries on, and what happens when a job panics or `run` is canceled. Simulations try this with races, cancels and panics, and test/stress.sh does with over a million jobs on real threads. It also checks `max_threads` against the system's own count.
- That a job which panics while it changes a `SharedState` ends alone, and that one in a plain `locked port`'s method ends the program. test/shared_panic.sh tries both.
- That `run` gives the workers your handler, and that the supervisor takes samples and asks for threads when it should.
- That each sample says truly whether there's memory, and reaches the controller if there is. Also that the reason in the history is the one that the controller gave.
- That the extra workers' threads do leave for a lower ceiling, that jobs start at once for a higher one, and that the jobs of workers who leave aren't measured. The tests compare generated jobs and ceilings with a plain version, and have jobs race to set it, in simulations and on real threads.
- That the controller climbs to a good count, despite noise, a short queue or bursts of long jobs, and follows when the jobs change. That includes how it measures throughput, and which of two measurements it takes to be better.
- That a target below the long jobs holds up the others only briefly, that stalls come further and further apart, and that the pool climbs after one. The tests draw the long jobs, the ceiling's dips and what the controller has been through.
- That a job starts as it becomes late: that the supervisor wakes at its alarm, and that an alarm which was set for an older job is early enough. The tests compare generated jobs with a plain version. Also that a late job adds one worker at most, and that an idle pool doesn't wake for the setting.
- That each job ends up in the right one of `waits`, and in `started_late`. The steps that add a wait and take one away are proved, but that they're given the right wait is only tested.
- All other timing: that a worker retires only after `idle_timeout`, that a thread that's refused, or has no memory, is asked for every 10 ms, and that the last worker's spin ends after `max_spin`.
- How memory is measured, and that no job is lost or miscounted when it's short. Under a real limit, test/short_of_memory.sh takes the process to between 60% and 115% of it, test/flood.sh floods the pool with jobs of six shapes, and test/no_spinning.sh checks that nothing spins.
- That the pool's threads leave room for its jobs. test/thread_memory.sh has it grow in three ways, under limits from 16 MB, while the rest of the program holds up to 80%. A handler that needs a deep stack, or many sizes of allocation, can leave its thread larger than 144 KB.
- That jobs which are put back wait oldest first, and that their worker pauses for 10 ms. We've never seen the runtime stop a call before its handler, so the tests imitate that.
- That a burst's memory is freed under a light load, which test/burst_memory.sh measures, and that `wait_until_idle` waits as long as it's told.
- That the history blames the system only for a thread that it refused.
- The history's wording, and that a rate which it says was needed is the one at which the controller's choice would have changed.
- That a program that has added the package can print and log the statistics, settings, history and refusals. test/printing.sh tries every public type that's for reading.

The figures under Speed were measured by hand, and no test checks them.
