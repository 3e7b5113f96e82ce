# Reviews

## 2027-01-07, at fd5b083
I found two bugs, and five gaps for the owner to decide. Everything was run from a program that had added the package. Settings are the defaults unless they're given, and jobs sleep without saying that they're blocked.

### Bug 1: after a stall, the pool can stop climbing, and take minutes over seconds of work
**Input.** `initial_threads` is 4.
1. Submit 100 jobs of 10 ms and 100 of 20 ms, and wait until the pool is idle. It tries 5 threads, and goes back to 4.
2. Submit 4 jobs of 10 minutes, and then 20,000 of 10 ms.

**Right answer.** The short jobs should be done in seconds. Each added thread finishes 100 more a second, and 59 more are allowed. SPEC.md says that the pool "climbs toward the best thread count", and README.md that it "follows when the jobs change". Without step 1, the same pool climbs to 64 and empties its queue in 5.3 s.

**What it did.** By a test's clock, it took 440 s, stalled 400 times, and never had more than 5 threads. The history repeats these two entries throughout, and for over half of the time no short job is running:

```text
target 4 -> 5: jobs are waiting and none is finishing
target 5 -> 4: trying to beat 97.8 jobs/s at 5
```

On real threads, with long jobs of 60 s, 17,348 jobs were still waiting after 59 s, in both of two runs. Other ordinary starts can do the same in place of step 1. One was 4,000 jobs that only compute, on four cores. Another was 100 jobs of 10 ms under a ceiling of 4, which was then set back to 64.

### Bug 2: a light trickle of jobs keeps a past burst's memory, and a later job is lost for it
**Input.** `STET_MEMORY` is 100M, and a job is a record of three Ints and an empty List.
1. Submit 4 jobs of 450 ms, and then 1,000,000 that do nothing. All are accepted, and 58 MB is in use. Let the queue empty.
2. For 60 s, submit one job that does nothing every 50 ms.
3. Submit one job whose handler allocates 35 MB.

**Right answer.** That job completes. The queue has been all but empty for a minute, and the rest of the program holds 1 MB. With 5 s of quiet in place of step 2, the memory in use falls to 1 MB and the job does complete. README.md warns of a handler that allocates too much, or of something else taking the memory. But here it's the pool that holds it, for no job, and a server is seldom wholly quiet.

**What it did.** The 58 MB was still in use. The handler was stopped for lack of memory, and its job counted as `panicked`, so it was neither finished nor handed back. With a trickle of 5 s, that happened in all of three runs.

### For the owner to decide
Each follows from a rule in the ticket, README.md or NOTES.md, but could hurt a user.

1. **After a brief dip in the ceiling, a job can wait an hour with 48 threads to spare.** The target is 16, and 16 jobs of an hour are running. Set the ceiling to 3, and a second later back to 64. A job that's submitted then waits 3,598 s. Without the dip, it's done in 0.6 s. The target stays at 3, and each stall adds one and takes twice as long as the last. This is close to the ticket's own case, of a database that struggles and recovers. README.md warns only of jobs that have resumed from `blocking`, which gave the same wait.
2. **Small, regular changes of the ceiling can walk the target down to 1.** `max_threads` and the target are 32, and jobs of 500 ms are backed up. Set the ceiling to 31 and 32 in turn, every 5 s. Each trial is dropped without going back, as the ticket asks, so the target goes 31, 28, 25 and on down to 1, up again, and down again. In 400 s, 10,634 jobs finished, against 25,432 with the ceiling left alone. README.md warns only of a change in every interval.
3. **A held ceiling reads as if it hadn't been set.** This is the open question in NOTES.md. With 8 jobs running, `stats().ceiling` is still 8 after `set_ceiling(2)`, and the statistics don't give the 2. So `set_ceiling(stats().ceiling - 1)`, which is meant to back off further, raises it from 2 to 7.
4. **A job that submits a large job is stopped, and not refused.** With `STET_MEMORY=100M` and nothing else in use, a handler that submits a job of 55 MB is stopped at that call, since it has to be copied. It counts as `panicked`, and never sees `:low_memory`. One of 45 MB is accepted, and so is one of 65 MB from `body`.
5. **A panic in `body` loses the waiting jobs,** as README.md says. With 100 accepted, the program ended and `hand_back` was never called. SPEC.md makes no such exception.

### Also tried, with nothing wrong
- **The ceiling:** the smallest and largest Ints, lowering it just before a shutdown, and switching between 1 and 254 under 50,000 blocking jobs. Each job ran once, and no thread was reported as refused.
- **Settings:** every duration at `forever`, a sample interval and idle timeout of 1 µs, 254 threads, and a single core.
- **Bad jobs:** ones that overflow the stack, panic in a child task inside `blocking`, or run out of memory in the handler, a child task, `blocking` or their own `tasks.isolated`. None ran twice, and the counts added up.
- **Large jobs from `body`:** those of 75% to 99% of the memory limit were refused and came back.
- **Others:** `blocking` from `body` while jobs run, and SIGTERM inside `sockets.until_signal` followed by a second run.

### What's called proved
I read each sentence of that part of README.md against its claims. In a scratch copy, all 287 claims were still proved with three slips at once: a sample with a late start never reached the controller, every change of target was recorded as a stall, and the supervisor always said that there was memory. Six tests failed, so README.md now lists those jobs as only tested. It also says that the proofs promise nothing about how soon a job starts, or that the target is a good one.
