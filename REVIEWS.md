# Reviews

## 2027-01-07, at fd5b083
I found two bugs, and five gaps for the owner to decide. Everything was run from a program that had added the package. Settings are the defaults unless they're given, and jobs sleep without saying that they're blocked.

### Bug 1: after a stall, the pool can stop climbing, and take minutes over seconds of work
**Input.** `initial_threads` is 4.
1. Submit 100 jobs of 10 ms and 100 of 20 ms, and wait until the pool is idle. It tries 5 threads, and goes back to 4.
2. Submit 4 jobs of 10 minutes, and then 20,000 of 10 ms.

**Right answer.** The short jobs should be done in seconds. Each added thread finishes 100 more a second, and 59 more are allowed. SPEC.md says that the pool "climbs toward the best thread count", and README.md that it "follows when the jobs change". Without step 1, the same pool climbs to 64 and empties its queue in 5.3 s.

**What it did.** By a test's clock, it took 440 s, stalled 400 times, and never had more than 5 threads. The history repeats these two entries throughout, and for over half of the time no short job is running:

```text
target 4 -> 5: jobs are waiting and none is finishing
target 5 -> 4: trying to beat 97.8 jobs/s at 5
```

On real threads, with long jobs of 60 s, 17,348 jobs were still waiting after 59 s, in both of two runs. Other ordinary starts can do the same in place of step 1. One was 4,000 jobs that only compute, on four cores. Another was 100 jobs of 10 ms under a ceiling of 4, which was then set back to 64.

### Bug 2: a light trickle of jobs keeps a past burst's memory, and a later job is lost for it
**Input.** `STET_MEMORY` is 100M, and a job is a record of three Ints and an empty List.
1. Submit 4 jobs of 450 ms, and then 1,000,000 that do nothing. All are accepted, and 58 MB is in use. Let the queue empty.
2. For 60 s, submit one job that does nothing every 50 ms.
3. Submit one job whose handler allocates 35 MB.

**Right answer.** That job completes. The queue has been all but empty for a minute, and the rest of the program holds 1 MB. With 5 s of quiet in place of step 2, the memory in use falls to 1 MB and the job does complete. README.md warns of a handler that allocates too much, or of something else taking the memory. But here it's the pool that holds it, for no job, and a server is seldom wholly quiet.

**What it did.** The 58 MB was still in use. The handler was stopped for lack of memory, and its job counted as `panicked`, so it was neither finished nor handed back. With a trickle of 5 s, that happened in all of three runs.

### For the owner to decide
Each follows from a rule in the ticket, README.md or NOTES.md, but could hurt a user.

1. **After a brief dip in the ceiling, a job can wait an hour with 48 threads to spare.** The target is 16, and 16 jobs of an hour are running. Set the ceiling to 3, and a second later back to 64. A job that's submitted then waits 3,598 s. Without the dip, it's done in 0.6 s. The target stays at 3, and each stall adds one and takes twice as long as the last. This is close to the ticket's own case, of a database that struggles and recovers. README.md warns only of jobs that have resumed from `blocking`, which gave the same wait.
2. **Small, regular changes of the ceiling can walk the target down to 1.** `max_threads` and the target are 32, and jobs of 500 ms are backed up. Set the ceiling to 31 and 32 in turn, every 5 s. Each trial is dropped without going back, as the ticket asks, so the target goes 31, 28, 25 and on down to 1, up again, and down again. In 400 s, 10,634 jobs finished, against 25,432 with the ceiling left alone. README.md warns only of a change in every interval.
3. **A held ceiling reads as if it hadn't been set.** This is the open question in NOTES.md. With 8 jobs running, `stats().ceiling` is still 8 after `set_ceiling(2)`, and the statistics don't give the 2. So `set_ceiling(stats().ceiling - 1)`, which is meant to back off further, raises it from 2 to 7.
4. **A job that submits a large job is stopped, and not refused.** With `STET_MEMORY=100M` and nothing else in use, a handler that submits a job of 55 MB is stopped at that call, since it has to be copied. It counts as `panicked`, and never sees `:low_memory`. One of 45 MB is accepted, and so is one of 65 MB from `body`.
5. **A panic in `body` loses the waiting jobs,** as README.md says. With 100 accepted, the program ended and `hand_back` was never called. SPEC.md makes no such exception.

### Also tried, with nothing wrong
- **The ceiling:** the smallest and largest Ints, lowering it just before a shutdown, and switching between 1 and 254 under 50,000 blocking jobs. Each job ran once, and no thread was reported as refused.
- **Settings:** every duration at `forever`, a sample interval and idle timeout of 1 µs, 254 threads, and a single core.
- **Bad jobs:** ones that overflow the stack, panic in a child task inside `blocking`, or run out of memory in the handler, a child task, `blocking` or their own `tasks.isolated`. None ran twice, and the counts added up.
- **Large jobs from `body`:** those of 75% to 99% of the memory limit were refused and came back.
- **Others:** `blocking` from `body` while jobs run, and SIGTERM inside `sockets.until_signal` followed by a second run.

### What's called proved
I read each sentence of that part of README.md against its claims. In a scratch copy, all 287 claims were still proved with three slips at once: a sample with a late start never reached the controller, every change of target was recorded as a stall, and the supervisor always said that there was memory. Six tests failed, so README.md now lists those jobs as only tested. It also says that the proofs promise nothing about how soon a job starts, or that the target is a good one.

## 2027-01-07, a second look, at 3b45d73
I found three more bugs, and three more gaps for the owner to decide. The code is the same as in the review above, whose findings I didn't try again. I ran everything from a program that had added the package, on four cores. Settings are the defaults unless they're given, and jobs sleep without saying that they're blocked, unless `blocking` is named.

### Bug 3: the pool lowers its own target below its long jobs, and then starts nothing for 17 minutes
**Input.** `initial_threads` is 4. Submit these at once, in this order:
1. 5,000 jobs of 10 ms, which take the target up to 64.
2. 30 jobs of an hour.
3. 20,000 jobs that share four cores. By a test's clock, each takes 2 ms, or n/4 times that if n > 4 of them are running.

**Right answer.** The short jobs should be done in seconds, as 34 threads are free for them. With the target fixed at 64, they take 10 s. README.md says of a move that doesn't help that it "is taken back", and this one stopped all work.

**What it did.** By a test's clock, the queue took 1,286 s to empty. The target went 64, 56, 40, 20, and at 20 no job could start. That trial was never taken back. The target crept up to 31 by eleven stalls, each twice as long as the last, which is 17 minutes. Then it went round 28, 29, 30, 31 again and again.

On real threads, with `initial_threads` of 64 in place of step 1 and jobs that compute for about 0.2 ms, 22,000 finished a second at first. Then none did for the rest of the minute that I watched, and the 34 idle workers retired:

```text
target 40 -> 20: going further, as 21102.9 jobs/s at 40 won over 22288.3 jobs/s at 56, since 56 threads needed 23916.6
target 20 -> 21: jobs are waiting and none is finishing
```

Jobs that only sleep can do it too. At a target of 64, with 62 jobs of an hour ahead of 20,000 of 10 ms, the queue took 2,546 s, where the two free threads need 100 s. This is related to bug 1, but needs no stall or failed trial first, so try a cure on both.

### Bug 4: under a small memory limit, the pool's own threads use it up, and no job runs again
**Input.** `STET_MEMORY` is 30M, and `max_threads` is 254. Submit 2,000 jobs of two Ints, each of which sleeps for 100 ms inside `blocking` and allocates nothing. The program uses 0.3 MB before that.

**Right answer.** All of them complete, as they do in 3.2 s under the same limit with `max_threads` of 64. README.md says that when memory is short, "accepted jobs go on running", unless the rest of the program or a handler holds it. Here neither holds any.

**What it did.** It started 254 workers, and then stopped starting jobs. After 120 s, about 1,300 were waiting and none was running, in all of three runs. Over 200 workers were still there, long after `idle_timeout`, and 35 MB was in use. The jobs came back only at shutdown. `submit` refused with `:low_memory`, and a second `run` refused all of its 2,000 jobs. With 24M and 20,000 jobs that sleep without `blocking`, the climb to 254 did the same.

Larger limits can suffer too. Have each of 4,000 jobs make 150 texts, of 1 + i² bytes and 1.1 MB in all, and then block for 100 ms. With 128M and 254 threads, that took 27 or 28 s in all of five runs, against 6.4 s with 64 threads. Each second that I looked, 115 MB was in use and no job was under way. With 64M and the default settings, two runs in eight took 19 s and 37 s, and the rest about 6.4 s.

### Bug 5: a job that panics in a `locked port` ends the program, and loses every waiting job
**Input.** A tally is behind a `locked port`, as README.md asks of any state that `handle` changes, and has the method `fn Tally.divide(edit self, by: Int) { @n += 100 / by }`. Submit 4 jobs of 100 ms, one whose handler calls that with 0, and 100 more of 100 ms.

**Right answer.** One job counts as `panicked`, and the other 104 complete. README.md says of `handle` that "a panic in it ends only that job", and names only a panic in `body` as losing jobs. It's Stet's rule that a panic in a shared edit ends the program, so it may be the promise that has to change.

**What it did.** The program ended with code 101. `hand_back` was never called, and the waiting jobs were lost.

### For the owner to decide
6. **After SIGTERM, one slow job can keep the waiting ones from being saved.** Put `run` inside `sockets.until_signal` with a grace of 60 s, and have `hand_back` call `io.save`. One job computes for 7 s, 100 are waiting, and the signal comes at 0.5 s. `hand_back` gets the 100, but its save fails with "it was stopped", since its 5 s were spent waiting for that job. A job of 2 s does no harm, and `tasks.uncanceled` around the save cures it. NOTES.md has the rule, but README.md doesn't warn of it.
7. **A few slow jobs among quick ones can keep the pool far too small.** Submit 20,000 jobs, of which a random one in 20 sleeps for 1 s and the rest for 10 ms. Every added thread would help, and 64 take 18 s. From a target of 4, eight seeds took 41 to 107 s by a test's clock, and in three the target never passed 24. One run on real threads took 69 s. The same work in even jobs of 60 ms takes 22 s. README.md says that it climbs "despite noise", but not how soon.
8. **Refused threads push everything else out of the history.** With `ulimit -n 40` and 2,000 jobs that block for 100 ms, every job ran. But 1,379 refusals made 2,758 of the 2,793 entries. At two entries every 10 ms, the default 10,000 cover just 50 s of such trouble, and lose what led up to it.

### Also tried, with nothing wrong
- **A server:** `http.serve` inside `body`, with eight clients whose requests submit jobs, and then SIGTERM. Of 200 jobs, 40 completed and 160 came back.
- **Repeats:** 2,000 runs of one pool, with `idle_timeout` and `late_after` of 1 ms, half of them shut down while busy. The counts added up, and no memory or files piled up.
- **Jobs:** 100,000 that panic, a tree of 2 million that submit each other, ones that recurse 50,000 deep, print to a pipe, or call `cores.map` or `tasks.cancel_siblings`.
- **Memory:** repeated floods of jobs that own 200 bytes to 10 MB, from `body` or from a job, under limits of 20M and 100M. None was lost, and the memory came back.
