# Notes

## Open questions
- **How brief must a hold-up be when all my jobs are slow?** Trying fewer threads means starting nothing until some jobs have ended. With a limit of 3 s on that, a pool of jobs that compute for a few seconds each couldn't climb down from 40 threads. So when the controller lowers the target and jobs weren't finishing in quick succession, the limit is 600 samples, which is a minute by default. Otherwise it's 30 samples. A pool whose jobs take over a minute to come down to a trial's target keeps the larger one.

## Rules that must always hold
1. Every job that the pool accepts reaches my handler exactly once, or is handed back at shutdown, even when memory is short. A job that it refuses comes back at once, unchanged. A crash is no shutdown, and loses the waiting jobs: that's a panic in `body`, or one in a job while it's changing shared state.
2. There are never more workers than my ceiling, stand-ins included. No job starts while as many are under way as the ceiling that I last set.
3. The pool never grows while nothing is waiting.
4. Given the same measurements, the controller makes the same choices.
5. My job isn't left waiting while the pool has room and memory to run it, and a worker that says it's blocked leaves room.
6. The history explains every change in the pool's size or its ceiling, and a rate that it says was needed is the one that the controller went by.
7. Submitting a job is cheap: it never waits for a worker or for memory, and never starts a thread.
8. A late job isn't left waiting while the pool is running, has memory, and has fewer jobs under way than its ceiling. A job that isn't late never starts beyond the target.
9. Whatever the pool gives me to read, whether statistics, settings, history or a refusal, can be printed and logged by a program that has added the package.
10. The pool's own memory, whether for threads or for jobs that have gone, never stops my accepted jobs for good.
11. Given memory and room under the ceiling, a target that has fallen below my long jobs holds up the others only briefly.

## Other rules
- Jobs start oldest first, late or not, and whenever the ceiling is set.
- A job's wait runs from when it's accepted until it starts, and it's late once that's `late_after` or longer. A job that goes back to the queue keeps its first time. Without the setting no job is late, and a value under 1 ms is ruled out.
- A job starts as it becomes late, even beyond the target, on an idle worker if there is one. Nothing spins for that, and an idle pool doesn't wake for it.
- Lateness adds one worker for a job at most, and none while there's too little memory to start it. While a late job lacks memory, the pool looks again every 10 ms.
- If a late job started beyond the target in an interval, the controller drops its measurement and any trial, without going back, and counts toward a stall from zero. If jobs are waiting at its end, the target rises to one more than those running unblocked, but never falls, more than doubles or passes the ceiling. A start counts for this even if the job then goes back to the queue, and the number of samples that make a stall stays as it was.
- `waits` and `started_late` count each job once, by the start that reached its handler. So `waits` always adds up to the running, blocked, completed and panicked jobs.
- A handler may say `take`, and its copy of the job counts as part of its call.
- It's no stall while the jobs under way fill the ceiling, or the target and the blocked jobs do. The count goes on, so one can come as soon as there's room.
- Jobs are finishing in *quick succession* if some did in each of the last five samples, or they were last seen to outnumber the threads in one. If so when the controller lowers the target, five samples without one make a stall until a job starts, whatever it had learned from earlier jobs.
- Stalls that start a job come further and further apart, unless the target is left below the running jobs again, when rule 11 wins. Long jobs that just fill the target make an ordinary stall.
- Each sample that raises the target for a stall has an entry of its own. It says that none is finishing, even if long jobs are ending and none has been let start.
- The ceiling counts the threads that run jobs, stand-ins included, and not the supervisor.
- The ceiling starts as `max_threads`, and can be set from `min_threads` to `max_threads` at any time. Any other number is refused. Neither that nor the number that was last set changes anything.
- A target above a new ceiling falls to it, in the same history entry. A higher ceiling leaves the target alone, and starts the jobs that only the old one held back.
- A ceiling that's set below the number of workers is *held* at that number until they leave, since rule 2 has no exception. Meanwhile each worker leaves as soon as it has no job, with an entry of its own. The idle ones are all woken for that, so those that stay begin their `idle_timeout` again. A new ceiling replaces the one that it was coming down to, which is the old one in the new entry.
- When the ceiling changes, the controller drops its measurement and any trial, without going back, and doesn't measure that interval. It does so again when a worker leaves to lower the ceiling. It still counts toward a stall, and follows late jobs.
- The history keeps the latest 10,000 entries by default. They're numbered, so a reader can tell when some are gone.
- An entry says what more threads needed just when the smaller count won and its rate, as measured, was no higher. Rates are rounded only for printing, to the nearest tenth. So two that read the same may not be tied, and a rate that fell just short may read the same as the one needed.
- Shutdown lets the running jobs finish, and hands the waiting ones back.
- A panic in the handler ends only its job, unless it's in an `edit self` method of a `locked port`, or inside `atomic`. The pool can't prevent that from ending the program, so it's a crash, like a panic in `body`, and no job is handed back.
- The last worker that's awake spins for up to `max_spin` before it sleeps. At zero it sleeps at once, and a negative one is ruled out.
- A pool starts with no workers, even below `min_threads`, since it never grows while nothing is waiting.
- `panicked` counts just the jobs whose handler was called and didn't return, because of a panic or for lack of memory. They aren't retried or handed back.
- A job whose handler was never called goes on waiting, ahead of younger jobs, even if that puts the queue over `max_waiting`. Nothing spins meanwhile: its worker tries again after 10 ms, even if the job is late.
- A worker that's kept back for memory has no entry in the history, and costs a submit nothing. The target can be above the workers that there's memory for.
- When memory is short, `submit` refuses the job with `:low_memory`, even if the queue is full too, and that's no reason to add threads. `max_waiting` has no default.
- The controller ignores an interval that ends with too little memory to start a job, so waiting for memory is no stall. That holds even if a late job started in it.
- A cancel or a deadline around `run` closes the pool and ends the running jobs' waits. `hand_back` can wait until 5 s after it. A failure of `body` cancels nothing.
- `hand_back` is called after the last running job ends. So a job that waits for a queued one needs a time limit, or it holds up the shutdown.
- When a blocked job resumes, it goes on at once, even over the target. Only late jobs start until the pool is back under it.
- Unless a late job started beyond the target in it, the controller ignores any interval that ends with the queue empty, or in which it was ever empty and no job was refused by a full queue. So a pool whose queue refuses nothing, starts no job late, and is emptied in every interval, keeps its target, even if more threads would empty it sooner. The target stays as it is while the pool is idle, though the workers retire.
- If the system refuses a worker's thread, the history says so, the jobs go on waiting, and the pool tries again every 10 ms. If it refuses the supervisor's, `run` fails with `NoThreads`.
- A task in `wait_until_idle` also returns true once the shutdown has handed back the last waiting jobs.
- A pool can be run again after it has shut down, and keeps its ceiling, target, counts and history.
