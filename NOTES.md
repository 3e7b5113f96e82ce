# Notes

## Open questions
- **Should a handler that says `take` be allowed?** `handle` now borrows its job, but if the job can be copied, the compiler still accepts one that takes it, and copies the job as the call begins. If that copy doesn't fit, the job counts as `panicked` before the handler's first line. We found no way to refuse such a handler, so we count the copy as part of its call, and README.md warns of it.

## Rules that must always hold
1. Every job that the pool accepts reaches my handler exactly once, or is handed back at shutdown, even when memory is short. A job that it refuses comes back at once, unchanged.
2. There are never more workers than my ceiling, stand-ins included.
3. The pool never grows while nothing is waiting.
4. Given the same measurements, the controller makes the same choices.
5. My job isn't left waiting while the pool has room and memory to run it, and a worker that says it's blocked leaves room.
6. The history explains every change in the pool's size.
7. Submitting a job is cheap: it never waits for a worker or for memory, and never starts a thread.

## Other rules
- Jobs start oldest first.
- A stall raises the target by one, and needn't start a job.
- The ceiling counts the threads that run jobs, stand-ins included, and not the supervisor.
- The history keeps the latest 10,000 entries by default. They're numbered, so a reader can tell when some are gone.
- Shutdown lets the running jobs finish, and hands the waiting ones back.
- A panic in `body` is a crash, and not a shutdown. It ends the program, and no job is handed back.
- The last worker that's awake spins for up to `max_spin` before it sleeps. At zero it sleeps at once, and a negative one is ruled out.
- A pool starts with no workers, even below `min_threads`, since it never grows while nothing is waiting.
- `panicked` counts just the jobs whose handler was called and didn't return, because of a panic or for lack of memory. They aren't retried or handed back.
- A job whose handler was never called goes on waiting, ahead of younger jobs, even if that puts the queue over `max_waiting`. Nothing spins meanwhile.
- When memory is short, `submit` refuses the job with `:low_memory`, even if the queue is full too, and that's no reason to add threads. `max_waiting` has no default.
- The controller ignores an interval that ends with too little memory to start a job, so waiting for memory is no stall.
- A cancel or a deadline around `run` closes the pool and ends the running jobs' waits. `hand_back` can wait until 5 s after it. A failure of `body` cancels nothing.
- `hand_back` is called after the last running job ends. So a job that waits for a queued one needs a time limit, or it holds up the shutdown.
- When a blocked job resumes, it goes on at once, even over the target. No new job starts until the pool is back under it.
- The controller ignores any interval that ends with the queue empty, or in which it was ever empty and no job was refused by a full queue. So a pool whose queue refuses nothing, and is emptied in every interval, keeps its target, even if more threads would empty it sooner. The target stays as it is while the pool is idle, though the workers retire.
- If the system refuses a worker's thread, the history says so, the jobs go on waiting, and the pool tries again every 10 ms. If it refuses the supervisor's, `run` fails with `NoThreads`.
- A task in `wait_until_idle` also returns true once the shutdown has handed back the last waiting jobs.
- A pool can be run again after it has shut down, and keeps its target, counts and history.
