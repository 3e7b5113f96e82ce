# Notes

## Open questions
- **Does the ceiling count the pool's supervisor?** We take it to count the threads that run jobs, stand-ins included. The pool also has one supervisor thread, which runs no jobs, so that it goes on sampling while every worker is stuck.
- **How long is the history?** We keep the latest 10,000 entries by default, since a busy pool adds a few each second for as long as it runs. Entries are numbered, so a reader can tell when some are gone.
- **Does shutdown finish the waiting jobs?** We take it that it doesn't: running jobs finish, and waiting ones are handed back. A caller who wants them all run waits for that first.
- **Is a panic in `body` a shutdown?** We take it to be a crash: it ends the program, as a panic in `main` does, and no job is handed back. A caller can turn it into a failure with `tasks.isolated`. `run` could do that for everyone, but would then have a new way to fail.
- **Do jobs have to start oldest first?** The spec doesn't say, but the README and `run` promise it, so we keep to it. Letting each worker take 256 quick jobs at a time would cut about a fifth off the time of bench/server.stet.

## Rules that must always hold
1. Every job that the pool accepts runs exactly once, or is handed back at shutdown. A job that it refuses comes back at once.
2. There are never more workers than my ceiling, stand-ins included.
3. The pool never grows while nothing is waiting.
4. Given the same measurements, the controller makes the same choices.
5. My job isn't left waiting while the pool has room to run it, and a worker that says it's blocked leaves room.
6. The history explains every change in the pool's size.
7. Submitting a job is cheap: it never waits for a worker, and never starts a thread.

## Other rules
- A pool starts with no workers, even below `min_threads`, since it never grows while nothing is waiting.
- A job whose handler panics, or is stopped for lack of memory, counts as run. It isn't retried or handed back, and `stats` counts it as `panicked`.
- A cancel or a deadline around `run` closes the pool and ends the running jobs' waits. `hand_back` can wait until 5 s after it. A failure of `body` cancels nothing.
- `hand_back` is called after the last running job ends. So a job that waits for a queued one needs a time limit, or it holds up the shutdown.
- When a blocked job resumes, it goes on at once, even over the target. No new job starts until the pool is back under it.
- The controller ignores any interval that ends with the queue empty, or in which it was ever empty and no job was refused for lack of room. The target stays as it is while the pool is idle, though the workers retire.
- If the system refuses a worker's thread, the history says so, the jobs go on waiting, and the pool tries again every 10 ms. If it refuses the supervisor's, `run` fails with `NoThreads`.
- A task in `wait_until_idle` also returns true once the shutdown has handed back the last waiting jobs.
- A pool can be run again after it has shut down, and keeps its target, counts and history.
