# Notes

## Open questions
- **Does the ceiling count the pool's supervisor?** We take it to count the threads that run jobs, stand-ins included. The pool also has one supervisor thread, which runs no jobs, so that it goes on sampling while every worker is stuck.
- **Does shutdown finish the waiting jobs?** We take it that it doesn't: running jobs finish, and waiting ones are handed back. A caller who wants them all run waits for that first.

## Rules that must always hold
1. Every job that the pool accepts runs exactly once, or is handed back at shutdown. A job that it refuses comes back at once.
2. There are never more workers than my ceiling, stand-ins included.
3. The pool never grows while nothing is waiting.
4. Given the same measurements, the controller makes the same choices.
5. My job isn't left waiting while the pool has room to run it, and a worker that says it's blocked leaves room.
6. The history explains every change in the pool's size.
7. Submitting a job is cheap: it never waits for a worker, and never starts a thread.
