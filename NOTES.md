# Notes

## Rules that must always hold
1. Every job that the pool accepts reaches my handler exactly once, or is handed back at shutdown, even when memory is short. A job that it refuses comes back at once, unchanged. A crash is no shutdown, and loses the waiting jobs: that's a panic in `body`, or one in a job while it's changing shared state.
2. There are never more workers than my ceiling, stand-ins included. No job starts while as many are under way as the ceiling that I last set, and only a late job starts beyond the target.
3. The pool never grows while nothing is waiting.
4. Given the same measurements, the controller makes the same choices.
5. While the pool is running, and has memory and room under its ceiling, my job isn't left waiting if it's late or there's room under the target. A worker that says it's blocked leaves room there, and a target that has fallen below my long jobs holds up the others only briefly.
6. The history explains every change in the pool's size or its ceiling, and a rate that it says was needed is the one that the controller went by.
7. Submitting a job is cheap: it never waits for a worker or for memory, and never starts a thread.
8. Whatever the pool gives me to read, whether statistics, settings, history or a refusal, can be printed and logged by a program that has added the package.
9. The pool's own memory, whether for threads or for jobs that have gone, never stops my accepted jobs for good.

## Other rules
These are the ones that neither SPEC.md nor README.md gives.

Jobs and shutdown:
- A job whose handler was never called goes back to wait, ahead of younger jobs, even if that puts the queue over `max_waiting`. Its worker tries again after 10 ms, even if the job is late. Its wait still runs from when it was accepted, and `waits` and `started_late` count only the start that reached its handler.
- When a blocked job resumes, it goes on at once, even over the target.
- `hand_back` is called after the last running job ends. So a job that waits for a queued one needs a time limit, or it holds up the shutdown.
- A task in `wait_until_idle` also returns true once the shutdown has handed back the last waiting jobs.

Workers:
- A pool starts with no workers, even below `min_threads`. Idle workers retire without lowering the target.
- Lateness adds one worker for a job at most. Nothing spins while a job waits to become late, and an idle pool doesn't wake for `late_after`.
- If the system refuses a worker's thread, the jobs go on waiting, and the pool tries again every 10 ms. If it refuses the supervisor's, `run` fails with `NoThreads`.
- A worker that's kept back for memory has no entry in the history, and costs a submit nothing.
- A ceiling that's set below the number of workers wakes all the idle ones, so those that stay begin their `idle_timeout` again. A ceiling that's set while one is held replaces the number that it was coming down to, which is `from` in the new entry.

Measuring:
- The controller ignores an interval that ends with too little memory to start a job, even if a late job started in it.
- Unless a late job started beyond the target in it, it also ignores one that ends with the queue empty, or in which the queue was ever empty and refused no job for being full. So a pool that empties its queue in every interval can keep its target, even if more threads would empty it sooner.
- A late job's start beyond the target counts for the controller even if the job then goes back to the queue. It never lowers the target, and the count of samples without a finished job begins again from zero.
- A worker that leaves to lower the ceiling has the controller drop its measurement, as a new ceiling does. Either way, that interval still counts toward a stall, and the target still follows its late jobs.
- The history says what rate more threads needed just when the smaller count won and its rate, as measured, was no higher. Rates are rounded only for printing, to the nearest tenth. So two that read the same may not be tied, and a rate that fell just short may read the same as the one needed.

Stalls:
- It's no stall while the jobs under way fill the ceiling, or the target and the blocked jobs do. The count goes on, so one can come as soon as there's room.
- Jobs are finishing in *quick succession* if some did in each of the last five samples, or they were last seen to outnumber the threads in one. If so when the controller lowers the target, five samples without one make a stall until a job starts, whatever it had learned from earlier jobs.
- The limits of 30 and 600 samples apply only once the target is below the running jobs. Long jobs that just fill it make an ordinary stall. A pool whose slow jobs take over 600 samples to come down to a trial's target keeps the larger one.
- Each sample that raises the target for a stall has an entry of its own. It says that none is finishing, even if long jobs are ending and none has been let start.
