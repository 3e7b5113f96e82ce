// One job among 105 would divide by zero while it changes a shared tally. The argument says how
// the handler makes that change. It prints what became of the jobs, if it gets that far.
import pool { Settings }
import shared_state { SharedState }
import tasks

data Job { divisor: Int, takes: Duration }

locked port Jobs = pool.Pool<Job>

data Tally { jobs: Int = 0, total: Int = 0 }

fn Tally.add(edit self, amount: Int) { (@jobs, @total) = (@jobs + 1, @total + amount) }

fn Tally.add_share(edit self, divisor: Int) {
  @jobs += 1
  @total += 100 / divisor
}

fn Tally.all(self) -> Tally { self }

locked port Plain = Tally { add, add_share, all }
locked port Drafted = SharedState<Tally>

// README.md advises the first two, and warns of the last.
type Way = in_a_draft | beforehand | in_the_method

fn handle(job: Job, way: Way) {
  _ = tasks.sleep(job.takes)
  match way {
    :in_a_draft => shared_state.change(Drafted, (tally, _) => tally.add_share(job.divisor))
    :beforehand => Plain.add(100 / job.divisor)
    :in_the_method => Plain.add_share(job.divisor)
  }
}

fn submit_all() {
  for id in 0..105 {
    Jobs.submit(
      if id == 4 { Job { divisor: 0, takes: 0s } } else { Job { divisor: 50, takes: 100ms } }
    )
  }

  _ = pool.wait_until_idle(Jobs, 60s)
}

fn main() {
  [name] = Env.args().map(arg => arg.text()) else panic("wrong arguments")
  way = Way.from_name(name) else panic("there's no such way")
  with Jobs = pool.Pool<Job>.new(Settings { initial_threads: 4 }),
      Plain = Tally {},
      Drafted = shared_state.new(Tally {}) {
    pool.run(Jobs, handle: job => handle(job, way), hand_back: _ => {}, body: submit_all)
    tally = if way is :in_a_draft {
      shared_state.read(Drafted, tally => tally)
    } else {
      Plain.all()
    }

    stats = Jobs.stats()
    Console.print("{stats.completed} completed, {stats.panicked} panicked, {tally}")
  }
}
