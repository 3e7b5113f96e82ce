// Claims about the order in which the pool's threads take their steps. The pool's functions take
// the port and the user's code as parameters, whose calls a claim can't name. So each function
// here calls the real one, with a port and with code that have names.
import ./pool

locked port Jobs = pool.Pool<Int>

port User {
  wait()
}

pub fn blocking() {
  // The stand-in is woken before the job starts to wait.
  claim before User.wait() {
    Jobs.block called and after Jobs.block returned some(stand_in) { pool.wake(stand_in) called }
  }

  pool.blocking(Jobs, () => User.wait())
}
