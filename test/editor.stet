// An editor waits for a million pictures, one after another. A shared pool keeps nothing for a
// request that has left, so the process mustn't grow.
import runtime
import tasks
import upstream/workers

const requests = 1_000_000

// To keep even one Int for each request would take twice this.
const allowed_growth = 4 * requests

locked port Renders = workers.SharedPool<Int, Int, Int>

fn resident_bytes() -> Int {
  _ = tasks.sleep(50ms)  // The figure comes from a sample, which has to be a new one.
  runtime.read(:resident) else panic("this machine doesn't report a process's memory")
}

fn ask() {
  before = resident_bytes()
  for product in 0..requests { _ = workers.wait(Renders, Renders.submit([[product]], 0)) }
  growth = resident_bytes() - before
  Console.print("{requests} requests left {growth} bytes behind.")
  if growth > allowed_growth { panic("the pool kept something for requests that have left") }
}

fn main() {
  with Renders = workers.new() {
    tasks.cancel_when(ask, () => workers.work(Renders, (product, _, _) => product))
  }
}
