// A panic or a limit stops a whole unit of work, such as a request to a server, and none of its
// code runs afterward. The shared pool has to go on without it.
import sim
import tasks
import upstream/workers
import ./helpers { Chain, Step, editor, night }

locked port Renders = workers.SharedPool<Step, Int, Chain>

with Renders = workers.new()

// Runs `f` as a unit of work, in which another task panics unless `f` returns in time.
fn stop_after(time: Duration, f: concurrent fn()) {
  tasks.isolated(() => tasks.cancel_when(f, () => {
    if tasks.sleep(time) is :woke { panic("a bug that has nothing to do with the pool") }
  })) catch tasks.StopReport(_) {}
}

fn ask(chain: Chain, priority: Int) {
  outputs = workers.wait(Renders, Renders.submit([chain], priority)) catch error {
    panic("{error}")
  }

  expect outputs[0].value == chain
}

test "an editor who is stopped while waiting takes the priority back" {
  sim.allow_panics(1)
  _ = Renders.submit([[:cutout]], night)
  stop_after(1s, () => ask([:cutout, :red], editor))
  expect Renders.priority_of([:cutout]) == night
  expect Renders.job_count() == 1
}
