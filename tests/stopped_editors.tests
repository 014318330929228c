// A panic or a limit stops a whole unit of work, such as a request to a server, and none of its
// code runs afterward. If that was in `wait`, the shared pool has to cancel its request for it.
import sim
import tasks
import upstream/workers
import ./endings { Ending, end_after }
import ./helpers { Step, editor, night }
import ./sliced_jobs { JobStarts, Owners, Renders, Slices, Starts, slice_time, slices, wait, work }

with Renders = workers.new(), Slices = Owners {}, Starts = JobStarts {}

test "an editor who is stopped while waiting takes the priority back" {
  sim.allow_panics(1)
  _ = Renders.submit([[:cutout]], night)
  sofa = Renders.submit([[:cutout, :red]], editor)
  end_after(1s, :panic, () => wait(sofa))
  expect Renders.priority_of([:cutout]) == night
  expect Renders.job_count() == 1
}

data Editor { step: Step, priority: Int, ending: Ending }
type Editors = List<Editor> where it.size <= 6

test "however editors end, a job has the highest priority of those who still wait" (all: Editors) {
  sim.allow_panics(all.size)
  sim.set_max_delay(0ms)
  sofas = all.map(one => Renders.submit([[:cutout, one.step]], one.priority))
  tasks.each_index(all.size, index => {
    end_after(1s * (index + 1), all[index].ending, () => wait(sofas[index]))
    expect Renders.priority_of([:cutout]) == all[index + 1..].map(one => one.priority).max()
  })

  expect Renders.job_count() == 0
}

type Call =
  | set_priority
  | cancel
  | withdraw
  | waiting_for
  | priority_of
  | job_count
  | wait
  | wait_for_next
  | work

test "however a wait ends, the very next call finds that its request has left" {
  sim.allow_panics(1)
  sofa = Renders.submit([[:red]], editor)
  end_after(1s, each(Ending.all), () => wait(sofa))
  match each(Call.all) {
    :set_priority => expect not Renders.set_priority(sofa, night)
    :cancel => expect not Renders.cancel(sofa)
    :withdraw => expect not Renders.withdraw(sofa, 0)
    :waiting_for => expect Renders.waiting_for(sofa) is none
    :priority_of => expect Renders.priority_of([:red]) is none
    :job_count => expect Renders.job_count() == 0
    :wait => expect tasks.limit_waits(1s, () => workers.wait(Renders, sofa)) fails :request_left
    :wait_for_next =>
      expect tasks.limit_waits(1s, () => workers.wait_for_next(Renders, sofa)) fails :request_left
    :work => tasks.limit_waits(1s, () => workers.work(Renders, (_, _, _) => panic("it's unwanted")))
  }
}

test "nothing can be taken from a request whose waiter was stopped" {
  sim.allow_panics(1)
  sim.set_max_delay(0ms)
  catalog = Renders.submit([[:red], [:blue]], night)
  tasks.limit_waits(slice_time * slices + 1ms, work)
  expect Renders.waiting_for(catalog)?.size == 1
  end_after(1s, :panic, () => wait(catalog))
  expect Renders.take_next(catalog) is none
}

test "with no idle worker to notice, a stopped editor's job is dropped at its next checkpoint" {
  sim.allow_panics(1)
  sim.set_max_delay(0ms)
  start = Clock.monotonic()
  catalog = Renders.submit([[:blue]], night)
  sofa = Renders.submit([[:red]], editor)
  tasks.cancel_when(
    () => wait(catalog),
    () => {
      _ = tasks.all(() => end_after(5ms, :panic, () => wait(sofa)), work)
    },
  )

  expect Clock.monotonic() - start == slice_time * (1 + slices)
}
