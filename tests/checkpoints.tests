// Who yields at a checkpoint, and what becomes of the job and its progress.
import cores
import sim
import tasks
import upstream { Wait }
import upstream/workers
import ./helpers { TestPool, drain, editor, finish, last_checkpoint, night, start, submit }
import ./numbered_jobs { Renders }

with Renders = workers.new()

test "a job yields to the editor, and then resumes from its checkpoint ahead of newer jobs" {
  var pool = TestPool.new(1)
  _ = submit(edit pool, [[:blue], [:shadow]], night)
  var blue = start(edit pool)
  expect blue.progress is none
  blue.progress = 40
  _ = submit(edit pool, [[:red]], editor)
  expect last_checkpoint(edit pool, blue) == :yielded

  red = start(edit pool)
  expect red.step == :red and red.progress is none
  finish(edit pool, red)
  resumed = start(edit pool)
  expect resumed.step == :blue and resumed.progress == 40
  finish(edit pool, resumed)
}

test "a job doesn't yield to an equal" {
  var pool = TestPool.new(1)
  older = submit(edit pool, [[:red]], night)
  _ = submit(edit pool, [[:blue]], editor)
  blue = start(edit pool)
  expect pool.set_priority(older, editor)
  expect last_checkpoint(edit pool, blue) == :carried_on
}

test "a running job is shielded by a loan until it's taken back" {
  var pool = TestPool.new(1)
  _ = submit(edit pool, [[:cutout]], night)
  cutout = start(edit pool)
  _ = submit(edit pool, [[:blue]], 5)
  sofa = submit(edit pool, [[:cutout, :red]], editor)
  is_canceled = each(false, true)
  if is_canceled { expect pool.cancel(sofa) }
  expect last_checkpoint(edit pool, cutout) == if is_canceled { :yielded } else { :carried_on }
}

test "nothing yields to a job that an idle worker can take" {
  var pool = TestPool.new(each(2, 1 << 56))
  _ = submit(edit pool, [[:blue]], night)
  blue = start(edit pool)
  _ = submit(edit pool, [[:red]], editor)
  expect last_checkpoint(edit pool, blue) == :carried_on
}

test "one urgent job displaces only one running job" {
  var pool = TestPool.new(2)
  _ = submit(edit pool, [[:blue], [:shadow]], night)
  blue = start(edit pool)
  shadow = start(edit pool)
  _ = submit(edit pool, [[:cutout, :red]], editor)
  expect last_checkpoint(edit pool, blue) == :yielded
  expect last_checkpoint(edit pool, shadow) == :carried_on
}

test "a job that nobody needs is dropped at its checkpoint, with its inputs" {
  var pool = TestPool.new(1)
  sofa = submit(edit pool, [[:cutout, :red]], editor)
  cutout = start(edit pool)
  finish(edit pool, cutout)
  red = start(edit pool)
  expect pool.cancel(sofa)
  expect last_checkpoint(edit pool, red) == :dropped
  expect pool.job_count() == 0 and drain(edit pool).is_empty()
}

test "a checkpoint outlives the request that it was made for, if another needs the job" {
  var pool = TestPool.new(1)
  first = submit(edit pool, [[:cutout]], editor)
  var cutout = start(edit pool)
  cutout.progress = 7
  pool.give_back(cutout)
  _ = submit(edit pool, [[:cutout, :red]], night)
  expect pool.cancel(first)
  resumed = start(edit pool)
  expect resumed.progress == 7
  finish(edit pool, resumed)
}

test "when a worker is taken away, one job yields and doesn't restart" {
  var pool = TestPool.new(2)
  _ = submit(edit pool, [[:blue], [:shadow]], night)
  blue = start(edit pool)
  shadow = start(edit pool)
  pool.workers = 1
  expect last_checkpoint(edit pool, blue) == :yielded
  expect drain(edit pool).is_empty()
  expect last_checkpoint(edit pool, shadow) == :carried_on
}

// A shared pool's three workers reach a checkpoint at the same moment, just after some urgent jobs
// have come. A run ends in a later call than its checkpoint, so the others' can come in between.
fn meet_at_a_checkpoint(
  priorities: [Int],
  urgent_jobs: Size,
  afterward: concurrent fn([Wait<Int>]),
) {
  sim.set_max_delay(0ms)
  requests = List.filled_by(3, product => Renders.submit([[product]], priorities[product]))
  simulate(only: [], () => cores.each(4, core => tasks.limit_waits(19ms, () => {
    if core > 0 {
      return workers.work(Renders, (_, _, _) => {
        _ = tasks.sleep(10ms)
        none
      })
    }

    _ = tasks.sleep(5ms)
    _ = Renders.submit(List.filled_by(urgent_jobs, job => [3 + job]), 9)
    _ = tasks.sleep(10ms)
    afterward(requests.flat_map(request => Renders.waiting_for(request) else []))
  })))
}

test "of equal runs that reach a checkpoint together, one yields for each urgent job" {
  urgent_jobs = each(0..=3)
  meet_at_a_checkpoint([0, 0, 0], urgent_jobs, waits => {
    expect waits.count(job => job.stage is :queued) == urgent_jobs
    expect Renders.end_run.calls.size == urgent_jobs
  })
}

test "of unequal runs that reach a checkpoint together, the least urgent are left waiting" {
  urgent_jobs = each(0..=3)
  meet_at_a_checkpoint([2, 0, 1], urgent_jobs, waits => {
    for job in waits {
      expect (job.stage is :queued) == (job.priority < urgent_jobs)
    }
  })
}
