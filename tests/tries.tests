// Which of the ways that a shared pool's worker can end count as a failed try.
import sim
import tasks
import upstream/workers
import ./endings { end_after, interrupt_after, interruptions }
import ./helpers { night, output_of }
import ./numbered_jobs { Renders, failed, made }

with Renders = workers.new()

type Trouble = interrupted | stuck

// Draws one row, and fails once it's canceled.
fn work_until_interrupted() {
  workers.work(Renders, (_, _, rows) => {
    rows = (rows else 0) + 1
    _ = tasks.sleep(forever)
    fail Trouble.interrupted
  })
}

test "workers that are canceled use up no tries, even if the cancel makes `advance` fail" {
  ending = each(interruptions)
  sofa = Renders.submit([[0]], night)
  for _ in 0..5 { interrupt_after(1s, ending, work_until_interrupted) }

  results = tasks.cancel_when(
    () => workers.wait(Renders, sofa),
    () => workers.work(Renders, (_, _, rows) => rows else 0),
  )

  expect results.map(output_of) == [5]
}

// Job 1 waits for an hour, and fails if that's cut short.
fn work_until_stuck(own_limit: Duration) {
  workers.work(Renders, (product, _, _) => {
    if product == 1 and tasks.limit_waits(own_limit, () => tasks.sleep(1h)) is not :woke {
      fail Trouble.stuck
    }

    product
  })
}

test "a job that hangs until its worker's deadline uses no try, unless it has a limit of its own" {
  sim.set_max_delay(0ms)
  catalog = Renders.submit([[1], [2]], night)
  for _ in 0..5 {
    interrupt_after(10ms, :deadline, () => work_until_stuck(forever))
  }

  expect Renders.waiting_for(catalog)?.map(job => job.stage) == [:queued, :queued]
  interrupt_after(10ms, :deadline, () => work_until_stuck(1ms))
  expect Renders.collect(catalog) == [failed(1, :error("stuck")), made(2)]
}

test "a stop counts against the job of every worker in that unit of work" {
  sim.allow_panics(3)
  sim.set_max_delay(0ms)
  catalog = Renders.submit([[1], [2]], night)
  for _ in 0..3 {
    tasks.isolated(() => tasks.each_index(2, _ => workers.work(Renders, (product, _, _) => {
      _ = tasks.sleep(if product == 1 { 5ms } else { 1s })
      if product == 1 { panic("a bug in the decoder") }
      product
    }))) catch tasks.StopReport(_) {}
  }

  expect Renders.collect(catalog) == [failed(1, :worker_stopped), failed(2, :worker_stopped)]
}

test "a stop counts even if the worker had already been canceled" {
  sim.allow_panics(3)
  ending = each(interruptions)
  sofa = Renders.submit([[1]], night)
  for _ in 0..3 {
    end_after(10ms, ending, () => workers.work(Renders, (product, _, _) => {
      if tasks.sleep(1h) is not :woke { panic("a bug in the job's way of giving up") }
      product
    }))
  }

  expect Renders.collect(sofa) == [failed(1, :worker_stopped)]
}
