// Which of the ways that a shared pool's worker can end count as a failed try.
import tasks
import upstream/workers
import ./endings { interrupt_after, interruptions }
import ./helpers { night, output_of }
import ./numbered_jobs { Renders }

with Renders = workers.new()

type Trouble = interrupted | stuck

// Draws one row, and fails once it's canceled.
fn work_until_interrupted() {
  workers.work(Renders, (_, _, rows) => {
    rows = (rows else 0) + 1
    _ = tasks.sleep(forever)
    fail Trouble.interrupted
  })
}

test "workers that are canceled use up no tries, even if the cancel makes `advance` fail" {
  ending = each(interruptions)
  sofa = Renders.submit([[0]], night)
  for _ in 0..5 { interrupt_after(1s, ending, work_until_interrupted) }

  results = tasks.cancel_when(
    () => workers.wait(Renders, sofa),
    () => workers.work(Renders, (_, _, rows) => rows else 0),
  )

  expect results.map(output_of) == [5]
}
