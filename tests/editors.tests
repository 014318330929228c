// What `wait` returns, and when it's woken. See stopped_editors.tests for one that's stopped.
import tasks
import upstream/workers
import ./helpers { editor, night }
import ./numbered_jobs { Renders }

with Renders = workers.new()

test "a wait that runs out of time takes its priority back" {
  _ = Renders.submit([[1]], night)
  sofa = Renders.submit([[1, 2]], editor)
  expect tasks.limit_waits(1s, () => workers.wait(Renders, sofa)) fails :interrupted
  expect Renders.priority_of([1]) == night and Renders.job_count() == 1
}

test "canceling a request wakes the task that waits for it" {
  sofa = Renders.submit([[1]], editor)
  _ = tasks.all(
    () => { expect workers.wait(Renders, sofa) fails :request_left },
    () => {
      _ = tasks.sleep(1s)
      Renders.cancel(sofa)
    },
  )
}

test "withdrawing its last unsettled chain wakes the task that waits for a request" {
  sofas = Renders.submit([[1], [2]], editor)
  _ = tasks.all(
    () => { expect workers.wait(Renders, sofas) == [:left, :left] },
    () => {
      for index in 0..2 {
        _ = tasks.sleep(1s)
        expect Renders.withdraw(sofas, index)
      }
    },
  )
}
