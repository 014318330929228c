// What `wait` returns, and when it's woken. See stopped_editors.tests for one that's stopped.
import cores
import tasks
import upstream { ChainResult }
import upstream/workers
import ./helpers { editor, night }
import ./numbered_jobs { Renders, made, work }

with Renders = workers.new()

test "a wait that runs out of time takes its priority back" {
  _ = Renders.submit([[1]], night)
  sofa = Renders.submit([[1, 2]], editor)
  expect tasks.limit_waits(1s, () => workers.wait(Renders, sofa)) fails :interrupted
  expect Renders.priority_of([1]) == night and Renders.job_count() == 1
}

test "canceling a request wakes the task that waits for it" {
  sofa = Renders.submit([[1]], editor)
  _ = tasks.all(
    () => { expect workers.wait(Renders, sofa) fails :request_left },
    () => {
      _ = tasks.sleep(1s)
      Renders.cancel(sofa)
    },
  )
}

test "withdrawing its last unsettled chain wakes the task that waits for a request" {
  sofas = Renders.submit([[1], [2]], editor)
  _ = tasks.all(
    () => { expect workers.wait(Renders, sofas) == [:left, :left] },
    () => {
      for index in 0..2 {
        _ = tasks.sleep(1s)
        expect Renders.withdraw(sofas, index)
      }
    },
  )
}

test "of two tasks that wait for one request, one collects it and the other hears that it has left" {
  sofa = Renders.submit([[1]], editor)
  simulate(only: [], () => {
    (answers, _) = tasks.all(
      () => cores.map([0, 1], _ => tasks.limit_waits(1h, () => {
        results: List<ChainResult<Int, Int>> = workers.wait(Renders, sofa) catch error {
          expect error == :request_left
          []
        }

        expect not tasks.is_canceled()
        results
      })),
      () => {
        _ = tasks.sleep(1m)
        tasks.limit_waits(1m, work)
      },
    )

    expect answers.flatten() == [made(1)]
  })

  expect Renders.job_count() == 0
}
