// Tasks wait for a shared pool's results one at a time.
import sim
import tasks
import upstream { ChainResult, Request }
import upstream/workers { NoOutputs, NoResult, wait_for_next }

locked port Renders = workers.SharedPool<Int, Int, Int>

with Renders = workers.new()

// A job takes a second for each unit of its product's number.
fn work() {
  workers.work(Renders, (product, _, _) => if tasks.sleep(1s * product) is :woke {
    product
  } else {
    none
  })
}

fn made(product: Int) -> ChainResult<Int, Int> { :output(Frozen.of(product)) }

test "each result is taken as soon as it's made, and then there are no more" {
  sim.set_max_delay(0ms)
  start = Clock.monotonic()
  catalog = Renders.submit([[1], [2], [1]], 0)
  tasks.cancel_when(() => {
    for (index, product, time) in [(0, 1, 1s), (2, 1, 1s), (1, 2, 3s)] {
      expect wait_for_next(Renders, catalog) == (index, made(product))
      expect Clock.monotonic() - start == time
    }
  }, work)

  for _ in 0..2 { expect wait_for_next(Renders, catalog) is none }
  expect workers.wait(Renders, catalog) == [:left, :left, :left]
  expect wait_for_next(Renders, Renders.submit([], 0)) is none
}

test "a timeout leaves the request live, and a withdrawal wakes the task that waits for all of it" {
  catalog = Renders.submit([[1], [2]], 0)
  expect tasks.limit_waits(1s, () => wait_for_next(Renders, catalog)) fails :interrupted
  expect Renders.waiting_for(catalog)?.size == 2 and Renders.job_count() == 2
  _ = tasks.all(
    () => { expect workers.wait(Renders, catalog) == [made(1), :left] },
    () => {
      tasks.limit_waits(2s, work)
      expect Renders.withdraw(catalog, 1)
    },
  )

  expect wait_for_next(Renders, catalog) fails :request_left
}

expect not "{NoResult.interrupted}".contains("cancel")
expect "{NoResult.request_left}" == "{NoOutputs.request_left}"
