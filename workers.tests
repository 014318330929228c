// These look at a shared pool's own fields, where no call would show that something was left.
import sim

locked port Renders = SharedPool<Int, Int, Int>

with Renders = new()

fn advance(product: Int, _input: Frozen<Int>?, edit _progress: Int?) -> Int? {
  _ = tasks.sleep(10ms)
  product
}

fn expect_nothing_kept() {
  expect Renders.job_count() == 0
  expect Renders.pool.request_count() == 0
  expect Renders.awaited.size == 0
  expect Renders.waiters.size() == 0
}

test "nothing is kept for an editor's requests, one after another" {
  tasks.cancel_when(
    () => {
      for product in 0..100 { _ = wait(Renders, Renders.submit([[product]], 0)) }
    },
    () => work(Renders, advance),
  )

  expect_nothing_kept()
}

data Unreadable {}

type Departure = finished | failed | canceled | interrupted | stopped

test "nothing is kept for a request, however it leaves and however many wait for it" {
  sim.allow_panics(1)
  departure = each(Departure.all)
  waiters = each(1, 2)
  request = Renders.submit([[7]], 0)
  tasks.isolated(
    () => tasks.cancel_when(
      () => tasks.each_index(waiters, _ => {
        _ = wait(Renders, request) catch _ {}
      }),
      () => {
        _ = tasks.sleep(1s)
        match departure {
          :finished => work(Renders, advance)
          :failed => work(Renders, (_, _, _) => fail Unreadable {})
          :canceled => expect Renders.cancel(request)
          :interrupted => {}
          :stopped => panic("a bug that has nothing to do with the pool")
        }
      },
    )
  ) catch tasks.StopReport(_) {}

  expect_nothing_kept()
}
