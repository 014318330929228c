// These look at a shared pool's own fields, where no call would show that something was left.
import sim

locked port Renders = SharedPool<Int, Int, Int>

with Renders = new()

fn advance(product: Int, _input: Frozen<Int>?, edit _progress: Int?) -> Int? {
  _ = tasks.sleep(10ms)
  product
}

fn expect_nothing_kept() {
  expect Renders.job_count() == 0
  expect Renders.pool.request_count() == 0
  expect Renders.waiters.size() == 0
  expect Renders.rooms.size == 0
  expect Renders.ending.is_empty()
}

test "nothing is kept for an editor's requests, one after another" {
  tasks.cancel_when(
    () => {
      for product in 0..100 { _ = wait(Renders, Renders.submit([[product]], 0)) }
    },
    () => work(Renders, advance),
  )

  expect_nothing_kept()
}

data Unreadable {}

type Departure = finished | failed | canceled | interrupted | stopped

fn end_waits(departure: Departure, request: Request, waits: concurrent fn()) {
  tasks.isolated(() => tasks.cancel_when(waits, () => {
    _ = tasks.sleep(1s)
    match departure {
      :finished => work(Renders, advance)
      :failed => work(Renders, (_, _, _) => fail Unreadable {})
      :canceled => expect Renders.cancel(request)
      :interrupted => {}
      :stopped => panic("a bug that has nothing to do with the pool")
    }
  })) catch tasks.StopReport(_) {}
}

test "nothing is kept for a request, however it leaves and however many wait for it" {
  sim.allow_panics(1)
  departure = each(Departure.all)
  waiters = each(1, 2)
  request = Renders.submit([[7]], 0)
  end_waits(departure, request, () => tasks.each_index(waiters, _ => {
    _ = wait(Renders, request) catch _ {}
  }))

  expect_nothing_kept()
}

test "nothing is kept for a request, however the waits for its next result end" {
  sim.allow_panics(1)
  departure = each(Departure.all)
  waiters = each(1, 2)
  request = Renders.submit([[7]], 0)
  end_waits(departure, request, () => tasks.each_index(waiters, _ => {
    _ = wait_for_next(Renders, request) catch _ {}
  }))

  expect Renders.cancel(request) == (departure is not :canceled)
  expect_nothing_kept()
}

test "nothing is kept for a request that both kinds of wait are waiting on" {
  sim.allow_panics(1)
  departure = each(Departure.all)
  editor = each(0, 1)
  request = Renders.submit([[7]], 0)
  end_waits(departure, request, () => tasks.each_index(2, task => {
    if task == editor {
      _ = wait(Renders, request) catch _ {}
    } else {
      _ = wait_for_next(Renders, request) catch _ {}
    }
  }))

  expect_nothing_kept()
}

test "nothing is kept for a catalog that four uploaders have emptied" {
  catalog = Renders.submit(List.filled_by(1000, product => [product]), 0)
  tasks.cancel_when(
    () => tasks.each_index(4, _ => {
      while wait_for_next(Renders, catalog) is not none {}
    }),
    () => tasks.each_index(3, _ => work(Renders, (product, input, progress) => {
      if product == 10 { fail Unreadable {} }
      advance(product, input, edit progress)
    })),
  )

  expect Renders.cancel(catalog)
  expect_nothing_kept()
}

test "nothing is kept for a worker that's stopped before it can give its run back" {
  sim.allow_panics(1)
  request = Renders.submit([[7]], 0)
  tasks.isolated(() => {
    run = Renders.start(Renders.add_worker()) else return
    expect Renders.cancel(request)
    expect not Renders.checkpoint(run.job)
    panic("a limit could stop it just here")
  }) catch tasks.StopReport(_) {}

  expect_nothing_kept()
}
