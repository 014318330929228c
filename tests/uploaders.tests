// Tasks wait for a shared pool's results one at a time.
import cores
import sim
import tasks
import upstream { ChainResult, Request }
import upstream/workers { NoOutputs, NoResult, wait_for_next }
import ./recorders { History }

locked port Renders = workers.SharedPool<Int, Int, Int>

with Renders = workers.new()

// A job takes a second for each unit of its product's number.
fn work() {
  workers.work(Renders, (product, _, _) => if tasks.sleep(1s * product) is :woke {
    product
  } else {
    none
  })
}

fn made(product: Int) -> ChainResult<Int, Int> { :output(Frozen.of(product)) }

test "each result is taken as soon as it's made, and then there are no more" {
  sim.set_max_delay(0ms)
  start = Clock.monotonic()
  catalog = Renders.submit([[1], [2], [1]], 0)
  tasks.cancel_when(() => {
    for (index, product, time) in [(0, 1, 1s), (2, 1, 1s), (1, 2, 3s)] {
      expect wait_for_next(Renders, catalog) == (index, made(product))
      expect Clock.monotonic() - start == time
    }
  }, work)

  for _ in 0..2 { expect wait_for_next(Renders, catalog) is none }
  expect workers.wait(Renders, catalog) == [:left, :left, :left]
  expect wait_for_next(Renders, Renders.submit([], 0)) is none
}

test "a timeout leaves the request live, and a withdrawal wakes the task that waits for all of it" {
  catalog = Renders.submit([[1], [2]], 0)
  expect tasks.limit_waits(1s, () => wait_for_next(Renders, catalog)) fails :interrupted
  expect Renders.waiting_for(catalog)?.size == 2 and Renders.job_count() == 2
  _ = tasks.all(
    () => { expect workers.wait(Renders, catalog) == [made(1), :left] },
    () => {
      tasks.limit_waits(2s, work)
      expect Renders.withdraw(catalog, 1)
    },
  )

  expect wait_for_next(Renders, catalog) fails :request_left
}

test "a task that's already canceled takes nothing, but still hears that there are no more" {
  catalog = Renders.submit([[1]], 0)
  tasks.limit_waits(2s, () => {
    work()
    expect wait_for_next(Renders, catalog) fails :interrupted
    expect Renders.take_next(catalog) == (0, made(1))
    expect wait_for_next(Renders, catalog) is none
  })
}

// Makes a change while three uploaders wait, which has to wake them all.
fn expect_to_wake(uploader: concurrent fn(), change: concurrent fn()) {
  simulate(only: [], () => cores.each(4, index => tasks.limit_waits(1h, () => {
    if index == 0 {
      _ = tasks.sleep(1m)
      change()
    } else {
      uploader()
    }

    expect not tasks.is_canceled()
  })))
}

fn expect_no_more(request: Request) {
  next = wait_for_next(Renders, request) catch error { panic("{error}") }
  expect next is none
}

test "all the uploaders hear that the last chain was withdrawn, even if the request then leaves" {
  catalog = Renders.submit([[1]], 0)
  then_leaves = each(false, true)
  expect_to_wake(
    () => expect_no_more(catalog),
    () => {
      expect Renders.withdraw(catalog, 0)
      if then_leaves {
        expect Renders.cancel(catalog)
        expect wait_for_next(Renders, catalog) fails :request_left
      }
    },
  )
}

test "all the uploaders fail if the request is canceled, or a wait for all of it runs out of time" {
  catalog = Renders.submit([[1]], 0)
  is_timeout = each(false, true)
  expect_to_wake(
    () => { expect wait_for_next(Renders, catalog) fails :request_left },
    () => {
      if is_timeout {
        expect tasks.limit_waits(1s, () => workers.wait(Renders, catalog)) fails :interrupted
      } else {
        expect Renders.cancel(catalog)
      }
    },
  )
}

type Product = Int where 0 <= it <= 3
type Products = List<Product> where it.size <= 6
type Seconds = Int where 1 <= it <= 4

type Caller =
  | patient
  | impatient(Seconds)
  | takes_after(Seconds)
  | withdraws_after(Seconds, Product)

type Callers = List<Caller> where it.size <= 3

locked port Departures = History<Int> { add, all }

with Departures = History {}

fn save(products: Products, taken: (Size, ChainResult<Int, Int>)) {
  expect taken.1 == made(products[taken.0])
  Departures.add(taken.0)
}

// Returns whether it heard in time that there are no more.
fn upload_for(time: Duration, catalog: Request, products: Products) -> Bool {
  tasks.limit_waits(time, () => {
    while wait_for_next(Renders, catalog) is some(taken) { save(products, taken) }
    not tasks.is_canceled()
  }) catch error {
    expect error == :interrupted
    false
  }
}

fn act(caller: Caller, catalog: Request, products: Products) {
  match caller {
    :patient => expect upload_for(1h, catalog, products)
    :impatient(seconds) => while not upload_for(1s * seconds, catalog, products) {}
    :takes_after(seconds) => {
      _ = tasks.sleep(1s * seconds)
      if Renders.take_next(catalog) is some(taken) { save(products, taken) }
    }
    :withdraws_after(seconds, index) => {
      _ = tasks.sleep(1s * seconds)
      if Renders.withdraw(catalog, index) { Departures.add(index) }
    }
  }
}

test "whoever competes for them, each chain leaves exactly once" (
  products: Products,
  others: Callers,
) {
  sim.set_max_delay(0ms)  // So callers act just as jobs finish.
  catalog = Renders.submit(products.map(product => List.filled(1, Int(product))), 0)
  callers = others + [Caller.patient]
  simulate(
    only: [],
    () => tasks.cancel_when(
      () => cores.each(callers.size, index => act(callers[index], catalog, products)),
      () => tasks.each_index(2, _ => work()),
    ),
  )

  expect Departures.all().sorted() == List.filled_by(products.size, index => index)
  expect Renders.job_count() == 0
  expect Renders.cancel(catalog)
}

test "when one job settles several chains, no uploader sleeps on" {
  catalog = Renders.submit([[1], [1], [1], [99]], 0)
  expect_to_wake(
    () => Departures.add(
      (wait_for_next(Renders, catalog) catch _ { none })?.0 else panic("it got nothing")
    ),
    () => tasks.limit_waits(10s, work),
  )

  expect Departures.all().sorted() == [0, 1, 2]
}

expect not "{NoResult.interrupted}".contains("cancel")
expect "{NoResult.request_left}" == "{NoOutputs.request_left}"
