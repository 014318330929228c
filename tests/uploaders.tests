// What `wait_for_next` hands over, and what it leaves. See uploader_wakes.tests for when it's
// woken.
import cores
import sim
import tasks
import upstream { ChainResult, Request }
import upstream/workers { NoOutputs, NoResult, wait_for_next }
import ./endings { Ending, end_after }
import ./numbered_jobs { Renders, failed, made, work }
import ./recorders { History }

// The indexes of the chains that have been taken or withdrawn.
locked port Departures = History<Int> { add, all }

with Renders = workers.new(), Departures = History {}

test "each result is taken as soon as it's made, and then there are no more" {
  sim.set_max_delay(0ms)
  start = Clock.monotonic()
  catalog = Renders.submit([[1], [2], [1]], 0)
  tasks.cancel_when(() => {
    for (index, product, time) in [(0, 1, 1s), (2, 1, 1s), (1, 2, 3s)] {
      expect wait_for_next(Renders, catalog) == (index, made(product))
      expect Clock.monotonic() - start == time
    }
  }, work)

  for _ in 0..2 { expect wait_for_next(Renders, catalog) is none }
  expect workers.wait(Renders, catalog) == [:left, :left, :left]
  expect wait_for_next(Renders, Renders.submit([], 0)) is none
}

test "a timeout leaves the request live, and a withdrawal wakes the task that waits for all of it" {
  catalog = Renders.submit([[1], [2]], 0)
  expect tasks.limit_waits(1s, () => wait_for_next(Renders, catalog)) fails :interrupted
  expect Renders.waiting_for(catalog)?.size == 2 and Renders.job_count() == 2
  _ = tasks.all(
    () => { expect workers.wait(Renders, catalog) == [made(1), :left] },
    () => {
      tasks.limit_waits(2s, work)
      expect Renders.withdraw(catalog, 1)
    },
  )

  expect wait_for_next(Renders, catalog) fails :request_left
}

test "however a wait for the next result ends, it takes nothing and the request stays live" {
  sim.allow_panics(1)
  catalog = Renders.submit([[1]], 9)
  end_after(1s, each(Ending.all), () => {
    _ = wait_for_next(Renders, catalog) catch _ {}
  })

  expect Renders.priority_of([1]) == 9
  tasks.limit_waits(2s, work)
  expect wait_for_next(Renders, catalog) == (0, made(1))
}

test "a task that's already canceled takes nothing, but still hears that there are no more" {
  catalog = Renders.submit([[1]], 0)
  tasks.limit_waits(2s, () => {
    work()
    expect wait_for_next(Renders, catalog) fails :interrupted
    expect Renders.take_next(catalog) == (0, made(1))
    expect wait_for_next(Renders, catalog) is none
  })
}

test "a task that's past its deadline can't take a result, but can still collect it" {
  catalog = Renders.submit([[1]], 0)
  tasks.limit_waits(2s, () => {
    work()
    expect wait_for_next(Renders, catalog) fails :interrupted
    expect workers.wait(Renders, catalog) == [made(1)]
  })

  expect Renders.job_count() == 0
}

test "a wait for the whole request collects the results that an uploader hasn't reached" {
  catalog = Renders.submit([[1], [2], [3]], 0)
  tasks.limit_waits(1m, work)
  expect wait_for_next(Renders, catalog) == (0, made(1))
  expect workers.wait(Renders, catalog) == [:left, made(2), made(3)]
  expect wait_for_next(Renders, catalog) fails :request_left
}

fn error_from_wait(request: Request) -> Text {
  _ = tasks.limit_waits(1s, () => workers.wait(Renders, request)) catch NoOutputs(error) {
    return "{error}"
  }

  panic("the wait didn't fail")
}

fn error_from_wait_for_next(request: Request) -> Text {
  _ = tasks.limit_waits(1s, () => wait_for_next(Renders, request)) catch NoResult(error) {
    return "{error}"
  }

  panic("the wait didn't fail")
}

test "each wait's error says what became of the request" {
  catalog = Renders.submit([[1]], 0)
  expect error_from_wait_for_next(catalog)
    == "the wait was interrupted and took nothing, but the request is still live"
  expect error_from_wait(catalog) == "the wait was interrupted, so the request was canceled"
  for error in [error_from_wait_for_next(catalog), error_from_wait(catalog)] {
    expect error == "the request was canceled or already collected, or is from another pool"
  }
}

type Product = Int where 0 <= it <= 3
type Products = List<Product> where it.size <= 6
type Seconds = Int where 1 <= it <= 4

type Caller =
  | patient
  | impatient(Seconds)
  | takes_after(Seconds)
  | withdraws_after(Seconds, Product)

type Callers = List<Caller> where it.size <= 3

fn save(products: Products, taken: (Size, ChainResult<Int, Int>)) {
  expect taken.1 == made(products[taken.0])
  Departures.add(taken.0)
}

// Returns whether it heard in time that there are no more.
fn upload_for(time: Duration, catalog: Request, products: Products) -> Bool {
  tasks.limit_waits(time, () => {
    while wait_for_next(Renders, catalog) is some(taken) { save(products, taken) }
    not tasks.is_canceled()
  }) catch error {
    expect error == :interrupted
    false
  }
}

fn act(caller: Caller, catalog: Request, products: Products) {
  match caller {
    :patient => expect upload_for(1h, catalog, products)
    :impatient(seconds) => while not upload_for(1s * seconds, catalog, products) {}
    :takes_after(seconds) => {
      _ = tasks.sleep(1s * seconds)
      if Renders.take_next(catalog) is some(taken) { save(products, taken) }
    }
    :withdraws_after(seconds, index) => {
      _ = tasks.sleep(1s * seconds)
      if Renders.withdraw(catalog, index) { Departures.add(index) }
    }
  }
}

test "whoever competes for them, each chain leaves exactly once" (
  products: Products,
  others: Callers,
) {
  sim.set_max_delay(0ms)  // So callers act just as jobs finish.
  catalog = Renders.submit(products.map(product => List.filled(1, Int(product))), 0)
  callers = others + [Caller.patient]
  simulate(
    only: [],
    () => tasks.cancel_when(
      () => cores.each(callers.size, index => act(callers[index], catalog, products)),
      () => tasks.each_index(2, _ => work()),
    ),
  )

  expect Departures.all().sorted() == List.filled_by(products.size, index => index)
  expect Renders.job_count() == 0
  expect Renders.cancel(catalog)
}

type Trouble = unreadable | missing

fn upload(catalog: Request) -> List<(Size, ChainResult<Int, Int>)> {
  var taken = List<(Size, ChainResult<Int, Int>)>()
  while wait_for_next(Renders, catalog) is some(chain) { taken.push(chain) }
  taken
}

test "four uploaders get each of a catalog's results once" {
  catalog = Renders.submit(List.filled_by(1000, product => [product]), 0)
  shares = tasks.cancel_when(
    () => tasks.map_index(4, _ => upload(catalog)),
    () => tasks.each_index(3, _ => workers.work(Renders, (product, _, _) => {
      if product == 10 { fail Trouble.unreadable }
      _ = tasks.sleep(10ms)
      product
    })),
  )

  taken = shares.flat_map(share => share).sorted_by(chain => chain.0)
  expect taken.size == 1000
  for product, (index, chain) in taken {
    expect index == product
    expect chain == if product == 10 { failed(10, :error("unreadable")) } else { made(product) }
  }

  expect Renders.job_count() == 0
  expect Renders.cancel(catalog)
}

expect not "{NoResult.interrupted}".contains("cancel")
expect "{NoResult.request_left}" == "{NoOutputs.request_left}"
