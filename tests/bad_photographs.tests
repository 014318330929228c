// A job that keeps failing, or keeps stopping its worker, may cost only the chains that need it.
import sim
import tasks
import upstream { ChainResult, Failure, Reason }
import upstream/workers
import ./helpers { night, output_of }
import ./recorders { Counters }

locked port Renders = workers.SharedPool<Int, Int, Int>
locked port Events = Counters<Event> { add, count }

type Event = bad_try | work_ended | stop

with Renders = workers.new(), Events = Counters {}

type Trouble = unreadable | missing

const bad_product = 10

fn expect_all_but_the_bad_one(reason: Reason) {
  catalog = Renders.submit(List.filled_by(1000, product => [product]), night)
  results = tasks.limit_waits(1h, () => workers.wait(Renders, catalog))
  expect results.size == 1000
  for product, chain in results {
    if product == bad_product {
      expect chain == :failure(Failure { step: bad_product, reason })
    } else {
      expect output_of(chain) == product
    }
  }

  expect Renders.job_count() == 0
}

fn read_photograph(product: Int) -> Int {
  _ = tasks.sleep(10ms)
  if product != bad_product { return product }
  _ = Events.add(:bad_try)
  fail Trouble.unreadable
}

test "a photograph that can't be read costs one picture, and no workers" {
  _ = tasks.all(
    () => tasks.each_index(3, _ => {
      workers.work(Renders, (product, _, _) => read_photograph(product))
      _ = Events.add(:work_ended)
    }),
    () => {
      expect_all_but_the_bad_one(:error("unreadable"))
      expect Events.count(:work_ended) == 0
      tasks.cancel_siblings()
    },
  )

  expect Events.count(:bad_try) == 3
}

fn read_or_panic(product: Int) -> Int {
  read_photograph(product) catch _ { panic("a bug in the decoder") }
}

test "a photograph that causes a panic costs one picture, and three restarts" {
  sim.allow_panics(3)
  tasks.cancel_when(
    () => expect_all_but_the_bad_one(:worker_stopped),
    () => {
      while not tasks.is_canceled() {
        tasks.isolated(
          () => workers.work(Renders, (product, _, _) => read_or_panic(product))
        ) catch tasks.StopReport(_) {
          _ = Events.add(:stop)
        }
      }
    },
  )

  expect Events.count(:stop) == 3
}

expect "{Reason.error("unreadable")}" == "unreadable"
expect "{Reason.worker_stopped}" == "the worker was stopped"
