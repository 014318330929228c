// A result may cost only a fixed amount of work, however many tasks are waiting. In a test, a CPU
// limit counts every call and every pass of a loop, so it's the same on any machine.
import sim
import tasks
import upstream { Request }
import upstream/workers

const results = 400

// This is for each result. To wake the whole crowd for one would take many times as much.
const budget = 20us

locked port Renders = workers.SharedPool<Int, Int, Int>

with Renders = workers.new()

data Unreadable {}

// Each job ends at a different time.
fn work() {
  workers.work(Renders, (product, _, _) => {
    _ = tasks.sleep(1ms)
    if product % 10 == 9 { fail Unreadable {} }
    product
  })
}

fn submit_catalog() -> Request {
  Renders.submit(List.filled_by(results, product => [product]), 0)
}

type Crowd = uploaders_of_one | uploaders_of_all | uploaders_of_their_own | editors | idle_workers

fn gather(crowd: Crowd) {
  match crowd {
    :uploaders_of_one => {
      catalog = submit_catalog()
      tasks.each_index(results, _ => { expect workers.wait_for_next(Renders, catalog) is not none })
    }
    :uploaders_of_all => {
      catalog = submit_catalog()
      tasks.each_index(results, _ => {
        while workers.wait_for_next(Renders, catalog) is not none {}
      })
    }
    :uploaders_of_their_own => tasks.each_index(results, product => {
      expect workers.wait_for_next(Renders, Renders.submit([[product]], 0)) is not none
    })
    :editors => tasks.each_index(results, product => {
      expect workers.wait(Renders, Renders.submit([[product]], 0)).size == 1
    })
    :idle_workers => tasks.cancel_when(
      () => {
        for product in 0..results { _ = workers.wait(Renders, Renders.submit([[product]], 0)) }
      },
      () => tasks.each_index(results, _ => work()),
    )
  }
}

test "the work grows in step with the results, whoever is waiting" {
  sim.set_max_delay(0ms)
  crowd = each(Crowd.all)
  limits = tasks.Limits { cpu: :total(budget * results) }
  tasks.isolated(limits: limits, () => tasks.cancel_when(() => gather(crowd), work))
  expect Renders.job_count() == 0
}
