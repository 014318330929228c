// Helpers for a shared pool in which a step is a product's number, and so is its job's output.
import tasks
import upstream { ChainResult, Failure, Reason }
import upstream/workers

pub locked port Renders = workers.SharedPool<Int, Int, Int>

// A job takes a second for each unit of its product's number.
pub fn work() {
  workers.work(Renders, (product, _, _) => {
    if tasks.sleep(1s * product) is :woke { product } else { none }
  })
}

pub fn made(product: Int) -> ChainResult<Int, Int> { :output(Frozen.of(product)) }

pub fn failed(product: Int, reason: Reason) -> ChainResult<Int, Int> {
  :failure(Failure { step: product, reason })
}
