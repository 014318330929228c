// Watchdogs race with the workers to call off their runs, on real threads. A job's output is the
// number of runs that it took, which has to be one more than the calls that succeeded.
import cores
import tasks
import upstream { ChainResult, Failure }
import upstream/workers

const products = 20_000
const slices = 10

locked port Renders = workers.SharedPool<Int, Attempt, Int>
locked port Runs = RunsByProduct { begin, latest_product, note_call_off, call_offs }

data Attempt { number: Int, slices_done: Int = 0 }

type RunsByProduct {
  begun: List<Int> = List.filled(products, 0),
  called_off: List<Int> = List.filled(products, 0),
  latest: Int = 0,
}

fn RunsByProduct.begin(edit self, product: Int) -> Attempt {
  @latest = product
  @begun[product] += 1
  Attempt { number: @begun[product] }
}

fn RunsByProduct.latest_product(self) -> Int { @latest }

fn RunsByProduct.note_call_off(edit self, product: Int) { @called_off[product] += 1 }

fn RunsByProduct.call_offs(self) -> List<Int> { @called_off }

fn advance(product: Int, _input: Frozen<Int>?, edit progress: Attempt?) -> Int? {
  var attempt = progress else Runs.begin(product)
  attempt.slices_done += 1
  progress = attempt
  if attempt.slices_done == slices { attempt.number } else { none }
}

fn watch() {
  while tasks.yield_now() {
    product = Runs.latest_product() - Random.below(8)
    if Renders.call_off([product], "too slow") { Runs.note_call_off(product) }
  }
}

fn ask() -> List<ChainResult<Int, Int>> {
  results = workers.wait(Renders, Renders.submit(List.filled_by(products, product => [product]), 0))
  tasks.cancel_siblings()
  results
}

fn main() {
  with Renders = workers.new(), Runs = RunsByProduct {} {
    (_, results) = tasks.all(
      () => cores.each(4, core => if core < 2 { workers.work(Renders, advance) } else { watch() }),
      ask,
    )

    call_offs = Runs.call_offs()
    for product, count in call_offs {
      expected: ChainResult<Int, Int> = match count {
        0..=2 => :output(Frozen.of(count + 1))
        3 => :failure(Failure { step: product, reason: :error("too slow") })
        else => panic("a job had more than three tries")
      }

      if results[product] != expected { panic("a run that was called off wasn't one failed try") }
    }

    for times in 0..=3 {
      Console.print("Called off {times} times: {call_offs.count(count => count == times)} jobs")
    }

    if Renders.job_count() != 0 { panic("jobs were left behind") }
  }
}
