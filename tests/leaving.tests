// Chains leave a plain Pool's requests one at a time.
import upstream { ChainResult, Pool, Request, Run }
import upstream/pictures { Effect, Step }

// A job's progress is its count of rows, and its output is the list of steps that made it.
type Chain = List<Step>
type Studio = Pool<Step, Int, Chain>
type StudioRun = Run<Step, Int, Chain>

const red = Effect.recolor(:red)
const blue = Effect.recolor(:blue)

fn cutout(product: Int, then: [Effect] = []) -> Chain {
  pictures.chain(product, [Effect.cutout] + then)
}

fn made(chain: Chain) -> ChainResult<Step, Chain> { :output(Frozen.of(chain)) }

// Starts the next job, which has to be the one that ends this chain.
fn start(edit pool: Studio, job: Chain) -> StudioRun {
  run = pool.start() else panic("no job could start")
  expect (run.input?.value else []) + [run.step] == job
  run
}

fn make(edit pool: Studio, jobs: [Chain]) {
  for job in jobs {
    run = start(edit pool, job)
    pool.finish(run, job)
  }
}

fn expect_one_report(edit pool: Studio, request: Request) {
  expect pool.next_done() == request
  expect pool.next_done() is none
}

test "a withdrawal drops its chain's jobs, and can make the request done" {
  var pool = Studio.new(1)
  a = pool.submit([cutout(1), cutout(2), cutout(3)], 0)
  make(edit pool, [cutout(1), cutout(2)])
  third = start(edit pool, cutout(3))
  expect pool.withdraw(a, 0)
  expect pool.job_count() == 2
  expect pool.next_done() is none
  expect pool.withdraw(a, 2)
  expect_one_report(edit pool, a)
  for index in [2, 3, -1, Int.min_value(), Int.max_value()] { expect not pool.withdraw(a, index) }

  expect pool.collect(a) == [:left, made(cutout(2)), :left]
  expect pool.job_count() == 1
  match pool.checkpoint(third) {
    :dropped => {}
    :carry_on(_) | :yielded => panic("nobody needs the job")
  }

  expect pool.job_count() == 0
  expect not pool.withdraw(a, 1)
}

test "identical chains leave separately, and a request with none left stays live" {
  var pool = Studio.new(1)
  a = pool.submit([cutout(1, [red]), cutout(1, [red])], 10)
  _ = pool.submit([cutout(1, [blue])], 0)
  expect pool.withdraw(a, 1)
  expect pool.priority_of(cutout(1)) == 10 and pool.job_count() == 3 and not pool.is_done(a)
  expect pool.withdraw(a, 0)
  expect pool.priority_of(cutout(1)) == 0 and pool.job_count() == 2 and pool.is_done(a)
  expect_one_report(edit pool, a)
  expect pool.collect(a) == [:left, :left]
}
