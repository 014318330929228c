// Runs large pools of several shapes, checks their counts, and prints how long each call takes.
import upstream { Pool }
import upstream/pictures { Color, Step }

// The jobs do no work, so only the pool is timed. Each one's output is its position in its chain.
type Renders = Pool<Step, Int, Int>

const count = 1_000_000
const editor = count + 1

fn main() {
  catalog()
  one_popular_job()
  one_long_chain()
  one_bad_cutout()
  one_long_failed_chain()
  slow_catalog()
  for products in [50_000, count / 4] { one_large_request(products) }
}

fn catalog() {
  Console.print("{count} requests of three steps, with four colors to each cutout")
  var pool = Renders.new(4)
  chains = List.filled_by(count, index => sofa(index / 4, Color.all[index % 4]))
  var lap = Clock.monotonic()
  for index in 0..count { _ = pool.submit(chains[index..index + 1], 0) }
  report(edit lap, "submit", count)
  jobs = count * 2 + count / 4
  confirm(pool.job_count() == jobs, "cutouts are shared")

  touched = pool.jobs_touched()
  for turn in 0..count {
    index = turn * 7919 % count
    _ = pool.cancel(pool.submit(chains[index..index + 1], editor))
  }

  report(edit lap, "an editor's submit and cancel", count)
  confirm(pool.jobs_touched() - touched == 6 * count, "an editor touches three jobs each way")

  confirm(drain(edit pool) == jobs, "each job runs once")
  report(edit lap, "start, checkpoint and finish", jobs)
  while pool.next_done() is some(request) { _ = pool.collect(request) }
  report(edit lap, "collect", count)
  confirm(pool.job_count() == 0, "nothing is left")
}

fn one_popular_job() {
  Console.print("{count} requests with different priorities, which all share one cutout")
  var pool = Renders.new(4)
  cutout = Step { product: 0, effect: :cutout }
  chains: List<List<Step>> =
    List.filled_by(count, product => [cutout, Step { product, effect: :shadow }])
  var lap = Clock.monotonic()
  requests = List.filled_by(count, index => pool.submit(chains[index..index + 1], index))
  report(edit lap, "submit", count)
  for priority, request in reverse requests {
    confirm(pool.priority_of([cutout]) == priority, "the cutout has the highest live priority")
    _ = pool.cancel(request)
  }

  report(edit lap, "cancel the most urgent", count)
  confirm(pool.job_count() == 0, "nothing is left")
}

fn one_long_chain() {
  Console.print("One chain of {count} steps")
  var pool = Renders.new(4)
  chains = [List.filled(count, Step { product: 0, effect: :shadow })]
  var lap = Clock.monotonic()
  request = pool.submit(chains, 0)
  _ = pool.set_priority(request, editor)
  confirm(pool.waiting_for(request) is some([wait]) and wait.jobs_left == count, "it's all to do")
  _ = drain(edit pool)
  confirm(
    pool.collect(request) is some([:output(last)]) and last.value == count,
    "each job fed the next",
  )
  report(edit lap, "a step, from submit to collect", count)
}

fn one_bad_cutout() {
  Console.print("{count} requests that all share one cutout, which fails")
  var pool = Renders.new(4)
  cutout = Step { product: 0, effect: :cutout }
  requests =
    List.filled_by(count, product => pool.submit([[cutout, Step { product, effect: :shadow }]], 0))
  var lap = Clock.monotonic()
  fail_next_job(edit pool)
  report(edit lap, "fail a request", count)
  for request in requests {
    confirm(pool.next_done() == request, "the oldest is reported first")
    confirm(pool.collect(request) is some([:failure(_)]), "each has failed")
  }

  report(edit lap, "collect", count)
  confirm(pool.job_count() == 0, "nothing is left")
}

fn one_long_failed_chain() {
  Console.print("One chain of {count} steps, whose first fails")
  var pool = Renders.new(4)
  request = pool.submit([List.filled(count, Step { product: 0, effect: :shadow })], 0)
  var lap = Clock.monotonic()
  fail_next_job(edit pool)
  confirm(pool.collect(request) is some([:failure(_)]), "it has failed")
  report(edit lap, "a step, from the failure to collect", count)
  confirm(pool.job_count() == 0, "nothing is left")
}

fn slow_catalog() {
  Console.print("One request for {count} cutouts, each of which is called off three times")
  var pool = Renders.new(4)
  request = pool.submit(List.filled_by(count, product => pictures.chain(product, [:cutout])), 0)
  var lap = Clock.monotonic(), tries = 0
  loop {
    run = pool.start() else break
    confirm(pool.call_off([run.step], "too slow"), "a needed run can be called off")
    :called_off = pool.checkpoint(run) else panic("the run was called off")
    tries += 1
  }

  report(edit lap, "start, call off and checkpoint", tries)
  confirm(tries == 3 * count, "each job has three tries")
  confirm(pool.collect(request)?.count(chain => chain is :failure(_)) == count, "each has failed")
  confirm(pool.job_count() == 0, "nothing is left")
}

fn one_large_request(products: Size) {
  Console.print("One request for {products} products in four colors")
  chains = List.filled_by(products * 4, index => sofa(index / 4, Color.all[index % 4]))
  take_as_made(chains)
  withdraw_scattered(chains)
}

fn take_as_made(chains: [List<Step>]) {
  var pool = Renders.new(1)
  request = pool.submit(chains, 0)
  var lap = Clock.monotonic(), unfinished = pool.job_count(), taken = 0
  loop {
    run = pool.start() else break
    position = (run.input?.value else 0) + 1
    pool.finish(run, position)
    unfinished -= 1
    confirm(pool.job_count() - unfinished <= 3, "the pool holds at most three outputs")
    while pool.take_next(request) is some((index, chain)) {
      confirm(index == taken and chain is :output(last) and last.value == 3, "they come in order")
      taken += 1
    }
  }

  report(edit lap, "make and take a chain", chains.size)
  confirm(taken == chains.size and pool.job_count() == 0, "nothing is left")
}

fn withdraw_scattered(chains: [List<Step>]) {
  var pool = Renders.new(1)
  request = pool.submit(chains, 0)
  var lap = Clock.monotonic()
  for turn in 0..chains.size {
    confirm(pool.withdraw(request, turn * 7919 % chains.size), "each chain is there to withdraw")
  }

  report(edit lap, "withdraw a chain", chains.size)
  confirm(pool.job_count() == 0 and pool.is_done(request), "nothing is left")
}

fn fail_next_job(edit pool: Renders) {
  for _ in 0..3 {
    run = pool.start() else panic("a job has three tries")
    pool.fail_try(run, :error("unreadable"))
  }
}

fn sofa(product: Int, color: Color) -> List<Step> {
  pictures.chain(product, [:cutout, :recolor(color), :shadow])
}

fn drain(edit pool: Renders) -> Int {
  var finished = 0
  loop {
    started = pool.start() else return finished
    :carry_on(run) = pool.checkpoint(started) else panic("nothing is more urgent")
    position = (run.input?.value else 0) + 1
    pool.finish(run, position)
    finished += 1
  }
}

fn confirm(is_true: Bool, expectation: Str) {
  if not is_true { panic("expected that {expectation}") }
}

fn report(edit lap: MonotonicTime, what: Str, calls: Int) {
  Console.print("  {what}: {(Clock.monotonic() - lap).micros() * 1000 / calls} ns")
  lap = Clock.monotonic()
}
