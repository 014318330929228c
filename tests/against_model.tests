import random
import upstream { Request }
import ./helpers { Chain, Step, TestPool, TestRun, chain_of, drain, finish, submit }
import ./model { Job, Model, Order }

type ShortChain = List<Step> where 1 <= it.size <= 4
type Level = Int where -2 <= it <= 2
type Index = Int where -1 <= it <= 6
type Workers = Int where 0 <= it <= 4

// A number picks one of the live requests, one of the runs, or one of the jobs.
type Action =
  | submit(List<ShortChain>, Level)
  | on_request(u8, RequestAction)
  | start
  | on_run(u8, RunAction)
  | call_off_run(u8)
  | call_off_job(u8)
  | call_off(Chain)
  | next_done
  | set_workers(Workers)

type RequestAction = set_priority(Level) | cancel | collect | withdraw(Index) | take_next
type RunAction = checkpoint | give_back | fail_try | finish

// The pool and the model, side by side.
type World { pool: TestPool, model: Model, departed: List<Request> = [], ticks: Int = 0 }

fn World.submit(edit self, chains: [Chain], priority: Int) {
  before = @model
  touched = @pool.jobs_touched()
  request = submit(edit @pool, chains, priority)
  @model.submit(Order { request, chains, priority })
  @expect_few_touched(before, @pool.jobs_touched() - touched, chains.size)
}

fn World.on_request(edit self, index: Int, action: RequestAction) {
  before = @model
  touched = @pool.jobs_touched()
  order = before.orders[index]
  match action {
    :set_priority(priority) => {
      expect @pool.set_priority(order.request, priority)
      @model.orders[index].priority = priority
    }
    :cancel => {
      expect @pool.cancel(order.request)
      @departed.push(@model.orders.remove(index).request)
    }
    :collect => if @model.waiting_for(order).is_empty() {
      expect @pool.collect(order.request) == @model.results(order)
      @departed.push(@model.orders.remove(index).request)
    } else {
      expect @pool.collect(order.request) is none
    }
    :withdraw(chain) => {
      remains = 0 <= chain < order.chains.size and not order.left.has(chain)
      expect @pool.withdraw(order.request, chain) == remains
      if remains { @model.orders[index].left.add(chain) }
    }
    :take_next => if order.next_to_take() is some(chain) {
      expect @pool.take_next(order.request) == (chain, @model.results(order)[chain])
      @model.orders[index].left.add(chain)
    } else {
      expect @pool.take_next(order.request) is none
    }
  }

  chains = if action is :withdraw(_) | :take_next { 1 } else { order.chains.size - order.left.size }
  @expect_few_touched(before, @pool.jobs_touched() - touched, chains)
}

// Beyond the jobs whose priority changed, the pool may look at only one job for each chain.
fn World.expect_few_touched(self, before: Model, touched: Int, chains: Int) {
  changed = @model.jobs.count(job => @model.priority_of(job.chain) != before.priority_of(job.chain))
  expect changed <= touched <= changed + chains
}

fn World.start(edit self, edit runs: List<TestRun>) {
  expected = @model.next_to_start()
  run = @pool.start() else {
    expect expected is none
    return
  }

  chain = chain_of(run)
  for other in runs { expect chain_of(other) != chain }
  expect expected is some(job) and job.chain == chain and job.progress == run.progress
  @model.job(chain).state = :running
  runs.push(run)
}

fn World.on_run(edit self, edit runs: List<TestRun>, index: Int, action: RunAction) {
  var run = runs.remove(index)
  chain = chain_of(run)
  before = @model.job(chain)
  expect run.progress == before.progress

  // No two checkpoints are alike, so a stale one, or another job's, would be noticed.
  @ticks += 1
  run.progress = @ticks
  @model.job(chain).progress = @ticks
  match action {
    :checkpoint => {
      expected = @model.verdict(chain)
      if expected is not :carried_on { @model.job(chain).state = :idle }
      match @pool.checkpoint(run) {
        :carry_on(same) => {
          expect expected == :carried_on
          runs.push(same)
        }
        :yielded => expect expected == :yielded
        :dropped => expect expected == :dropped
        :called_off => expect expected == :called_off
      }
    }
    :give_back => {
      @pool.give_back(run)
      @model.job(chain).state = :idle
    }
    :fail_try => {
      @pool.fail_try(run, :error("try {@ticks}"))
      @model.job(chain).state = :idle
      @model.job(chain).failed_tries.push(:error("try {@ticks}"))
    }
    :finish => {
      finish(edit @pool, run)
      @model.job(chain).state = :done
    }
  }

  // None of that counts if the run was called off.
  if before.called_off_with is some(error) {
    @model.job(chain) = Job { chain, failed_tries: before.failed_tries + [:error(error)] }
  }
}

fn World.call_off(edit self, chain: [Step]) {
  @ticks += 1
  error = "call {@ticks}"
  expect @pool.call_off(chain, error) == @model.call_off(chain, error)
}

fn World.next_done(edit self) {
  due = @model.orders.filter(
    order => not order.is_reported and @model.waiting_for(order).is_empty()
  )
  request = @pool.next_done() else {
    expect due.is_empty()
    return
  }

  longest = due.map(order => order.done_for).max()
  expect due.first_where(order => order.done_for == longest)?.request == request
  for edit order in @model.orders {
    if order.request == request { order.is_reported = true }
  }
}

fn World.expect_agreement(self) {
  expect @pool.workers == @model.workers
  expect @pool.job_count() == @model.jobs.size
  expect @pool.request_count() == @model.orders.size
  for job in @model.jobs {
    expect @pool.priority_of(job.chain) == @model.priority_of(job.chain)
  }

  for request in @departed { expect not @pool.is_live(request) }
  for order in @model.orders {
    waits = @model.waiting_for(order)
    expect @pool.waiting_for(order.request) == waits
    expect @pool.is_done(order.request) == waits.is_empty()
  }
}

fn compare(workers: Int, actions: [Action]) {
  var world = World { pool: TestPool.new(workers), model: Model { workers } }
  var runs = List<TestRun>()
  for action in actions {
    match action {
      :submit(chains, priority) => world.submit(chains.map(chain => copy chain[..]), priority)
      :on_request(pick, what) => if not world.model.orders.is_empty() {
        world.on_request(Int(pick) % world.model.orders.size, what)
      }
      :start => world.start(edit runs)
      :on_run(pick, what) => if runs.size > 0 {
        world.on_run(edit runs, Int(pick) % runs.size, what)
      }
      :call_off_run(pick) => if runs.size > 0 {
        world.call_off(chain_of(runs[Int(pick) % runs.size]))
      }
      :call_off_job(pick) => if not world.model.jobs.is_empty() {
        world.call_off(world.model.jobs[Int(pick) % world.model.jobs.size].chain)
      }
      :call_off(chain) => world.call_off(chain)
      :next_done => world.next_done()
      :set_workers(count) => {
        world.pool.workers = count
        world.model.workers = count
      }
    }

    world.model.drop_unneeded()
    world.model.age_done_orders()
    world.model.note_settled_chains()
    world.expect_agreement()
  }

  // Whatever happened, those who stayed get their results, and nothing is left behind.
  for run in take runs { finish(edit world.pool, run) }
  for edit job in world.model.jobs {
    if job.called_off_with is some(error) { job.failed_tries.push(:error(error)) }
  }

  world.pool.workers = 1
  _ = drain(edit world.pool)
  for order in world.model.orders {
    expect world.pool.collect(order.request) == world.model.results(order)
  }

  expect world.pool.job_count() == 0
}

test "the pool agrees with the model" (actions: List<Action>) { compare(each(1, 2), actions) }

// Generated lists seldom get a job as far as its second checkpoint. These runs do, and with only
// two kinds of step, their requests overlap all the time.
test "the pool agrees with the model through a long, busy run" (seed: u32) {
  var rng = random.new(seed)
  compare(1 + rng.below(4), List.filled_by(300, _ => random_action(edit rng)))
}

// Here most runs end in a failed try, so that many jobs reach their third.
test "the pool agrees with the model through a run with many failures" (seed: u32) {
  var rng = random.new(seed)
  compare(1 + rng.below(4), List.filled_by(300, _ => match rng.below(5) {
    0 => Action.start
    1 => Action.on_run(u8(rng.below(256)), :fail_try)
    else => random_action(edit rng)
  }))
}

// Here requests have more chains, which leave one at a time.
test "the pool agrees with the model through a run in which chains leave" (seed: u32) {
  var rng = random.new(seed)
  compare(1 + rng.below(4), List.filled_by(200, _ => match rng.below(20) {
    0 => Action.submit(List.filled_by(rng.below(7), _ => random_chain(edit rng)), rng.below(5) - 2)
    1..=3 => Action.start
    4..=6 => Action.on_run(u8(rng.below(256)), :fail_try)
    7..=8 => Action.on_request(u8(rng.below(256)), :withdraw(rng.below(8) - 1))
    9..=11 => Action.on_request(u8(rng.below(256)), :take_next)
    else => random_action(edit rng)
  }))
}

// Here many runs are called off, and then end in every way, or lose their requests first.
test "the pool agrees with the model through a run in which tries are called off" (seed: u32) {
  var rng = random.new(seed)
  compare(1 + rng.below(4), List.filled_by(300, _ => match rng.below(20) {
    0..=2 => Action.start
    3..=5 => Action.call_off_run(u8(rng.below(256)))
    6..=7 => Action.call_off_job(u8(rng.below(256)))
    8..=10 => Action.on_run(u8(rng.below(256)), RunAction.all[rng.below(4)])
    else => random_action(edit rng)
  }))
}

fn random_action(edit rng: random.Rng) -> Action {
  pick = u8(rng.below(256))
  level = rng.below(5) - 2
  match rng.below(21) {
    0..=2 => :submit(List.filled_by(1 + rng.below(2), _ => random_chain(edit rng)), level)
    3..=4 => :on_request(pick, :set_priority(level))
    5..=6 => :on_request(pick, :cancel)
    7 => :on_request(pick, :collect)
    8..=11 => :start
    12..=15 => :on_run(pick, :checkpoint)
    16 => :on_run(pick, :give_back)
    17..=18 => :on_run(pick, :finish)
    19 => :set_workers(rng.below(5))
    else => :next_done
  }
}

fn random_chain(edit rng: random.Rng) -> ShortChain {
  List.filled_by(1 + rng.below(4), _ => Step.all[rng.below(2)])
}
