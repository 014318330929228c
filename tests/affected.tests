// A change of priority, a failure or a chain that leaves may work only on the jobs that it affects.
// These tests don't rely on `jobs_touched`. In a test, a CPU limit counts every call and every pass
// of a loop, so it sees all of the pool's work, and is the same on any machine.
import tasks
import upstream { Pool, Request }
import upstream/workers

// One visit to each bystander would take several times the budget.
const bystanders = 50_000
const budget = 15us

locked port Renders = workers.SharedPool<Int, Int, Int>

with Renders = workers.new()

// Submits a request that's more urgent than the bystanders, changes its mind twice, and cancels it.
fn come_and_go(chain: List<Int>) {
  tasks.isolated(limits: tasks.Limits { cpu: :total(budget) }, () => {
    request = Renders.submit([chain], bystanders)
    expect Renders.priority_of(chain) == bystanders
    expect Renders.set_priority(request, -1)
    expect Renders.set_priority(request, bystanders + 1)
    expect Renders.cancel(request)
  })
}

test "a change does no work on the other ready jobs" {
  for product in 0..bystanders { _ = Renders.submit([[product]], product) }
  for product in [-1, 0, bystanders / 2] { come_and_go([product, 0]) }
}

test "a change does no work on the other jobs that have the same input" {
  for color in 0..bystanders { _ = Renders.submit([[0, color]], color) }
  for color in [-1, 0, bystanders / 2] { come_and_go([0, color]) }
}

test "a change does no work on the other requests for the same job" {
  for priority in 0..bystanders { _ = Renders.submit([[0, 0]], priority) }
  come_and_go([0, 0])
}

test "a change does no work on the jobs downstream" {
  _ = Renders.submit([List.filled(bystanders, 0)], 0)
  come_and_go([0, 0])
}

test "a change does no work upstream of a job that a more urgent request needs" {
  trunk = List.filled(bystanders, 0)
  _ = Renders.submit([trunk], 9)
  branch = Renders.submit([trunk + [1]], 0)
  tasks.isolated(limits: tasks.Limits { cpu: :total(budget) }, () => {
    expect Renders.set_priority(branch, 5)
    expect Renders.cancel(branch)
  })
}

test "a withdrawal does no work on its request's other chains" {
  is_identical = each(false, true)
  chains = List.filled_by(bystanders, color => List.filled(2, if is_identical { 0 } else { color }))
  catalog = Renders.submit(chains, 0)
  tasks.isolated(limits: tasks.Limits { cpu: :total(budget) }, () => {
    for index in [bystanders / 2, 0, bystanders - 1] { expect Renders.withdraw(catalog, index) }
  })
}

test "a change does no work on the chains that have left" {
  catalog = Renders.submit(List.filled_by(bystanders, product => [product]), 0)
  for index in 0..bystanders {
    if index != bystanders / 2 { expect Renders.withdraw(catalog, index) }
  }

  tasks.isolated(limits: tasks.Limits { cpu: :total(budget) }, () => {
    expect Renders.set_priority(catalog, 5)
    expect Renders.waiting_for(catalog) is some([wait]) and wait.chain == bystanders / 2
    expect Renders.cancel(catalog)
  })
}

// A plain Pool is behind a port here, since that's how work with a budget can change it.
locked port Studio = Failing { submit, finish_next, fail_next, call_off_next, next_done, take_next }

type Failing { pool: Pool<Int, Int, Int> = Pool(1) }

with Studio = Failing {}

fn Failing.submit(edit self, chains: [List<Int>]) -> Request {
  @pool.submit(chains, 0) catch _ { panic("a chain is empty") }
}

fn Failing.finish_next(edit self) {
  run = @pool.start() else panic("no job could start")
  @pool.finish(run, 0)
}

fn Failing.fail_next(edit self) {
  run = @pool.start() else panic("no job could start")
  @pool.fail_try(run, :error("unreadable"))
}

fn Failing.call_off_next(edit self, chain: [Int]) -> Bool {
  run = @pool.start() else panic("no job could start")
  is_called_off = @pool.call_off(chain, "too slow")
  @pool.give_back(run)
  is_called_off
}

fn Failing.next_done(edit self) -> Request? { @pool.next_done() }

fn Failing.take_next(edit self, request: Request) -> Int? { @pool.take_next(request)?.0 }

// Fails the oldest ready job for good, which has to settle just this request.
fn expect_to_settle(request: Request) {
  tasks.isolated(limits: tasks.Limits { cpu: :total(budget) }, () => {
    for _ in 0..3 { Studio.fail_next() }
    expect Studio.next_done() == request
    expect Studio.next_done() is none
  })
}

test "a failure does no work on the other jobs and requests that have the same input" {
  bad = Studio.submit([[0, -1, 0]])
  for color in 0..bystanders { _ = Studio.submit([[0, color]]) }
  Studio.finish_next()
  expect_to_settle(bad)
}

test "a failure does no work on its requests' other chains" {
  bad = Studio.submit([[0]])
  _ = Studio.submit(List.filled_by(bystanders, product => [product]))
  expect_to_settle(bad)
}

test "a failure does no work on the jobs upstream" {
  bad = Studio.submit([List.filled(bystanders + 2, 0)])
  for _ in 0..bystanders { Studio.finish_next() }
  expect_to_settle(bad)
}

test "calling off does no work on the other jobs and requests that have the same input" {
  slow = Studio.submit([[0, -1, 0]])
  for color in 0..bystanders { _ = Studio.submit([[0, color]]) }
  Studio.finish_next()
  tasks.isolated(limits: tasks.Limits { cpu: :total(budget) }, () => {
    for _ in 0..3 { expect Studio.call_off_next([0, -1]) }
    expect Studio.next_done() == slow
  })
}

fn expect_to_take_the_first(request: Request) {
  tasks.isolated(limits: tasks.Limits { cpu: :total(budget) }, () => {
    expect Studio.take_next(request) == 0
  })
}

test "taking a chain does no work on its request's others, settled or not" {
  catalog = Studio.submit(List.filled_by(bystanders, color => [0, color]))
  for _ in 0..=each(1, bystanders) { Studio.finish_next() }
  expect_to_take_the_first(catalog)
}

test "taking a failure does no work on the jobs that another chain still needs" {
  trunk = List.filled(bystanders, 0)
  catalog = Studio.submit([trunk + [1], trunk])
  for _ in 0..3 { Studio.fail_next() }
  expect_to_take_the_first(catalog)
}
