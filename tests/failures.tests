import upstream { Pool, Request, Wait }
import upstream/pictures { Picture, Progress }
import ./helpers {
  Step, TestPool, drain, editor, fail_next, failed, finish, last_checkpoint, made, night, output_of,
  start, submit,
}

fn finish_next(edit pool: TestPool, step: Step) {
  run = start(edit pool)
  expect run.step == step
  finish(edit pool, run)
}

test "a job that fails twice keeps its place and its rows, and giving it back doesn't count" {
  var pool = Pool<pictures.Step, Progress, Picture>.new(1)
  request = pool.submit([1, 2].map(product => pictures.chain(product, [:cutout])), night)
  var first = pool.start() else panic("no job could start")
  for _ in 0..2 {
    _ = pictures.advance(first.step, first.input, edit first.progress)
  }

  rows = first.progress
  expect rows?.size == 2
  pool.fail_try(first, :error("a"))
  for turn in 0..6 {
    run = pool.start() else panic("no job could start")
    expect run.step.product == 1 and run.progress == rows
    if turn == 0 { pool.fail_try(run, :error("b")) } else { pool.give_back(run) }
  }

  for product in [1, 2] {
    run = pool.start() else panic("no job could start")
    expect run.step.product == product
    pool.finish(run, Picture { product, rows: [] })
  }

  expect pool.collect(request)?.map(chain => output_of(chain).product) == [1, 2]
}

test "yielding doesn't count as a failed try" {
  var pool = TestPool.new(1)
  catalog = submit(edit pool, [[:blue]], night)
  for error in ["a", "b"] { fail_next(edit pool, :blue, error) }
  blue = start(edit pool)
  _ = submit(edit pool, [[:red]], editor)
  expect last_checkpoint(edit pool, blue) == :yielded
  expect drain(edit pool) == [:red, :blue]
  expect pool.collect(catalog) == [made([:blue])]
}

// Fails a job that two requests share, and returns the one that has yet to collect.
fn fail_a_shared_job(edit pool: TestPool) -> Request {
  a = submit(edit pool, [[:cutout, :red, :shadow], [:cutout, :shadow]], 0)
  b = submit(edit pool, [[:cutout, :red]], 10)
  finish_next(edit pool, :cutout)
  for error in ["a", "b", "c"] { fail_next(edit pool, :red, error) }
  expect pool.next_done() == b
  expect pool.next_done() is none
  expect pool.job_count() == 4
  expect pool.waiting_for(a)
    == [Wait { chain: 1, step: Step.shadow, stage: :queued, priority: 0, jobs_left: 1 }]

  expect pool.priority_of([:cutout, :red]) == 10
  expect pool.collect(b) == [failed(:red, :error("c"))]
  expect pool.priority_of([:cutout, :red]) == 0
  expect drain(edit pool) == [:shadow]
  a
}

test "the third failed try fails the chains that go through the job, and no others" {
  var pool = TestPool.new(1)
  a = fail_a_shared_job(edit pool)
  expect pool.collect(a) == [failed(:red, :error("c")), made([:cutout, :shadow])]
  expect pool.job_count() == 0 and pool.request_count() == 0
}

test "a new chain through a failed job fails at once, until that job is dropped" {
  var pool = TestPool.new(1)
  a = fail_a_shared_job(edit pool)
  c = submit(edit pool, [[:cutout, :red, :blue]], night)
  expect pool.is_done(c) and drain(edit pool).is_empty()
  expect pool.collect(c) == [failed(:red, :error("c"))]
  expect pool.collect(a) is not none

  d = submit(edit pool, [[:cutout, :red, :blue]], night)
  finish_next(edit pool, :cutout)
  for error in ["d", "e"] { fail_next(edit pool, :red, error) }
  expect drain(edit pool) == [:red, :blue]
  expect pool.collect(d) == [made([:cutout, :red, :blue])]
}

test "a job that fails when nobody needs it is dropped, but a new request inherits its tries" {
  var pool = TestPool.new(1)
  first = submit(edit pool, [[:red]], night)
  for error in ["a", "b"] { fail_next(edit pool, :red, error) }
  run = start(edit pool)
  expect pool.cancel(first)
  heir: Request? = if each(false, true) { submit(edit pool, [[:red]], night) } else { none }
  expect pool.next_done() is none
  pool.fail_try(run, :error("c"))
  expect pool.next_done() == heir
  if heir is some(request) { expect pool.collect(request) == [failed(:red, :error("c"))] }
  expect pool.job_count() == 0
}

test "the requests that one failure settles are reported from oldest to newest" {
  var pool = TestPool.new(1)
  gone = submit(edit pool, [[:blue]], night)
  first = submit(edit pool, [[:cutout, :red, :shadow], [:cutout]], night)
  second = submit(edit pool, [[:cutout, :blue]], night)
  expect pool.cancel(gone)  // The next request takes its place in memory.
  third = submit(edit pool, [[:cutout]], editor)
  fourth = submit(edit pool, [[:cutout, :red], [:cutout, :red]], night)
  for error in ["a", "b", "c"] { fail_next(edit pool, :cutout, error) }
  for request in [first, second, third, fourth] { expect pool.next_done() == request }
  expect pool.next_done() is none
}
