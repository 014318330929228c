// Chains leave a plain Pool's requests one at a time.
import upstream { Request }
import upstream/pictures { Step }
import ./studio {
  Studio, blue, cutout, draw_two_rows, failed_cutout, made, make, red, start, stop_at_checkpoint,
}

fn expect_one_report(edit pool: Studio, request: Request) {
  expect pool.next_done() == request
  expect pool.next_done() is none
}

test "a withdrawal drops its chain's jobs, and can make the request done" {
  var pool = Studio.new(1)
  a = pool.submit([cutout(1), cutout(2), cutout(3)], 0)
  make(edit pool, [cutout(1), cutout(2)])
  third = start(edit pool, cutout(3))
  expect pool.withdraw(a, 0)
  expect pool.job_count() == 2
  expect pool.next_done() is none
  expect pool.withdraw(a, 2)
  expect_one_report(edit pool, a)
  for index in [2, 3, -1, Int.min_value(), Int.max_value()] { expect not pool.withdraw(a, index) }

  expect pool.collect(a) == [:left, made(cutout(2)), :left]
  expect pool.job_count() == 1
  expect stop_at_checkpoint(edit pool, third) == :dropped

  expect pool.job_count() == 0
  expect not pool.withdraw(a, 1)
  expect pool.take_next(a) is none
}

test "identical chains leave separately, and a request with none left stays live" {
  var pool = Studio.new(1)
  a = pool.submit([cutout(1, [red]), cutout(1, [red])], 10)
  _ = pool.submit([cutout(1, [blue])], 0)
  expect pool.withdraw(a, 1)
  expect pool.priority_of(cutout(1)) == 10 and pool.job_count() == 3 and not pool.is_done(a)
  expect pool.withdraw(a, 0)
  expect pool.priority_of(cutout(1)) == 0 and pool.job_count() == 2 and pool.is_done(a)
  expect_one_report(edit pool, a)
  expect pool.collect(a) == [:left, :left]
}

test "each picture can be taken once it's made, which drops the jobs that only it needed" {
  var pool = Studio.new(1)
  chains = [cutout(1, [red, :shadow]), cutout(1, [blue, :shadow]), cutout(2)]
  a = pool.submit(chains, 0)
  expect pool.job_count() == 6
  expect pool.take_next(a) is none

  make(edit pool, [cutout(1), cutout(1, [red]), chains[0]])
  expect pool.take_next(a) == (0, made(chains[0]))
  expect pool.take_next(a) is none
  expect pool.job_count() == 4

  make(edit pool, [cutout(1, [blue]), chains[1]])
  expect pool.take_next(a) == (1, made(chains[1]))
  expect pool.job_count() == 1

  make(edit pool, [chains[2]])
  expect pool.take_next(a) == (2, made(chains[2]))
  expect pool.job_count() == 0 and pool.is_live(a)
  expect_one_report(edit pool, a)
  expect pool.collect(a) == [:left, :left, :left]
}

fn take_all(edit pool: Studio, request: Request) -> List<Int> {
  var indexes = List<Int>()
  while pool.take_next(request) is some((index, _)) { indexes.push(index) }
  indexes
}

test "chains come in the order that they settled, and the lowest index first in a tie" {
  var pool = Studio.new(1)
  a = pool.submit([cutout(1), cutout(2), cutout(3), cutout(2)], 0)
  b = pool.submit([cutout(3)], 10)
  make(edit pool, [cutout(3), cutout(1), cutout(2)])
  c = pool.submit([cutout(2), cutout(3)], 0)
  expect take_all(edit pool, a) == [2, 0, 1, 3]
  expect take_all(edit pool, c) == [0, 1]
  expect pool.job_count() == 1
  expect pool.collect(b) == [made(cutout(3))]
}

test "a request lends its priority only to its remaining chains" {
  var pool = Studio.new(1)
  _ = pool.submit([cutout(1, [red, :shadow])], 0)
  b = pool.submit([cutout(1, [red]), cutout(1, [blue])], 10)
  _ = pool.submit([cutout(2)], 5)
  make(edit pool, [cutout(1)])
  var run = start(edit pool, cutout(1, [red]))
  expect pool.withdraw(b, 0)
  expect pool.priority_of(cutout(1)) == 10 and pool.priority_of(cutout(1, [red])) == 0
  expect pool.waiting_for(b) is some([wait]) and wait.chain == 1

  draw_two_rows(edit run)
  expect stop_at_checkpoint(edit pool, run) == :yielded

  make(edit pool, [cutout(1, [blue])])
  expect take_all(edit pool, b) == [1]
  expect pool.priority_of(cutout(1)) == 0
  expect pool.set_priority(b, 20)
  expect pool.priority_of(cutout(1)) == 0

  make(edit pool, [cutout(2)])
  resumed = start(edit pool, cutout(1, [red]), rows: 2)
  pool.give_back(resumed)
}

// Each try draws two more rows before it fails. The job has to begin with `rows`.
fn fail_tries(edit pool: Studio, job: [Step], errors: [Str], rows: Int? = none) {
  var drawn = rows
  for error in errors {
    var run = start(edit pool, job, drawn)
    draw_two_rows(edit run)
    drawn = run.progress?.size
    pool.fail_try(run, :error(error))
  }
}

test "a failed job stays until the last chain through it has been taken" {
  var pool = Studio.new(1)
  a = pool.submit([cutout(1, [red, :shadow]), cutout(1), cutout(1, [blue]), cutout(2)], 0)
  fail_tries(edit pool, cutout(1), ["a", "b", "c"])
  failure = failed_cutout(1, "c")
  for index in 0..2 { expect pool.take_next(a) == (index, failure) }
  expect pool.job_count() == 3

  b = pool.submit([cutout(1)], 0)
  expect pool.is_done(b)
  expect pool.collect(b) == [failure]
  expect pool.take_next(a) == (2, failure)
  expect pool.job_count() == 1

  c = pool.submit([cutout(1)], 10)
  fresh = start(edit pool, cutout(1))
  expect fresh.progress is none
  pool.give_back(fresh)
  fail_tries(edit pool, cutout(1), ["d", "e"])
  expect not pool.is_done(c)
  fail_tries(edit pool, cutout(1), ["f"], rows: 4)
  expect pool.is_done(c)
}
