import sim
import tasks
import ./helpers { TestPool, collect, drain, editor, finish, night, start, submit }

test "the editor's chain runs first, and then the night's jobs from oldest to newest" {
  var pool = TestPool.new(1)
  catalog = submit(edit pool, [[:blue, :shadow], [:cutout, :blue]], night)
  sofa = submit(edit pool, [[:cutout, :red]], editor)
  expect collect(edit pool, sofa) is none
  expect drain(edit pool) == [:cutout, :red, :blue, :shadow, :blue]

  expect pool.next_done() == sofa
  expect pool.next_done() == catalog
  expect pool.next_done() is none
  expect collect(edit pool, catalog) == [[:blue, :shadow], [:cutout, :blue]]
  expect collect(edit pool, sofa) == [[:cutout, :red]]
  expect collect(edit pool, sofa) is none
  expect pool.job_count() == 0
}

test "a job whose loan is taken back returns to its old place in line" {
  var pool = TestPool.new(1)
  _ = submit(edit pool, [[:red], [:blue], [:shadow]], night)
  expect pool.cancel(submit(edit pool, [[:blue]], editor))
  expect drain(edit pool) == [:red, :blue, :shadow]
}

test "a job waits for its input, and for a worker" {
  var pool = TestPool.new(2)
  _ = submit(edit pool, [[:cutout, :red]], editor)
  cutout = start(edit pool)
  expect drain(edit pool).is_empty()
  _ = submit(edit pool, [[:blue], [:shadow]], night)
  blue = start(edit pool)
  expect drain(edit pool).is_empty()
  finish(edit pool, cutout)
  finish(edit pool, blue)
  expect drain(edit pool) == [:red, :shadow]
}

test "a later request reuses what's done" {
  var pool = TestPool.new(1)
  first = submit(edit pool, [[:cutout, :red]], night)
  _ = drain(edit pool)
  repeat = submit(edit pool, [[:cutout]], night)
  _ = submit(edit pool, [[:cutout, :red, :shadow]], night)
  expect pool.cancel(first)
  expect pool.next_done() == repeat
  expect drain(edit pool) == [:shadow]
}

test "a request for nothing is done at once" {
  var pool = TestPool.new(1)
  nothing = submit(edit pool, [], night)
  expect pool.next_done() == nothing
  expect collect(edit pool, nothing)?.size == 0
}

test "asking again for a job that was abandoned as it ran doesn't start a twin" {
  var pool = TestPool.new(2)
  first = submit(edit pool, [[:cutout, :red]], editor)
  cutout = start(edit pool)
  finish(edit pool, cutout)
  red = start(edit pool)
  expect pool.cancel(first)
  expect pool.priority_of([:cutout, :red]) is none

  second = submit(edit pool, [[:cutout, :red]], editor)
  expect drain(edit pool).is_empty()
  finish(edit pool, red)
  expect collect(edit pool, second) == [[:cutout, :red]]
}

test "an abandoned job and its inputs are dropped when it finishes" {
  var pool = TestPool.new(1)
  sofa = submit(edit pool, [[:cutout, :red, :shadow]], editor)
  cutout = start(edit pool)
  finish(edit pool, cutout)
  red = start(edit pool)
  expect pool.cancel(sofa)
  expect pool.job_count() == 2
  finish(edit pool, red)
  expect pool.job_count() == 0 and pool.next_done() is none
}

type Ending = finish | give_back | fail_try

test "a run from another pool can't end a job that isn't running" {
  sim.allow_panics(1)
  ending = each(Ending.all)
  expect tasks.isolated(() => {
    var pool = TestPool.new(1), other = TestPool.new(1)
    _ = submit(edit pool, [[:cutout], [:red]], night)
    _ = submit(edit other, [[:blue], [:shadow]], night)
    cutout = start(edit pool)
    blue = start(edit other)
    finish(edit other, blue)
    stray = start(edit other)
    match ending {
      :finish => finish(edit pool, stray)
      :give_back => pool.give_back(stray)
      :fail_try => pool.fail_try(stray, :error("unreadable"))
    }

    pool.give_back(cutout)
  }) fails tasks.StopReport { reason: :panic, .. }
}
