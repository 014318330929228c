import upstream { EmptyChain }
import ./helpers { Step, TestPool, editor, night }

test "chains share the jobs that they begin with, and no others" {
  var pool = TestPool.new(1)
  _ = pool.submit([[:cutout, :red, :shadow]], night)
  _ = pool.submit([[:cutout, :red, :shadow], [:cutout, :blue, :shadow]], night)
  expect pool.job_count() == 5
}

test "an editor lends priority to a whole chain, and takes it back" {
  var pool = TestPool.new(1)
  _ = pool.submit([[:cutout, :red], [:cutout, :blue]], night)
  sofa = pool.submit([[:cutout, :red, :shadow]], editor)
  expect pool.priority_of([:cutout]) == editor
  expect pool.priority_of([:cutout, :red]) == editor
  expect pool.priority_of([:cutout, :blue]) == night

  expect pool.cancel(sofa)
  expect pool.priority_of([:cutout]) == night
  expect pool.priority_of([:cutout, :red]) == night
  expect pool.priority_of([:cutout, :red, :shadow]) is none
}

test "a job is kept, and stays urgent, until the second of two equal requests leaves" {
  var pool = TestPool.new(1)
  first = pool.submit([[:cutout, :red]], editor)
  second = pool.submit([[:cutout, :red], [:cutout, :red]], editor)
  expect pool.cancel(first)
  expect pool.priority_of([:cutout]) == editor and pool.job_count() == 2
  expect pool.cancel(second)
  expect pool.job_count() == 0 and pool.request_count() == 0
}

test "any Int is a priority" {
  var pool = TestPool.new(1)
  _ = pool.submit([[:cutout]], Int.min_value())
  sofa = pool.submit([[:cutout]], Int.max_value())
  expect pool.priority_of([:cutout]) == Int.max_value()
  expect pool.cancel(sofa)
  expect pool.priority_of([:cutout]) == Int.min_value()
}

test "a change stops at the first job that a more urgent request needs" {
  var pool = TestPool.new(1)
  trunk = List.filled(50, Step.cutout)
  _ = pool.submit([trunk], editor)
  branch = pool.submit([trunk + [Step.red, :shadow]], night)
  before = pool.jobs_touched()
  expect pool.set_priority(branch, 5)
  expect pool.jobs_touched() - before == 3
}

test "a request that has left can't disturb the one that takes its place" {
  var pool = TestPool.new(1)
  gone = pool.submit([[:cutout]], night)
  expect pool.cancel(gone)
  _ = pool.submit([[:cutout]], night)
  expect not pool.cancel(gone)
  expect not pool.set_priority(gone, editor)
  expect pool.priority_of([:cutout]) == night
}

test "a request with an empty chain is refused whole" {
  var pool = TestPool.new(1)
  expect pool.submit([[:cutout], []], night) fails EmptyChain { index: 1 }
  expect pool.job_count() == 0 and pool.request_count() == 0
}
