import ./helpers { TestPool, drain, editor, finish, last_checkpoint, night, start, submit }

test "a job yields to the editor, and then resumes from its checkpoint ahead of newer jobs" {
  var pool = TestPool.new(1)
  _ = submit(edit pool, [[:blue], [:shadow]], night)
  var blue = start(edit pool)
  expect blue.progress is none
  blue.progress = 40
  _ = submit(edit pool, [[:red]], editor)
  expect last_checkpoint(edit pool, blue) == :yielded

  red = start(edit pool)
  expect red.step == :red and red.progress is none
  finish(edit pool, red)
  resumed = start(edit pool)
  expect resumed.step == :blue and resumed.progress == 40
  finish(edit pool, resumed)
}

test "a job doesn't yield to an equal" {
  var pool = TestPool.new(1)
  older = submit(edit pool, [[:red]], night)
  _ = submit(edit pool, [[:blue]], editor)
  blue = start(edit pool)
  expect pool.set_priority(older, editor)
  expect last_checkpoint(edit pool, blue) == :carried_on
}

test "a running job is shielded by a loan until it's taken back" {
  var pool = TestPool.new(1)
  _ = submit(edit pool, [[:cutout]], night)
  cutout = start(edit pool)
  _ = submit(edit pool, [[:blue]], 5)
  sofa = submit(edit pool, [[:cutout, :red]], editor)
  is_canceled = each(false, true)
  if is_canceled { expect pool.cancel(sofa) }
  expect last_checkpoint(edit pool, cutout) == if is_canceled { :yielded } else { :carried_on }
}

test "nothing yields to a job that an idle worker can take" {
  var pool = TestPool.new(each(2, 1 << 56))
  _ = submit(edit pool, [[:blue]], night)
  blue = start(edit pool)
  _ = submit(edit pool, [[:red]], editor)
  expect last_checkpoint(edit pool, blue) == :carried_on
}

test "one urgent job displaces only one running job" {
  var pool = TestPool.new(2)
  _ = submit(edit pool, [[:blue], [:shadow]], night)
  blue = start(edit pool)
  shadow = start(edit pool)
  _ = submit(edit pool, [[:cutout, :red]], editor)
  expect last_checkpoint(edit pool, blue) == :yielded
  expect last_checkpoint(edit pool, shadow) == :carried_on
}

test "a job that nobody needs is dropped at its checkpoint, with its inputs" {
  var pool = TestPool.new(1)
  sofa = submit(edit pool, [[:cutout, :red]], editor)
  cutout = start(edit pool)
  finish(edit pool, cutout)
  red = start(edit pool)
  expect pool.cancel(sofa)
  expect last_checkpoint(edit pool, red) == :dropped
  expect pool.job_count() == 0 and drain(edit pool).is_empty()
}

test "a checkpoint outlives the request that it was made for, if another needs the job" {
  var pool = TestPool.new(1)
  first = submit(edit pool, [[:cutout]], editor)
  var cutout = start(edit pool)
  cutout.progress = 7
  pool.give_back(cutout)
  _ = submit(edit pool, [[:cutout, :red]], night)
  expect pool.cancel(first)
  resumed = start(edit pool)
  expect resumed.progress == 7
  finish(edit pool, resumed)
}

test "when a worker is taken away, one job yields and doesn't restart" {
  var pool = TestPool.new(2)
  _ = submit(edit pool, [[:blue], [:shadow]], night)
  blue = start(edit pool)
  shadow = start(edit pool)
  pool.workers = 1
  expect last_checkpoint(edit pool, blue) == :yielded
  expect drain(edit pool).is_empty()
  expect last_checkpoint(edit pool, shadow) == :carried_on
}
