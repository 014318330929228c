// A try is called off in a plain Pool.
import upstream { Wait }
import ./studio {
  Studio, cutout, draw_the_rest, draw_two_rows, failed_cutout, finish, made, make, red, start,
  stop_at_checkpoint,
}

test "a run that's called off stops at its checkpoint, and starts again ahead of newer jobs" {
  var pool = Studio.new(1)
  a = pool.submit([cutout(1, [red]), cutout(2)], 0)
  var run = start(edit pool, cutout(1))
  draw_two_rows(edit run)
  expect pool.call_off(cutout(1), "too slow")
  expect not pool.call_off(cutout(1), "too slow")
  expect stop_at_checkpoint(edit pool, run) == :called_off
  make(edit pool, [cutout(1), cutout(1, [red]), cutout(2)])
  expect pool.collect(a) == [made(cutout(1, [red])), made(cutout(2))]
}

test "the output of a run that was called off is thrown away" {
  var pool = Studio.new(1)
  a = pool.submit([cutout(1, [red])], 0)
  run = start(edit pool, cutout(1))
  expect pool.call_off(cutout(1), "too slow")
  pool.finish(run, draw_the_rest(cutout(9)[0], none, none))
  expect not pool.is_done(a)
  expect pool.waiting_for(a)
    == [Wait { chain: 0, step: cutout(1)[0], stage: :queued, priority: 0, jobs_left: 2 }]

  make(edit pool, [cutout(1)])
  recolor = start(edit pool, cutout(1, [red]))
  expect recolor.input is some(input) and made(cutout(1)) == :output(input)
  finish(edit pool, recolor)
  expect pool.collect(a) == [made(cutout(1, [red]))]
}

test "a run that's called off is one failed try, even if its worker fails it or gives it back" {
  var pool = Studio.new(1)
  a = pool.submit([cutout(1, [red]), cutout(2)], 0)
  var first = start(edit pool, cutout(1))
  draw_two_rows(edit first)
  pool.fail_try(first, :error("a"))

  second = start(edit pool, cutout(1), rows: 2)
  expect pool.call_off(cutout(1), "b")
  pool.fail_try(second, :error("x"))

  third = start(edit pool, cutout(1))
  expect pool.call_off(cutout(1), "c")
  pool.give_back(third)
  make(edit pool, [cutout(2)])
  expect pool.collect(a) == [failed_cutout(1, "c"), made(cutout(2))]
}

test "calling off does nothing to a job that isn't running" {
  var pool = Studio.new(1)
  _ = pool.submit([cutout(1, [red, :shadow]), cutout(2)], 0)
  make(edit pool, [cutout(1)])
  var run = start(edit pool, cutout(1, [red]))
  draw_two_rows(edit run)
  _ = pool.submit([cutout(3)], 10) catch _ { panic("the chain isn't empty") }
  expect stop_at_checkpoint(edit pool, run) == :yielded

  jobs = [cutout(1), cutout(1, [red]), cutout(1, [red, :shadow]), cutout(2), cutout(3)]
  for chain in jobs[..] + [cutout(9), []] { expect not pool.call_off(chain, "too slow") }
  make(edit pool, [cutout(3)])
  resumed = start(edit pool, cutout(1, [red]), rows: 2)
  finish(edit pool, resumed)
}

test "a run that's called off saves nothing as it makes way, and an unneeded one can't be" {
  var pool = Studio.new(1)
  a = pool.submit([cutout(1)], 0)
  var first = start(edit pool, cutout(1))
  draw_two_rows(edit first)
  expect pool.call_off(cutout(1), "too slow")
  b = pool.submit([cutout(2)], 10) catch _ { panic("the chain isn't empty") }
  expect stop_at_checkpoint(edit pool, first) == :called_off
  make(edit pool, [cutout(2)])
  expect pool.collect(b) == [made(cutout(2))]

  second = start(edit pool, cutout(1))
  expect pool.cancel(a)
  expect not pool.call_off(cutout(1), "too slow")
  expect stop_at_checkpoint(edit pool, second) == :dropped
  expect pool.job_count() == 0
}

test "an idle worker doesn't get a job until the run that was called off has ended" {
  var pool = Studio.new(2)
  a = pool.submit([cutout(1)], 0)
  run = start(edit pool, cutout(1))
  expect pool.call_off(cutout(1), "too slow")
  expect not pool.can_start() and pool.running == 1
  expect pool.waiting_for(a) is some([wait]) and wait.stage == :running
  expect stop_at_checkpoint(edit pool, run) == :called_off
  make(edit pool, [cutout(1)])
}

test "a called-off run whose requester leaves is dropped, unless a new request takes it over" {
  var pool = Studio.new(1)
  a = pool.submit([cutout(1)], 0)
  for error in ["a", "b"] {
    failing = start(edit pool, cutout(1))
    pool.fail_try(failing, :error(error))
  }

  run = start(edit pool, cutout(1))
  expect pool.call_off(cutout(1), "c")
  expect pool.cancel(a)
  if each(false, true) {
    heir = pool.submit([cutout(1)], 0) catch _ { panic("the chain isn't empty") }
    expect not pool.call_off(cutout(1), "d")
    finish(edit pool, run)
    expect pool.collect(heir) == [failed_cutout(1, "c")]
  } else {
    expect stop_at_checkpoint(edit pool, run) == :dropped
  }

  expect pool.job_count() == 0
}
