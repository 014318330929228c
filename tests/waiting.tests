import upstream { Wait }
import ./helpers { Step, TestPool, drain, editor, finish, night, start, submit }

test "a request follows its chain from job to job" {
  var pool = TestPool.new(1)
  sofa = submit(edit pool, [[:cutout, :red]], editor)
  queued = Wait { chain: 0, step: Step.cutout, stage: :queued, priority: editor, jobs_left: 2 }
  expect pool.waiting_for(sofa) == [queued]

  var cutout = start(edit pool)
  expect pool.waiting_for(sofa) == [Wait { ..queued, stage: :running }]
  cutout.progress = 1
  pool.give_back(cutout)
  expect pool.waiting_for(sofa) == [Wait { ..queued, stage: :paused }]

  resumed = start(edit pool)
  finish(edit pool, resumed)
  expect pool.waiting_for(sofa) == [Wait { ..queued, step: :red, jobs_left: 1 }]
  _ = drain(edit pool)
  expect pool.waiting_for(sofa)?.size == 0
  expect pool.cancel(sofa)
  expect pool.waiting_for(sofa) is none
}

test "finished chains are left out, and a shared job shows the priority that it was lent" {
  var pool = TestPool.new(1)
  catalog = submit(edit pool, [[:cutout], [:cutout, :red, :shadow], [:cutout, :blue]], night)
  cutout = start(edit pool)
  finish(edit pool, cutout)
  _ = submit(edit pool, [[:cutout, :red]], editor)
  expect pool.waiting_for(catalog) == [
    Wait { chain: 1, step: Step.red, stage: :queued, priority: editor, jobs_left: 2 },
    Wait { chain: 2, step: Step.blue, stage: :queued, priority: night, jobs_left: 1 },
  ]
}
