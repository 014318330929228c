// A worker's cancel or deadline may cut a job short, and what the job then returns isn't a picture.
import sim
import tasks
import upstream { Failure, Request, Stage, Wait }
import upstream/workers
import ./endings { Interruption, interrupt_after, interruptions }
import ./helpers { night, output_of }
import ./recorders { History }

type Step = draw | pass_on

// A picture is its number of rows.
locked port Renders = workers.SharedPool<Step, Int, Int>

// Each run's step, and the rows that it was given.
locked port Runs = History<(Step, Int)> { add, all }

with Renders = workers.new(), Runs = History {}

const height = 100

// Returns what it has if a wait is cut short.
fn advance(step: Step, input: Frozen<Int>?, edit _progress: Int?) -> Int? {
  var rows = input?.value else 0
  Runs.add((step, rows))
  while rows < height and step is :draw and tasks.sleep(1ms) is :woke { rows += 1 }
  rows
}

fn work() { workers.work(Renders, advance) }

fn expect_queued(request: Request, jobs_left: Size) {
  expect Renders.waiting_for(request)
    == [Wait { chain: 0, step: Step.draw, stage: :queued, priority: night, jobs_left }]
}

test "five workers in turn are cut short, and the request still gets a whole picture" {
  sim.set_max_delay(0ms)
  ending = each(interruptions)
  sofa = Renders.submit([[:draw, :pass_on]], night)
  for _ in 0..5 {
    interrupt_after(10ms, ending, work)
    expect_queued(sofa, 2)
  }

  expect tasks.cancel_when(() => workers.wait(Renders, sofa), work).map(output_of) == [height]
  expect Runs.all() == List.filled(6, (Step.draw, 0)) + [(Step.pass_on, height)]
}

test "a run that's called off and then cut short is a failed try" {
  sim.set_max_delay(0ms)
  sofa = Renders.submit([[:draw]], night)
  for _ in 0..3 {
    expect_queued(sofa, 1)
    _ = tasks.all(
      () => interrupt_after(10ms, :deadline, work),
      () => {
        _ = tasks.sleep(5ms)
        expect Renders.call_off([:draw], "too slow")
      },
    )
  }

  expect Renders.collect(sofa)
    == [:failure(Failure { step: Step.draw, reason: :error("too slow") })]
}

test "a picture is kept if its job computed past the deadline, and never saw it" {
  sim.set_max_delay(0ms)
  start = Clock.monotonic()
  sofa = Renders.submit([[:draw]], night)
  interrupt_after(10ms, :deadline, () => workers.work(Renders, (step, _, _) => {
    Runs.add((step, 0))
    Sim.delay(30)
    expect Clock.monotonic() - start == 30ms
    height
  }))

  expect Renders.collect(sofa)?.map(output_of) == [height]
  expect Runs.all().size == 1
}

test "a picture is kept if its job ran into a time limit of its own" {
  sofa = Renders.submit([[:draw]], night)
  results = tasks.cancel_when(
    () => workers.wait(Renders, sofa),
    () => workers.work(Renders, (step, _, _) => {
      Runs.add((step, 0))
      expect tasks.limit_waits(10ms, () => tasks.sleep(1h)) is :timed_out
      height
    }),
  )

  expect results.map(output_of) == [height]
  expect Runs.all().size == 1
}

// What a job does in the stretch of work during which its worker ends.
table Conduct                 | sees_it: Bool {
  sleeps                      | true
  waits_for_a_wake            | true
  waits_in_a_task             | true
  waits_in_isolation          | true
  waits_with_a_longer_limit   | true
  waits_with_a_shorter_limit  | true
  races                       | true
  asks                        | true
  asks_why                    | true
  yields                      | true
  carries_on                  | false
  cancels_its_own_tasks_first | false
  meets_its_own_limit_first   | false
}

// The worker ends during this wait, and nothing tells the job.
fn outlast_the_worker() { _ = as_cleanup(() => tasks.sleep(2s)) }

fn behave(conduct: Conduct) {
  match conduct {
    :sleeps => sleep_for_long()
    :waits_for_a_wake => _ = tasks.Notify.new().wait()
    :waits_in_a_task => tasks.each_index(2, _ => sleep_for_long())
    :waits_in_isolation => tasks.isolated(sleep_for_long) catch stop { panic("{stop}") }
    :waits_with_a_longer_limit => _ = tasks.within(1m, sleep_for_long)
    :waits_with_a_shorter_limit => {
      outlast_the_worker()
      tasks.limit_waits(1ms, sleep_for_long)
    }
    :races => _ = tasks.race(sleep_for_long, sleep_for_long)
    :asks => {
      outlast_the_worker()
      expect tasks.is_canceled()
    }
    :asks_why => {
      outlast_the_worker()
      expect tasks.cancel_reason() is not none
    }
    :yields => {
      outlast_the_worker()
      expect not tasks.yield_now()
    }
    :carries_on => outlast_the_worker()
    :cancels_its_own_tasks_first => {
      _ = tasks.race(sleep_for_long, () => tasks.sleep(1ms))
      tasks.each_index(2, task => if task == 0 {
        sleep_for_long()
      } else {
        fail Interrupted {}
      }) catch _ {}

      enough = tasks.Notify.new()
      _ = tasks.all(() => enough.wake_all(), () => tasks.cancel_on_wake(enough, sleep_for_long))
      outlast_the_worker()
    }
    :meets_its_own_limit_first => {
      tasks.limit_waits(1ms, sleep_for_long)
      outlast_the_worker()
    }
  }
}

fn sleep_for_long() { _ = tasks.sleep(1h) }

type Answer = picture | checkpoint | error
type Checkpoints = Int where 0 <= it <= 2

// A worker passes some checkpoints, and ends in the stretch after them. Each stretch draws a row.
data Shift { checkpoints: Checkpoints, ending: Interruption, conduct: Conduct, answer: Answer }
type Shifts = List<Shift> where it.size <= 6

data Interrupted {}

fn work_a_shift(shift: Shift, rows_at_start: Int) {
  var stretches = 0
  workers.work(Renders, (step, _, progress) => {
    expect step is :draw
    expect (progress else 0) == rows_at_start + stretches
    stretches += 1
    progress = rows_at_start + stretches
    if stretches <= shift.checkpoints { return none }
    behave(shift.conduct)
    if shift.answer is :error { fail Interrupted {} }
    if shift.answer is :picture { progress } else { none }
  })
}

// The job is older than the other, so it has to come first each time.
fn expect_only_whole_pictures(shifts: [Shift]) {
  sofa = Renders.submit([[:draw]], night)
  _ = Renders.submit([[:pass_on]], night)
  var rows = 0
  for shift in shifts {
    interrupt_after(1s, shift.ending, () => work_a_shift(shift, rows))
    rows += shift.checkpoints + 1
    if shift.answer is :picture and not shift.conduct.sees_it {
      expect Renders.collect(sofa)?.map(output_of) == [rows]
      return
    }

    if shift.answer is :picture { rows = 0 }
    stage: Stage = if rows == 0 { :queued } else { :paused }
    expect Renders.waiting_for(sofa)
      == [Wait { chain: 0, step: Step.draw, stage, priority: night, jobs_left: 1 }]
  }
}

test "a picture is kept exactly when its last stretch didn't see its worker end" {
  expect_only_whole_pictures([
    Shift {
      checkpoints: each(0, 1),
      ending: each(interruptions),
      conduct: each(Conduct.all),
      answer: each(Answer.all),
    },
  ])
}

test "however workers end, a job loses only the work that led to half a picture" (shifts: Shifts) {
  expect_only_whole_pictures(shifts)
}
