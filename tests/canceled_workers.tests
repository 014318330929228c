// A worker's cancel or deadline may cut a job short, and what the job then returns isn't a picture.
import sim
import tasks
import upstream { Failure, Request, Wait }
import upstream/workers
import ./helpers { night, output_of }

type Step = draw | pass_on

// A picture is its number of rows.
locked port Renders = workers.SharedPool<Step, Int, Int>
locked port Runs = Diary { note, all }

// Each run's step, and the rows that it was given.
type Diary { runs: List<(Step, Int)> = [] }

fn Diary.note(edit self, step: Step, rows: Int) { @runs.push((step, rows)) }

fn Diary.all(self) -> List<(Step, Int)> { @runs }

with Renders = workers.new(), Runs = Diary {}

const height = 100

// Returns what it has if a wait is cut short.
fn advance(step: Step, input: Frozen<Int>?, edit _progress: Int?) -> Int? {
  var rows = input?.value else 0
  Runs.note(step, rows)
  while rows < height and step is :draw and tasks.sleep(1ms) is :woke { rows += 1 }
  rows
}

fn work() { workers.work(Renders, advance) }

type Ending = deadline | cancel

fn end_after(time: Duration, ending: Ending, worker: concurrent fn()) {
  match ending {
    :deadline => tasks.limit_waits(time, worker)
    :cancel => tasks.cancel_when(() => { _ = tasks.sleep(time) }, worker)
  }
}

fn expect_queued(request: Request, jobs_left: Size) {
  expect Renders.waiting_for(request)
    == [Wait { chain: 0, step: Step.draw, stage: :queued, priority: night, jobs_left }]
}

test "five workers in turn are cut short, and the request still gets a whole picture" {
  sim.set_max_delay(0ms)
  ending = each(Ending.all)
  sofa = Renders.submit([[:draw, :pass_on]], night)
  for _ in 0..5 {
    end_after(10ms, ending, work)
    expect_queued(sofa, 2)
  }

  expect tasks.cancel_when(() => workers.wait(Renders, sofa), work).map(output_of) == [height]
  expect Runs.all() == List.filled(6, (Step.draw, 0)) + [(Step.pass_on, height)]
}

test "a run that's called off and then cut short is a failed try" {
  sim.set_max_delay(0ms)
  sofa = Renders.submit([[:draw]], night)
  for _ in 0..3 {
    expect_queued(sofa, 1)
    _ = tasks.all(
      () => end_after(10ms, :deadline, work),
      () => {
        _ = tasks.sleep(5ms)
        expect Renders.call_off([:draw], "too slow")
      },
    )
  }

  expect Renders.collect(sofa)
    == [:failure(Failure { step: Step.draw, reason: :error("too slow") })]
}

test "a picture is kept if its job computed past the deadline, and never saw it" {
  sim.set_max_delay(0ms)
  sofa = Renders.submit([[:draw]], night)
  end_after(10ms, :deadline, () => workers.work(Renders, (step, _, _) => {
    Runs.note(step, 0)
    Sim.delay(30)
    height
  }))

  expect Renders.collect(sofa)?.map(output_of) == [height]
  expect Runs.all().size == 1
}

test "a picture is kept if its job ran into a time limit of its own" {
  sofa = Renders.submit([[:draw]], night)
  results = tasks.cancel_when(
    () => workers.wait(Renders, sofa),
    () => workers.work(Renders, (step, _, _) => {
      Runs.note(step, 0)
      expect tasks.limit_waits(10ms, () => tasks.sleep(1h)) is :timed_out
      height
    }),
  )

  expect results.map(output_of) == [height]
  expect Runs.all().size == 1
}
