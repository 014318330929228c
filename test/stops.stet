// Panics stop workers and editors on real threads, where tests/stopped_workers.tests and
// tests/stopped_editors.tests have simulated ones. Each worker's core then ends, so only an idle
// worker on another core can take its job over.
import cores
import tasks
import upstream { Failure }
import upstream/workers
import ../tests/recorders { Counter }

const rounds = 20
const threads = 3
const bad_step = 13

locked port Renders = workers.SharedPool<Int, Int, Int>
locked port Tries = Counter { add }

// Only the last worker to try the first job finishes it, and none finishes the bad one.
fn advance(step: Int, _input: Frozen<Int>?, edit _progress: Int?) -> Int? {
  _ = tasks.sleep(2ms)
  if Tries.add() < threads - 1 or step == bad_step { panic("this worker is meant to stop") }
  step
}

fn work() {
  tasks.isolated(() => workers.work(Renders, advance)) catch tasks.StopReport(_) {}
}

fn ask() {
  abandoned = Renders.submit([List.filled(100_000, 7)], 9)
  _ = tasks.isolated(
    () => tasks.cancel_when(
      () => workers.wait(Renders, abandoned),
      () => {
        if tasks.sleep(1ms) is :woke { panic("this editor is meant to stop") }
      },
    )
  ) catch tasks.StopReport(_) {}

  results = tasks.limit_waits(30s, () => workers.wait(Renders, Renders.submit([[7]], 0)))
  if not (results is [:output(output)] and output.value == 7) { panic("the output is wrong") }

  // A job of the abandoned chain may be running, and is dropped once this one has had its turn.
  _ = tasks.limit_waits(30s, () => workers.wait(Renders, Renders.submit([[8]], 0)))
  if Renders.job_count() != 0 { panic("jobs were left behind") }
  tasks.cancel_siblings()
}

// Every worker is stopped by this job, so only the editor is left to notice that it has failed.
fn ask_for_a_bad_photograph() {
  start = Clock.monotonic()
  results = tasks.limit_waits(30s, () => workers.wait(Renders, Renders.submit([[bad_step]], 0)))
  if Clock.monotonic() - start >= 30s { panic("the editor wasn't woken") }
  if results != [:failure(Failure { step: bad_step, reason: :worker_stopped })] {
    panic("the job didn't fail")
  }
}

// The same goes for an uploader.
fn upload_a_bad_photograph() {
  catalog = Renders.submit([[bad_step]], 0)
  next = tasks.limit_waits(30s, () => workers.wait_for_next(Renders, catalog))
  if next is not some((0, :failure(_))) { panic("the uploader didn't get the failure") }
}

fn main() {
  for _ in 0..rounds {
    with Renders = workers.new(), Tries = Counter {} {
      _ = tasks.all(() => cores.each(threads, _ => work()), ask)
      _ = tasks.all(() => cores.each(threads, _ => work()), ask_for_a_bad_photograph)
      _ = tasks.all(() => cores.each(threads, _ => work()), upload_a_bad_photograph)
    }
  }
}
