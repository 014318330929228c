// Helpers for a shared pool whose callers may be stopped. Each job takes three slices of time, with
// a checkpoint between them.
import tasks
import upstream { Request }
import upstream/workers
import ./endings { end_after }
import ./helpers { Chain, Step, TestResult, failed, made }

pub const slices = 3
pub const slice_time = 10ms

pub locked port Renders = workers.SharedPool<Step, Int, Chain>

// The unit of work that's in the middle of a slice of each job.
pub locked port Slices = Owners { enter, leave }

// How often each job has started from the beginning, and whether it reached its end.
pub locked port Starts = JobStarts { begin, end, expected_result }

pub fn work() { workers.work(Renders, advance) }

// Each is stopped in its first slice, so the most urgent job fails for good after 15 ms.
pub fn stop_three_workers() {
  for _ in 0..3 { end_after(5ms, :panic, work) }
}

// Waits as an editor does, and ignores how that ends.
pub fn wait(request: Request) {
  _ = workers.wait(Renders, request) catch _ {}
}

fn advance(step: Step, input: Frozen<Chain>?, edit progress: Int?) -> Chain? {
  job: Chain = (input?.value else []) + [step]
  expect Slices.enter(job)
  if progress is none { Starts.begin(job) }
  _ = tasks.sleep(slice_time)
  Slices.leave(job)
  progress = (progress else 0) + 1
  if progress != slices { return none }
  Starts.end(job)
  job
}

pub data Owners { units: Map<Chain, tasks.UnitId> = Map() }

pub fn Owners.enter(edit self, job: Chain) -> Bool {
  @units.put(job, tasks.current_unit())?.has_ended() else true
}

pub fn Owners.leave(edit self, job: Chain) { @units.swap_remove(job) }

pub data JobStarts { begun: Map<Chain, Int> = Map(), ended: Set<Chain> = Set() }

pub fn JobStarts.begin(edit self, job: Chain) { @begun.increment(job) }

pub fn JobStarts.end(edit self, job: Chain) { @ended.add(job) }

// Only a stop makes a job start again, so one may be left unfinished only after three starts.
pub fn JobStarts.expected_result(self, chain: Chain) -> TestResult {
  for position, step in chain {
    job = chain[..position + 1]
    if @begun.get(job) == 3 and not @ended.has(job) { return failed(step, :worker_stopped) }
  }

  made(chain)
}
