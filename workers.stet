// A pool that tasks and threads share, with a loop for its workers and waits for its requesters.
//
//     locked port Renders = workers.SharedPool<Step, Progress, Output>
//
// Provide that port with `workers.new()`, and call `workers.work` once in each thread or task.
// Keep workers that compute off the requesters' thread, where they would hold up every wait.

pub module

part waits

import tasks { Notify }
import ./forest { JobSlot }
import ./roster { Member, Roster }
import ./upstream { ChainResult, EmptyChain, Pool, Priority, Request, Run, Wait }

pub port type SharedPool<Step: Key + Copy + Owned, Progress: Owned, Output: Owned> {
  pool: Pool<Step, Progress, Output>,
  work_added: Notify,
  caller_stopped: Notify,
  waiters: Roster<(Request, Goal)> = Roster(),
  rooms: Map<Request, Room> = Map(),  // Each has its own, so that its results wake nobody else.
  workers: Roster<JobSlot?> = Roster(),
  ending: List<JobSlot> = [],  // A checkpoint has told these jobs' workers to end their runs.
}

// A call of `work`, with the job that it's running, if any.
internal type Worker = Member<JobSlot?>

// What a worker hands in with a run that has ended.
internal type Report<Output: Owned> = finished(Output) | failed(Text) | unfinished

// Makes a pool with no workers. Each call of `work` is one, for as long as it lasts.
pub fn new<Step: Key + Copy + Owned, Progress: Owned, Output: Owned>() -> SharedPool<Step, Progress, Output>
    uses tasks {
  SharedPool {
    pool: Pool(0, key: Notify.new()),
    work_added: Notify.new(),
    caller_stopped: Notify.new(),
  }
}

// Works on the pool's jobs until this task is canceled.
//
// `advance` is given a job's step, input and progress. It does the work up to the next checkpoint,
// and returns the output if that was the last of it. If it fails, that's a failed try with the
// error's text as its reason, and the job keeps its progress as `advance` left it. It doesn't count
// if this task has been canceled. If a panic or a limit stops this call, that's a failed try too,
// and the job's progress is lost. A job's third failed try fails it for good. If a run is called
// off, that's its one failed try, and this goes on to the next job once `advance` has returned.
//
// If a call of `advance` sees this task's cancel or deadline, by a wait that's cut short or by
// asking, any output that it returns is thrown away, and the job starts again from the beginning.
// That isn't a failed try. If it returns none or fails, its progress is still trusted, so it
// mustn't count the part that was cut short as done.
pub fn work<Step: Key + Copy + Owned, Progress: Owned, Output: Owned, E: Shown>(
  pool: port SharedPool<Step, Progress, Output>,
  advance: fn(Step, Frozen<Output>?, edit Progress?) -> Output? fails E,
) uses tasks {
  worker = pool.add_worker()
  work_added = pool.work_signal()
  while tasks.yield_now() {
    match pool.start(worker) {
      some(run) => work_on(pool, worker, run, advance)
      none => _ = work_added.wait_until(forever, () => pool.can_start())
    }
  }

  pool.remove_worker(worker)
}

// These do what the Pool's methods of the same names do.

pub fn SharedPool.submit(edit self, chains: [List<Step>], priority: Priority) -> Request
    fails EmptyChain uses tasks {
  @clean_up_stops()
  request = @pool.submit(chains, priority)
  @wake_idle_worker()
  request
}

pub fn SharedPool.set_priority(edit self, request: Request, priority: Priority) -> Bool uses tasks {
  @clean_up_stops()
  @pool.set_priority(request, priority)
}

pub fn SharedPool.cancel(edit self, request: Request) -> Bool uses tasks {
  @clean_up_stops()
  @wake_all_waiters(request)
  @pool.cancel(request)
}

pub fn SharedPool.collect(edit self, request: Request) -> List<ChainResult<Step, Output>>?
    uses tasks {
  @clean_up_stops()
  @pool.collect(request)  // Its waiters were all woken when it became done.
}

pub fn SharedPool.take_next(edit self, request: Request) -> (Size, ChainResult<Step, Output>)?
    uses tasks {
  @clean_up_stops()
  taken = try @pool.take_next(request)
  if @pool.has_no_more(request) { @wake_all_waiters(request) }
  taken
}

pub fn SharedPool.withdraw(edit self, request: Request, index: Int) -> Bool uses tasks {
  @clean_up_stops()
  if not @pool.withdraw(request, index) { return false }
  if @pool.is_done(request) { @wake_all_waiters(request) }
  true
}

pub fn SharedPool.call_off(edit self, chain: [Step], take error: Text) -> Bool uses tasks {
  @clean_up_stops()
  @pool.call_off(chain, error)
}

pub fn SharedPool.waiting_for(edit self, request: Request) -> List<Wait<Step>>? uses tasks {
  @clean_up_stops()
  @pool.waiting_for(request)
}

pub fn SharedPool.priority_of(edit self, chain: [Step]) -> Priority? uses tasks {
  @clean_up_stops()
  @pool.priority_of(chain)
}

pub fn SharedPool.job_count(edit self) -> Int uses tasks {
  @clean_up_stops()
  @pool.job_count()
}

// The pool is locked only between the calls of `advance`, and never during one.
fn work_on<Step: Key + Copy + Owned, Progress: Owned, Output: Owned, E: Shown>(
  pool: port SharedPool<Step, Progress, Output>,
  worker: Worker,
  take started: Run<Step, Progress, Output>,
  advance: fn(Step, Frozen<Output>?, edit Progress?) -> Output? fails E,
) uses tasks {
  var run = started

  // A stretch that sees a cancel is always the run's last, so one `within` serves for them all.
  // Asking `is_canceled` afterward would also throw away an output that was merely late.
  ended = tasks.within(forever, () => advance_to_end(pool, edit run, advance)) catch error {
    return pool.end_run(
      worker,
      run,
      if tasks.is_canceled() { :unfinished } else { :failed("{error}") },
    )
  }

  report: Report<Output> = match take ended {
    :whole(some(output)) => :finished(output)
    :cut_short(some(_)) => {
      run.progress = none  // `advance` may have used it up to make the output.
      :unfinished
    }
    :whole(none) | :cut_short(none) => :unfinished
  }

  pool.end_run(worker, run, report)
}

// Returns the job's output, or none if the run has to end first. The pool isn't given the run at a
// checkpoint, since what an isolated worker passes to it is copied, progress and all.
fn advance_to_end<Step: Key + Copy + Owned, Progress: Owned, Output: Owned, E>(
  pool: port SharedPool<Step, Progress, Output>,
  edit run: Run<Step, Progress, Output>,
  advance: fn(Step, Frozen<Output>?, edit Progress?) -> Output? fails E,
) -> Output? fails E uses tasks {
  loop {
    if take advance(run.step, run.input, edit run.progress) is some(output) { return output }
    if not (tasks.yield_now() and pool.checkpoint(run.job)) { return none }
  }
}

internal fn SharedPool.add_worker(edit self) -> Worker uses tasks {
  @pool.workers += 1
  @workers.add(none, [@work_added, @caller_stopped])
}

internal fn SharedPool.remove_worker(edit self, worker: Worker) uses tasks {
  @clean_up_stops()  // This may be the one worker that a stop woke.
  _ = @workers.remove(worker)
  @pool.workers -= 1
  @wake_idle_worker()
}

internal fn SharedPool.work_signal(self) -> Notify { @work_added }

internal fn SharedPool.can_start(edit self) -> Bool uses tasks {
  @clean_up_stops()
  @pool.can_start()
}

internal fn SharedPool.start(edit self, worker: Worker) -> Run<Step, Progress, Output>? uses tasks {
  @clean_up_stops()
  run = try @pool.start()
  @workers.set_duty(worker, run.job)
  @wake_idle_worker()
  run
}

// Says whether a job's run may carry on. If not, its worker's next call has to end it. Other
// runs count on that in the meantime, so that they don't all yield to one urgent job.
internal fn SharedPool.checkpoint(edit self, job: JobSlot) -> Bool uses tasks {
  @clean_up_stops()
  if @pool.cause_to_end(job, @ending) is none { return true }
  @ending.push(job)
  false
}

internal fn SharedPool.end_run(
  edit self,
  worker: Worker,
  take run: Run<Step, Progress, Output>,
  take report: Report<Output>,
) uses tasks {
  job = run.job
  match take report {
    :finished(output) => @pool.finish(run, output)
    :failed(error) => @pool.fail_try(run, :error(error))
    :unfinished => @pool.give_back(run)
  }

  @workers.set_duty(worker, none)
  @after_run(job)
}

// Follows the end of every run, including one that was lost with its worker. Even an unfinished run
// may settle chains, since it's a failed try if it was called off.
fn SharedPool.after_run(edit self, job: JobSlot) uses tasks {
  @ending.retain(other => other != job)
  @wake_idle_worker()
  while @pool.next_done() is some(request) { @wake_all_waiters(request) }
  while @pool.next_news() is some(request) { @wake_for_result(request) }
}

// This wakes just one idle worker on each core, so a worker calls it again as it starts a job or
// leaves. One that's stopped wakes another through the roster.
fn SharedPool.wake_idle_worker(self) uses tasks {
  if @pool.can_start() { @work_added.wake_one() }
}

// Does what callers would have done on their way out, if a panic or a limit hadn't stopped them. A
// stop wakes an idle worker and a waiter to call this, but there may be neither, so the other calls
// begin with it.
fn SharedPool.clean_up_stops(edit self) uses tasks {
  for (request, goal) in @waiters.remove_stopped() {
    @leave_room(request, goal)
    if goal is :all_results {
      @wake_all_waiters(request)
      _ = @pool.cancel(request)
    }
  }

  for running in @workers.remove_stopped() {
    @pool.workers -= 1
    job = running else continue
    @pool.fail_lost_try(job)
    @after_run(job)
  }
}
