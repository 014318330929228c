// A pool that tasks and threads share, with a loop for its workers and waits for its requesters.
//
//     locked port Renders = workers.SharedPool<Step, Progress, Output>
//
// Provide that port with `workers.new()`, and call `workers.work` once in each thread or task.
// Keep workers that compute off the requesters' thread, where they would hold up every wait.

pub module

import tasks { Notify }
import ./forest { JobSlot }
import ./roster { Member, Roster }
import ./upstream { ChainResult, EmptyChain, Pool, Priority, Request, Run, Wait }

pub port type SharedPool<Step: Key + Copy + Owned, Progress: Owned, Output: Owned> {
  pool: Pool<Step, Progress, Output>,
  work_added: Notify,
  caller_stopped: Notify,
  awaited: Map<Request, Notify> = Map(),  // Each has its own, so that an output wakes nobody else.
  waiters: Roster<Request> = Roster(),
  feeds: Map<Request, Feed> = Map(),
  takers: Roster<Request> = Roster(),
  workers: Roster<JobSlot?> = Roster(),
  ending: List<JobSlot> = [],  // A checkpoint has told these jobs' workers to end their runs.
}

// A call of `wait`, with the request that it has to collect or cancel.
internal type Waiter = Member<Request>

// A call of `wait_for_next`, with the request whose feed it has to leave.
internal type Taker = Member<Request>

// What a request's takers share, until the last of them ends. It remembers that there are no more,
// since the first to hear that may cancel the request before the others have run.
type Feed { changed: Notify, takers: Size = 0, has_no_more: Bool }

internal type Attempt<Step: Key + Copy + Owned, Output: Owned> =
  | taken((Size, ChainResult<Step, Output>))
  | watching
  | nothing_to_come

// A call of `work`, with the job that it's running, if any.
internal type Worker = Member<JobSlot?>

// What a worker hands in with a run that has ended.
internal type Report<Output: Owned> = finished(Output) | failed(Text) | unfinished

// Why a wait ended without outputs. Either the request isn't in this pool, as when another task has
// canceled or collected it, or the waiting task was canceled or ran out of time, which cancels its
// request.
pub type NoOutputs = request_left | interrupted

NoOutputs is Shown {
  fn text(self) -> Text {
    match self {
      :request_left => "the request was canceled or already collected, or is from another pool"
      :interrupted => "the wait was interrupted, so the request was canceled"
    }
  }
}

// Why `wait_for_next` ended without an answer. These are as in NoOutputs, except that an
// interruption leaves the request live.
pub type NoResult = request_left | interrupted

NoResult is Shown {
  fn text(self) -> Text {
    match self {
      :request_left => "{NoOutputs.request_left}"
      :interrupted => "the wait was interrupted and took nothing, but the request is still live"
    }
  }
}

// Makes a pool with no workers. Each call of `work` is one, for as long as it lasts.
pub fn new<Step: Key + Copy + Owned, Progress: Owned, Output: Owned>() -> SharedPool<Step, Progress, Output>
    uses tasks {
  SharedPool {
    pool: Pool(0, key: Notify.new()),
    work_added: Notify.new(),
    caller_stopped: Notify.new(),
  }
}

// Works on the pool's jobs until this task is canceled.
//
// `advance` is given a job's step, input and progress. It does the work up to the next checkpoint,
// and returns the output if that was the last of it. If it fails, that's a failed try with the
// error's text as its reason, and the job keeps its progress as `advance` left it. It doesn't count
// if this task has been canceled. If a panic or a limit stops this call, that's a failed try too,
// and the job's progress is lost. A job's third failed try fails it for good. If a run is called
// off, that's its one failed try, and this goes on to the next job once `advance` has returned.
//
// If a call of `advance` sees this task's cancel or deadline, by a wait that's cut short or by
// asking, any output that it returns is thrown away, and the job starts again from the beginning.
// That isn't a failed try. If it returns none or fails, its progress is still trusted, so it
// mustn't count the part that was cut short as done.
pub fn work<Step: Key + Copy + Owned, Progress: Owned, Output: Owned, E: Shown>(
  pool: port SharedPool<Step, Progress, Output>,
  advance: fn(Step, Frozen<Output>?, edit Progress?) -> Output? fails E,
) uses tasks {
  worker = pool.add_worker()
  work_added = pool.work_signal()
  while tasks.yield_now() {
    match pool.start(worker) {
      some(run) => work_on(pool, worker, run, advance)
      none => _ = work_added.wait_until(forever, () => pool.can_start())
    }
  }

  pool.remove_worker(worker)
}

// Waits until a request is done, and collects it. However this ends, the request has then left.
pub fn wait<Step: Key + Copy + Owned, Progress: Owned, Output: Owned>(
  pool: port SharedPool<Step, Progress, Output>,
  request: Request,
) -> List<ChainResult<Step, Output>> fails NoOutputs uses tasks {
  waiter = pool.begin_wait(request)
  if pool.watch(request) is some(settled) {
    // A stop may fail a job when no worker is left to notice, so it wakes a waiter too.
    caller_stopped = pool.stop_signal()
    while pool.is_pending(request) and not tasks.is_canceled() {
      _ = tasks.cancel_on_wake(caller_stopped, () => settled.wait())
    }
  }

  pool.end_wait(waiter)
}

// Waits until one of a request's chains is settled, and takes it as `take_next` does. Returns none
// if the request has no remaining chains. If this task is canceled, runs out of time or is stopped
// first, it takes nothing, and the request stays live.
pub fn wait_for_next<Step: Key + Copy + Owned, Progress: Owned, Output: Owned>(
  pool: port SharedPool<Step, Progress, Output>,
  request: Request,
) -> (Size, ChainResult<Step, Output>)? fails NoResult uses tasks {
  (taker, changed) = pool.add_taker(request)
  caller_stopped = pool.stop_signal()
  while tasks.yield_now() {
    match pool.take_or_watch(taker, request) {
      :taken(chain) => return chain
      :watching => _ = tasks.cancel_on_wake(caller_stopped, () => changed.wait())
      :nothing_to_come => break
    }
  }

  pool.end_without_result(taker)
  none
}

// These do what the Pool's methods of the same names do.

pub fn SharedPool.submit(edit self, chains: [List<Step>], priority: Priority) -> Request
    fails EmptyChain uses tasks {
  @clean_up_stops()
  request = @pool.submit(chains, priority)
  @call_next_worker()
  request
}

pub fn SharedPool.set_priority(edit self, request: Request, priority: Priority) -> Bool uses tasks {
  @clean_up_stops()
  @pool.set_priority(request, priority)
}

pub fn SharedPool.cancel(edit self, request: Request) -> Bool uses tasks {
  @clean_up_stops()
  @wake_requester(request)
  @pool.cancel(request)
}

pub fn SharedPool.collect(edit self, request: Request) -> List<ChainResult<Step, Output>>?
    uses tasks {
  @clean_up_stops()
  @pool.collect(request)
}

pub fn SharedPool.take_next(edit self, request: Request) -> (Size, ChainResult<Step, Output>)?
    uses tasks {
  @clean_up_stops()
  taken = try @pool.take_next(request)
  @wake_if_no_more(request)
  taken
}

pub fn SharedPool.withdraw(edit self, request: Request, index: Int) -> Bool uses tasks {
  @clean_up_stops()
  if not @pool.withdraw(request, index) { return false }
  @wake_if_no_more(request)
  if @pool.is_done(request) { @wake_requester(request) }
  true
}

pub fn SharedPool.call_off(edit self, chain: [Step], take error: Text) -> Bool uses tasks {
  @clean_up_stops()
  @pool.call_off(chain, error)
}

pub fn SharedPool.waiting_for(edit self, request: Request) -> List<Wait<Step>>? uses tasks {
  @clean_up_stops()
  @pool.waiting_for(request)
}

pub fn SharedPool.priority_of(edit self, chain: [Step]) -> Priority? uses tasks {
  @clean_up_stops()
  @pool.priority_of(chain)
}

pub fn SharedPool.job_count(edit self) -> Int uses tasks {
  @clean_up_stops()
  @pool.job_count()
}

// The pool is locked only between the calls of `advance`, and never during one.
fn work_on<Step: Key + Copy + Owned, Progress: Owned, Output: Owned, E: Shown>(
  pool: port SharedPool<Step, Progress, Output>,
  worker: Worker,
  take started: Run<Step, Progress, Output>,
  advance: fn(Step, Frozen<Output>?, edit Progress?) -> Output? fails E,
) uses tasks {
  var run = started

  // A stretch that sees a cancel is always the run's last, so one `within` serves for them all.
  // Asking `is_canceled` afterward would also throw away an output that was merely late.
  ended = tasks.within(forever, () => advance_to_end(pool, edit run, advance)) catch error {
    return pool.end_run(
      worker,
      run,
      if tasks.is_canceled() { :unfinished } else { :failed("{error}") },
    )
  }

  report: Report<Output> = match take ended {
    :whole(some(output)) => :finished(output)
    :cut_short(some(_)) => {
      run.progress = none  // `advance` may have used it up to make the output.
      :unfinished
    }
    :whole(none) | :cut_short(none) => :unfinished
  }

  pool.end_run(worker, run, report)
}

// Returns the job's output, or none if the run has to end first. The pool isn't given the run at a
// checkpoint, since what an isolated worker passes to it is copied, progress and all.
fn advance_to_end<Step: Key + Copy + Owned, Progress: Owned, Output: Owned, E>(
  pool: port SharedPool<Step, Progress, Output>,
  edit run: Run<Step, Progress, Output>,
  advance: fn(Step, Frozen<Output>?, edit Progress?) -> Output? fails E,
) -> Output? fails E uses tasks {
  loop {
    if take advance(run.step, run.input, edit run.progress) is some(output) { return output }
    if not (tasks.yield_now() and pool.checkpoint(run.job)) { return none }
  }
}

internal fn SharedPool.add_worker(edit self) -> Worker uses tasks {
  @pool.workers += 1
  @workers.add(none, [@work_added, @caller_stopped])
}

internal fn SharedPool.remove_worker(edit self, worker: Worker) uses tasks {
  @clean_up_stops()  // This may be the one worker that a stop woke.
  _ = @workers.remove(worker)
  @pool.workers -= 1
  @call_next_worker()
}

internal fn SharedPool.work_signal(self) -> Notify { @work_added }

internal fn SharedPool.stop_signal(self) -> Notify { @caller_stopped }

internal fn SharedPool.can_start(edit self) -> Bool uses tasks {
  @clean_up_stops()
  @pool.can_start()
}

internal fn SharedPool.start(edit self, worker: Worker) -> Run<Step, Progress, Output>? uses tasks {
  @clean_up_stops()
  run = try @pool.start()
  @workers.set_duty(worker, run.job)
  @call_next_worker()
  run
}

// Says whether a job's run may carry on. If not, its worker's next call has to end it. Other
// runs count on that in the meantime, so that they don't all yield to one urgent job.
internal fn SharedPool.checkpoint(edit self, job: JobSlot) -> Bool uses tasks {
  @clean_up_stops()
  if @pool.cause_to_end(job, @ending) is none { return true }
  @ending.push(job)
  false
}

internal fn SharedPool.end_run(
  edit self,
  worker: Worker,
  take run: Run<Step, Progress, Output>,
  take report: Report<Output>,
) uses tasks {
  job = run.job
  match take report {
    :finished(output) => @pool.finish(run, output)
    :failed(error) => @pool.fail_try(run, :error(error))
    :unfinished => @pool.give_back(run)
  }

  @workers.set_duty(worker, none)
  @after_run(job)
}

// Follows the end of every run, including one that was lost with its worker. Even an unfinished run
// may settle chains, since it's a failed try if it was called off.
fn SharedPool.after_run(edit self, job: JobSlot) uses tasks {
  @ending.retain(other => other != job)
  @call_next_worker()
  while @pool.next_done() is some(request) { @wake_requester(request) }
  while @pool.next_news() is some(request) { @call_next_taker(request) }
}

// A waiter's own stop wakes another, in case it was the one that had been woken for a worker's.
internal fn SharedPool.begin_wait(edit self, request: Request) -> Waiter uses tasks {
  @clean_up_stops()
  @waiters.add(request, [@work_added, @caller_stopped])
}

internal fn SharedPool.end_wait(edit self, waiter: Waiter) -> List<ChainResult<Step, Output>>
    fails NoOutputs uses tasks {
  request = @waiters.remove(waiter)
  if @collect(request) is some(results) { return results }
  fail if @cancel(request) { NoOutputs.interrupted } else { NoOutputs.request_left }
}

internal fn SharedPool.is_pending(edit self, request: Request) -> Bool uses tasks {
  @clean_up_stops()
  @pool.is_live(request) and not @pool.is_done(request)
}

// Returns what will be woken once a request is done or has left, or none if that's already so.
internal fn SharedPool.watch(edit self, request: Request) -> Notify? uses tasks {
  if not @is_pending(request) { return none }
  @awaited.get_or_insert(request, Notify.new())
}

// Also returns what will be woken when the taker should look again. Its own stop wakes another
// caller, as a waiter's does.
internal fn SharedPool.add_taker(edit self, request: Request) -> (Taker, Notify) fails NoResult
    uses tasks {
  @clean_up_stops()
  if not @pool.is_live(request) { fail NoResult.request_left }
  has_no_more = @pool.has_no_more(request)
  edit feed = @feeds.get_or_insert(request, Feed { changed: Notify.new(), has_no_more })
  feed.takers += 1
  (@takers.add(request, [@work_added, @caller_stopped]), feed.changed)
}

// A taker that gets a result is removed in the same call, so that it has only to return it.
internal fn SharedPool.take_or_watch(
  edit self,
  taker: Taker,
  request: Request,
) -> Attempt<Step, Output> uses tasks {
  if @take_next(request) is some(chain) {
    @leave_feed(@takers.remove(taker))
    return :taken(chain)
  }

  if not @pool.is_live(request) or @pool.has_no_more(request) { return :nothing_to_come }
  @pool.watch(request)
  :watching
}

// Removes a taker, and fails unless that's because there are no more.
internal fn SharedPool.end_without_result(edit self, taker: Taker) fails NoResult uses tasks {
  @clean_up_stops()  // This may be the one caller that a stop woke.
  request = @takers.remove(taker)
  has_no_more = @feeds.get(request)?.has_no_more == true
  @leave_feed(request)
  if has_no_more { return }
  fail if @pool.is_live(request) { NoResult.interrupted } else { NoResult.request_left }
}

fn SharedPool.leave_feed(edit self, request: Request) uses tasks {
  edit feed = @feeds.get(request) else panic("a feed is kept while it has takers")
  feed.takers -= 1
  if feed.takers == 0 { @feeds.swap_remove(request) } else { @call_next_taker(request) }
}

// A result wakes just one taker on each core. That one may leave results behind or take none, so
// each taker that leaves calls this, however it ends.
fn SharedPool.call_next_taker(edit self, request: Request) uses tasks {
  feed = @feeds.get(request) else return
  if @pool.has_result(request) {
    feed.changed.wake_one()
  } else if @pool.is_live(request) {
    @pool.watch(request)
  }
}

fn SharedPool.wake_if_no_more(edit self, request: Request) uses tasks {
  if @pool.has_no_more(request) and edit @feeds.get(request) is some(feed) {
    feed.has_no_more = true
    feed.changed.wake_all()
  }
}

// This wakes just one idle worker on each core, so a worker calls it again as it starts a job or
// leaves. One that's stopped wakes another through the roster.
fn SharedPool.call_next_worker(self) uses tasks {
  if @pool.can_start() { @work_added.wake_one() }
}

fn SharedPool.wake_requester(edit self, request: Request) uses tasks {
  if @awaited.swap_remove(request) is some(settled) { settled.wake_all() }
  if @feeds.get(request) is some(feed) { feed.changed.wake_all() }
}

// Does what callers would have done on their way out, if a panic or a limit hadn't stopped them. A
// stop wakes an idle worker, and a waiter or a taker, to call this, but there may be neither, so
// the other calls begin with it.
fn SharedPool.clean_up_stops(edit self) uses tasks {
  for request in @waiters.remove_stopped() {
    @wake_requester(request)
    _ = @pool.cancel(request)
  }

  for request in @takers.remove_stopped() { @leave_feed(request) }
  for running in @workers.remove_stopped() {
    @pool.workers -= 1
    job = running else continue
    @pool.fail_lost_try(job)
    @after_run(job)
  }
}
