// How a task waits on a shared pool's request. Both waits join the request's room, sleep there
// until they have an answer, and then leave. A waiter is woken in one of three ways:
// - `wake_all_waiters` wakes the whole room, once the request is done or leaves.
// - `wake_for_result` wakes one that wants the next result, when there's one to take.
// - The roster wakes any one waiter when a caller is stopped, so that it calls `clean_up_stops`.
part of workers

// What `wait` wants, and what `wait_for_next` does.
internal type Goal = all_results | next_result

// A call of either wait.
internal type Waiter { member: Member<(Request, Goal)>, signal: Notify, caller_stopped: Notify }

// What a request's waiters share, until the last of them leaves. It remembers that there are no
// more results, since the first to hear that may cancel the request before the others have run.
type Room { for_all: Line, for_next: Line, has_no_more: Bool }

// A room's waiters that have the same goal. It has its own signal, so that a wake for one result
// isn't used up by a task that wants them all.
type Line { signal: Notify, size: Size = 0 }

fn Room.line(self, goal: Goal) -> edit Line {
  if goal is :all_results { @for_all } else { @for_next }
}

// A waiter's own stop wakes another, in case it was the one that had been woken for a worker's.
fn SharedPool.add_waiter(edit self, request: Request, goal: Goal) -> Waiter uses tasks {
  has_no_more = @pool.has_no_more(request)
  edit room = @rooms.get_or_insert_by(request, () => Room {
    for_all: Line { signal: Notify.new() },
    for_next: Line { signal: Notify.new() },
    has_no_more,
  })

  room.line(goal).size += 1
  member = @waiters.add((request, goal), [@work_added, @caller_stopped])
  Waiter { member, signal: room.line(goal).signal, caller_stopped: @caller_stopped }
}

// A stop may fail a job when no worker is left to notice, so it wakes a waiter too.
fn Waiter.sleep(self) uses tasks {
  _ = tasks.cancel_on_wake(@caller_stopped, () => @signal.wait())
}

fn SharedPool.remove_waiter(edit self, waiter: Waiter) uses tasks {
  (request, goal) = @waiters.remove(waiter.member)
  @leave_room(request, goal)
}

// A waiter that was woken for a result may leave others behind or take none, so it passes the wake
// on, however it ends.
fn SharedPool.leave_room(edit self, request: Request, goal: Goal) uses tasks {
  edit room = @rooms.get(request) else panic("a room is kept while it has waiters")
  room.line(goal).size -= 1
  if room.for_all.size == 0 and room.for_next.size == 0 {
    @rooms.swap_remove(request)
  } else if goal is :next_result {
    @wake_for_result(request)
  }
}

// Why `wait` collected nothing. Either the request isn't in this pool, as when another task has
// canceled or collected it, or the waiting task was canceled or ran out of time, which cancels its
// request.
//
// Despite its name, this never means that chains failed, since a failure is a result too. The name
// has to stay on the type itself, because an importer can't implement a trait for an alias.
pub type NoOutputs = request_left | interrupted

NoOutputs is Shown {
  fn text(self) -> Text {
    match self {
      :request_left => "the request was canceled or already collected, or is from another pool"
      :interrupted => "the wait was interrupted, so the request was canceled"
    }
  }
}

// Waits until a request is done, and collects it. However this ends, the request has then left.
pub fn wait<Step: Key + Copy + Owned, Progress: Owned, Output: Owned>(
  pool: port SharedPool<Step, Progress, Output>,
  request: Request,
) -> List<ChainResult<Step, Output>> fails NoOutputs uses tasks {
  waiter = pool.begin_wait(request)
  while pool.is_pending(request) and not tasks.is_canceled() { waiter.sleep() }
  pool.end_wait(waiter, request)
}

internal fn SharedPool.begin_wait(edit self, request: Request) -> Waiter uses tasks {
  @clean_up_stops()
  @add_waiter(request, :all_results)
}

internal fn SharedPool.is_pending(edit self, request: Request) -> Bool uses tasks {
  @clean_up_stops()
  @pool.is_live(request) and not @pool.is_done(request)
}

// This is for a request that's done or is about to leave, so that neither wait has any more reason
// to sleep.
fn SharedPool.wake_all_waiters(edit self, request: Request) uses tasks {
  edit room = @rooms.get(request) else return
  if @pool.has_no_more(request) { room.has_no_more = true }
  for line in [room.for_all, room.for_next] {
    if line.size > 0 { line.signal.wake_all() }
  }
}

internal fn SharedPool.end_wait(
  edit self,
  waiter: Waiter,
  request: Request,
) -> List<ChainResult<Step, Output>> fails NoOutputs uses tasks {
  @remove_waiter(waiter)
  if @collect(request) is some(results) { return results }
  fail if @cancel(request) { NoOutputs.interrupted } else { NoOutputs.request_left }
}

// Why `wait_for_next` ended without an answer. These are as in NoOutputs, except that an
// interruption leaves the request live.
pub type NoResult = request_left | interrupted

NoResult is Shown {
  fn text(self) -> Text {
    match self {
      :request_left => "{NoOutputs.request_left}"
      :interrupted => "the wait was interrupted and took nothing, but the request is still live"
    }
  }
}

// Waits until one of a request's chains is settled, and takes it as `take_next` does. Returns none
// if the request has no remaining chains. If this task is canceled, runs out of time or is stopped
// first, it takes nothing, and the request stays live.
pub fn wait_for_next<Step: Key + Copy + Owned, Progress: Owned, Output: Owned>(
  pool: port SharedPool<Step, Progress, Output>,
  request: Request,
) -> (Size, ChainResult<Step, Output>)? fails NoResult uses tasks {
  waiter = pool.begin_wait_for_next(request)
  while tasks.yield_now() {
    match pool.take_or_watch(waiter, request) {
      :taken(chain) => return chain
      :not_yet => waiter.sleep()
      :nothing_to_come => break
    }
  }

  pool.end_wait_for_next(waiter, request)
  none
}

internal fn SharedPool.begin_wait_for_next(edit self, request: Request) -> Waiter fails NoResult
    uses tasks {
  @clean_up_stops()
  if not @pool.is_live(request) { fail NoResult.request_left }
  @add_waiter(request, :next_result)
}

internal type NextResult<Step: Key + Copy + Owned, Output: Owned> =
  | taken((Size, ChainResult<Step, Output>))
  | not_yet
  | nothing_to_come

// A waiter that gets a result is removed in the same call, so that it has only to return it.
internal fn SharedPool.take_or_watch(
  edit self,
  waiter: Waiter,
  request: Request,
) -> NextResult<Step, Output> uses tasks {
  if @take_next(request) is some(chain) {
    @remove_waiter(waiter)
    return :taken(chain)
  }

  if not @pool.is_live(request) or @pool.has_no_more(request) { return :nothing_to_come }
  @pool.watch_for_result(request)
  :not_yet
}

// If a request has a result, this wakes just one waiter on each core to take it. Otherwise it has
// `after_run` call this again when one comes.
fn SharedPool.wake_for_result(edit self, request: Request) uses tasks {
  line = @rooms.get(request)?.for_next else return
  if line.size == 0 { return }
  if @pool.has_result(request) {
    line.signal.wake_one()
  } else if @pool.is_live(request) {
    @pool.watch_for_result(request)
  }
}

// Ends a wait that took nothing, and fails unless that's because there are no more.
internal fn SharedPool.end_wait_for_next(edit self, waiter: Waiter, request: Request) fails NoResult
    uses tasks {
  @clean_up_stops()  // This may be the one caller that a stop woke.
  has_no_more = @rooms.get(request)?.has_no_more == true
  @remove_waiter(waiter)
  if has_no_more { return }
  fail if @pool.is_live(request) { NoResult.interrupted } else { NoResult.request_left }
}
