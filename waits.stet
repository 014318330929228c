// How a task waits on a shared pool's request.
part of workers

// Why a wait ended without outputs. Either the request isn't in this pool, as when another task has
// canceled or collected it, or the waiting task was canceled or ran out of time, which cancels its
// request.
pub type NoOutputs = request_left | interrupted

NoOutputs is Shown {
  fn text(self) -> Text {
    match self {
      :request_left => "the request was canceled or already collected, or is from another pool"
      :interrupted => "the wait was interrupted, so the request was canceled"
    }
  }
}

// Waits until a request is done, and collects it. However this ends, the request has then left.
pub fn wait<Step: Key + Copy + Owned, Progress: Owned, Output: Owned>(
  pool: port SharedPool<Step, Progress, Output>,
  request: Request,
) -> List<ChainResult<Step, Output>> fails NoOutputs uses tasks {
  waiter = pool.begin_wait(request)
  if pool.watch(request) is some(settled) {
    // A stop may fail a job when no worker is left to notice, so it wakes a waiter too.
    caller_stopped = pool.stop_signal()
    while pool.is_pending(request) and not tasks.is_canceled() {
      _ = tasks.cancel_on_wake(caller_stopped, () => settled.wait())
    }
  }

  pool.end_wait(waiter)
}

// A call of `wait`, with the request that it has to collect or cancel.
internal type Waiter = Member<Request>

// A waiter's own stop wakes another, in case it was the one that had been woken for a worker's.
internal fn SharedPool.begin_wait(edit self, request: Request) -> Waiter uses tasks {
  @clean_up_stops()
  @waiters.add(request, [@work_added, @caller_stopped])
}

// Returns what will be woken once a request is done or has left, or none if that's already so.
internal fn SharedPool.watch(edit self, request: Request) -> Notify? uses tasks {
  if not @is_pending(request) { return none }
  @awaited.get_or_insert(request, Notify.new())
}

internal fn SharedPool.is_pending(edit self, request: Request) -> Bool uses tasks {
  @clean_up_stops()
  @pool.is_live(request) and not @pool.is_done(request)
}

fn SharedPool.wake_requester(edit self, request: Request) uses tasks {
  if @awaited.swap_remove(request) is some(settled) { settled.wake_all() }
  if @feeds.get(request) is some(feed) { feed.changed.wake_all() }
}

internal fn SharedPool.end_wait(edit self, waiter: Waiter) -> List<ChainResult<Step, Output>>
    fails NoOutputs uses tasks {
  request = @waiters.remove(waiter)
  if @collect(request) is some(results) { return results }
  fail if @cancel(request) { NoOutputs.interrupted } else { NoOutputs.request_left }
}

// Why `wait_for_next` ended without an answer. These are as in NoOutputs, except that an
// interruption leaves the request live.
pub type NoResult = request_left | interrupted

NoResult is Shown {
  fn text(self) -> Text {
    match self {
      :request_left => "{NoOutputs.request_left}"
      :interrupted => "the wait was interrupted and took nothing, but the request is still live"
    }
  }
}

// Waits until one of a request's chains is settled, and takes it as `take_next` does. Returns none
// if the request has no remaining chains. If this task is canceled, runs out of time or is stopped
// first, it takes nothing, and the request stays live.
pub fn wait_for_next<Step: Key + Copy + Owned, Progress: Owned, Output: Owned>(
  pool: port SharedPool<Step, Progress, Output>,
  request: Request,
) -> (Size, ChainResult<Step, Output>)? fails NoResult uses tasks {
  (taker, changed) = pool.add_taker(request)
  caller_stopped = pool.stop_signal()
  while tasks.yield_now() {
    match pool.take_or_watch(taker, request) {
      :taken(chain) => return chain
      :watching => _ = tasks.cancel_on_wake(caller_stopped, () => changed.wait())
      :nothing_to_come => break
    }
  }

  pool.end_without_result(taker)
  none
}

// A call of `wait_for_next`, with the request whose feed it has to leave.
internal type Taker = Member<Request>

// What a request's takers share, until the last of them ends. It remembers that there are no more,
// since the first to hear that may cancel the request before the others have run.
type Feed { changed: Notify, takers: Size = 0, has_no_more: Bool }

// Also returns what will be woken when the taker should look again. Its own stop wakes another
// caller, as a waiter's does.
internal fn SharedPool.add_taker(edit self, request: Request) -> (Taker, Notify) fails NoResult
    uses tasks {
  @clean_up_stops()
  if not @pool.is_live(request) { fail NoResult.request_left }
  has_no_more = @pool.has_no_more(request)
  edit feed = @feeds.get_or_insert(request, Feed { changed: Notify.new(), has_no_more })
  feed.takers += 1
  (@takers.add(request, [@work_added, @caller_stopped]), feed.changed)
}

internal type Attempt<Step: Key + Copy + Owned, Output: Owned> =
  | taken((Size, ChainResult<Step, Output>))
  | watching
  | nothing_to_come

// A taker that gets a result is removed in the same call, so that it has only to return it.
internal fn SharedPool.take_or_watch(
  edit self,
  taker: Taker,
  request: Request,
) -> Attempt<Step, Output> uses tasks {
  if @take_next(request) is some(chain) {
    @leave_feed(@takers.remove(taker))
    return :taken(chain)
  }

  if not @pool.is_live(request) or @pool.has_no_more(request) { return :nothing_to_come }
  @pool.watch(request)
  :watching
}

// A result wakes just one taker on each core. That one may leave results behind or take none, so
// each taker that leaves calls this, however it ends.
fn SharedPool.call_next_taker(edit self, request: Request) uses tasks {
  feed = @feeds.get(request) else return
  if @pool.has_result(request) {
    feed.changed.wake_one()
  } else if @pool.is_live(request) {
    @pool.watch(request)
  }
}

fn SharedPool.wake_if_no_more(edit self, request: Request) uses tasks {
  if @pool.has_no_more(request) and edit @feeds.get(request) is some(feed) {
    feed.has_no_more = true
    feed.changed.wake_all()
  }
}

// Removes a taker, and fails unless that's because there are no more.
internal fn SharedPool.end_without_result(edit self, taker: Taker) fails NoResult uses tasks {
  @clean_up_stops()  // This may be the one caller that a stop woke.
  request = @takers.remove(taker)
  has_no_more = @feeds.get(request)?.has_no_more == true
  @leave_feed(request)
  if has_no_more { return }
  fail if @pool.is_live(request) { NoResult.interrupted } else { NoResult.request_left }
}

fn SharedPool.leave_feed(edit self, request: Request) uses tasks {
  edit feed = @feeds.get(request) else panic("a feed is kept while it has takers")
  feed.takers -= 1
  if feed.takers == 0 { @feeds.swap_remove(request) } else { @call_next_taker(request) }
}

internal fn SharedPool.stop_signal(self) -> Notify { @caller_stopped }
