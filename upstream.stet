// A pool of shared jobs, in which a request lends its priority to every job that it needs, and
// takes it back when it leaves.
//
// A request is a list of chains, and a chain is a list of steps, each of which works on the output
// of the one before. Two jobs are identical if their chains are equal up to and including them.
//
// A Pool only decides. It has no threads and no clock, and its caller does the work.

pub module

part book, proofs/book, rules

import tasks { Notify }
import ./forest { ChainId, Demand, Forest, JobSlot, Orders, Targets }
import ./arena { Arena, Ring, Slot }
import ./sparse { SparseList }

// A higher number is more urgent.
pub type Priority = Int

// Tells pools apart. Nothing waits on it, but `Notify.new` never returns the same one twice.
pub type PoolKey = Notify

// Refers to a request until it leaves, and to nothing afterward, or in a pool with another key.
pub type Request { key: PoolKey?, slot: Slot<Orders>, serial: Int }

pub Request is Equal

// The chain at this index has no steps, so it could have no output.
pub data EmptyChain { index: Size }

EmptyChain is Shown {
  fn text(self) -> Text { "chain {@index} of the request has no steps" }
}

// The right to work on one job. It can't be copied, so no two workers have the same job, and it
// can't be dropped, so no job is forgotten. Give it back to the pool that it came from. Once it's
// called off, any call that it's given to ends it as `call_off` says, whatever that call usually
// does.
pub unique type Run<Step: Key + Copy + Owned, Progress: Owned, Output: Owned> {
  key: PoolKey?,
  internal readonly job: JobSlot,
  pub readonly step: Step,
  pub readonly input: Frozen<Output>?,  // This is none for the first job of a chain.
  pub progress: Progress?,  // This is the worker's to change, and is none until it does.
} must finish

// A checkpoint's answer. After any but `carry_on` the worker is idle, and should call `start`.
pub type Verdict<Step: Key + Copy + Owned, Progress: Owned, Output: Owned> =
  | carry_on(Run<Step, Progress, Output>)
  | yielded
  | dropped
  | called_off

// Why a checkpoint ends a run.
internal type EndCause = unneeded | called_off | outranked

// What a run leaves for its job when it ends.
type RunEnd<Progress: Owned, Output: Owned> =
  | unfinished(Progress?)
  | failed(Progress?, Reason)
  | finished(Output)

// What became of one of a request's chains.
pub type ChainResult<Step: Key + Copy + Owned, Output: Owned> =
  | output(Frozen<Output>)
  | failure(Failure<Step>)
  | left  // It had already been taken or withdrawn.

// The step whose job failed for good, and the reason for its last try.
pub data Failure<Step: Key + Copy + Owned> { step: Step, reason: Reason }

// This is `:error(text)`, or `:worker_stopped` after a panic or a limit. It prints as a message.
pub type Reason = forest.Reason

// A queued job and a paused one both wait for a worker, but a paused one has saved progress.
pub type Stage = queued | paused | running

// The job that one of a request's chains is waiting for.
pub data Wait<Step: Key + Copy + Owned> {
  chain: Size,  // This is the chain's index in the request.
  step: Step,
  stage: Stage,
  priority: Priority,  // This is above the request's own if a more urgent one needs the job too.
  jobs_left: Size,     // This counts the job itself, and those after it in the chain.
}

pub unique type Pool<Step: Key + Copy + Owned, Progress: Owned, Output: Owned> {
  pub workers: Size,  // If this is lowered, the runs that are over it yield at their checkpoints.
  pub readonly running: Size = 0,
  forest: Forest<Step, Progress, Output> = Forest(),
  book: Book<Step>,
  runs: ProofOnly<SpecSet<JobSlot>> = proof_only(SpecSet()),
}
  // The forest lends to just the live requests' chains, each at its request's priority.
  claim @forest.is_valid() and @book.is_valid()
  claim every id: ChainId { @forest.demand(id) == @book.demand(id) }
  claim @book.blames_own_jobs(@forest)
  // `running` counts the jobs that are running.
  claim @running == @runs.size()
    and every slot: JobSlot { @runs.has(slot) == @forest.is_running(slot) }
  // A job has failed for good exactly when three of its tries have, and nothing else counts as one.
  // The Pool's claims don't say `max_tries`, since they're what checks it.
  claim every slot: JobSlot {
    if @forest.get(slot) is some(job) {
      if job.state is :failed(_) { job.failed_tries == 3 } else { job.failed_tries < 3 }
    }
  }
  // Only a call that ends a run can count a try, and each of those claims when it does.
  claim every pub method except [checkpoint, give_back, fail_try, fail_lost_try, finish] {
    @forest.has_tries_of(old @forest, none)
  }
  // Only a worker's own call starts or ends its run, and no call loses work that's still needed.
  claim every pub method except [start, checkpoint, give_back, fail_try, fail_lost_try, finish] {
    @running == old @running
  }
  claim every pub method except [
    start,
    call_off,
    checkpoint,
    give_back,
    fail_try,
    fail_lost_try,
    finish,
  ] { @book.keeps_work(old @forest, @forest, none) }
  claim every pub method except [submit, set_priority, cancel, collect, withdraw, take_next] {
    @book.has_wishes_of(old @book, none)
  }
  claim every pub method { @book.key == old @book.key }
  // With `submit`'s claim, this means that no two requests ever have the same serial.
  claim every pub method { @book.next_serial >= old @book.next_serial }

// Makes a pool that runs at most `workers` jobs at a time. If a program has several, give each a
// `key` from `tasks.Notify.new()`. A pool can't make its own without a grant from every importer.
pub fn Pool.new(workers: Size, key: PoolKey? = none) -> Pool<Step, Progress, Output> {
  claim result.workers == workers and result.running == 0 and result.book.key == key
  claim every request: Request { result.book.wish(request) is none }

  Pool { workers, book: Book { key } }
}

// Adds a request, which shares every job that the pool already has. A refusal changes nothing.
pub fn Pool.submit(edit self, chains: [List<Step>], priority: Priority) -> Request
    fails EmptyChain {
  claim fails == chains.any(chain => chain.is_empty())
  claim if fails { identical(self, old self) }
  claim @forest.extends(old @forest)
  claim if succeeds { old @book.next_serial <= result.serial < @book.next_serial }
  claim if succeeds {
    (old @book).wish(result) is none
      and @book.wish(result) == Wish { chains, priority }
      and @book.has_wishes_of(old @book, result)
  }

  if chains.find_where(chain => chain.is_empty()) is some(index) { fail EmptyChain { index } }
  request = @book.open(priority, chains.size)
  for index, chain in chains {
    invariant every id: ChainId { @forest.demand(id) == @book.demand(id) }
    invariant @book.has_orders_of(old @book, request.slot) and @forest.extends(old @forest)
    invariant @book.blames_own_jobs(@forest)
    invariant @book.order(request) is some(order)
      and order.priority == priority
      and order.chains == chains[..index]

    job = @forest.add_chain(proof_only(ChainId { order: request.slot, index }), chain, priority)
    target = @book.add_target(request.slot, job, proof_only(chain))
    @book.wait_for_job(edit @forest, target)
  }

  @book.report_if_done(request.slot)
  request
}

// Makes a request more or less urgent. Returns false if it has already left.
pub fn Pool.set_priority(edit self, request: Request, priority: Priority) -> Bool {
  claim result == ((old @book).wish(request) is not none)
    and @book.has_wishes_of(old @book, request)
  claim @book.wish(request) == (old @book).wish(request).map(wish => Wish { ..wish, priority })

  before = @book.order(request)?.priority else return false
  @book.orders.at(request.slot).priority = priority
  prove @book.is_valid() and @book.has_orders_of(old @book, request.slot)
  var next = 0
  while @book.orders.at(request.slot).targets.first_from(next) is some((index, target)) {
    // Only priorities change, and the chains before this one have the new one.
    invariant @forest.is_valid() and @forest.descends_from(old @forest, none)
    invariant every id: ChainId {
      @forest.demand(id)
        == if id.order == request.slot and id.index >= next {
          (old @book).demand(id)
        } else {
          @book.demand(id)
        }
    }

    @forest.change_loan(
      proof_only(ChainId { order: request.slot, index }),
      @book.targets.at(target).job,
      before,
      priority,
    )
    next = index + 1
  }

  // The same jobs are needed as before, so none has been dropped.
  proof @book.keeps_blames(@forest, old self, none)
  proof @keeps_needed_work(old self, none)
  true
}

// Takes back a request's priority, and drops the jobs that no other request needs. Returns false if
// it has already left.
pub fn Pool.cancel(edit self, request: Request) -> Bool {
  claim result == ((old @book).wish(request) is not none)
  claim @book.wish(request) is none and @book.has_wishes_of(old @book, request)

  if not @is_live(request) { return false }
  @book.clear_report(request.slot)
  order = @book.orders.remove(request.slot)
  var next = 0
  while order.targets.first_from(next) is some((index, slot)) {
    invariant @forest.is_valid() and @book.is_valid() and @forest.descends_from(old @forest, none)
    invariant @book.has_orders_of(old @book, request.slot)
      and @book.has_blames_of(old @book)
      and @book.orders.get(request.slot) is none
    invariant every at: Int {
      if at >= next and order.targets.get(at) is some(rest) {
        @book.targets.get(rest) == (old @book.targets).get(rest)
      }
    }

    invariant every id: ChainId {
      @forest.demand(id)
        == if id.order == request.slot and id.index < next { none } else { (old @book).demand(id) }
    }

    @book.stop_waiting(edit @forest, slot)
    target = @book.targets.remove(slot)
    @forest.change_loan(
      proof_only(ChainId { order: request.slot, index }),
      target.job,
      order.priority,
      none,
    )
    next = index + 1
  }

  proof @book.keeps_blames(@forest, old self, none)
  proof @keeps_needed_work(old self, none)
  true
}

// Lets one of a request's chains leave without its result, as if just that chain were canceled.
// Returns false if there's no such chain, or if it or its request has already left.
pub fn Pool.withdraw(edit self, request: Request, index: Int) -> Bool {
  claim result == ((old @book).wish(request) is some(wish) and wish.has_chain(index))
  claim result or identical(self, old self)
  claim @book.wish(request) == (old @book).wish(request)?.without(index)
    and @book.has_wishes_of(old @book, request)

  slot = @book.order(request)?.targets.get(index) else return false
  @book.stop_waiting(edit @forest, slot)
  last_job = @book.remove_target(request.slot, index)
  @forest.change_loan(
    proof_only(ChainId { order: request.slot, index }),
    last_job,
    @book.orders.at(request.slot).priority,
    none,
  )

  proof @book.keeps_blames(@forest, old self, none)
  proof @keeps_needed_work(old self, none)
  true
}

// Returns the index and the result of a request's next settled chain, which then leaves. Chains
// come in the order that they settled, and the lowest index first if several did so together.
// Returns none, and changes nothing, if no remaining chain is settled or the request has left.
pub fn Pool.take_next(edit self, request: Request) -> (Size, ChainResult<Step, Output>)? {
  claim @book.has_wishes_of(old @book, request)

  // It's that chain's own result, and just that chain leaves. So it can't be handed over again, and
  // no other is lost.
  claim match result {
    some((index, given)) => (old @book).wish(request) is some(wish)
      and wish.has_chain(index)
      and @book.wish(request) == wish.without(index)
      and (old self).is_result_of(wish.chains[index], given)
      and (given is :failure(_)) == (old self).is_out_of_tries(wish.chains[index])
    none => identical(self, old self)
  }

  index = Int(@book.targets.at(try @book.order(request)?.settled.first).index)
  taken = @result_of(request.slot, index)
  if not @withdraw(request, index) { panic("only a remaining chain is kept as settled") }
  (index, taken)
}

// Returns the result of each of a request's chains, and then the request leaves, as if canceled.
// Returns none, and changes nothing, unless the request is live and done.
pub fn Pool.collect(edit self, request: Request) -> List<ChainResult<Step, Output>>? {
  claim (result is not none) == (old self).is_done(request)
  claim if result is none { identical(self, old self) } else { @book.wish(request) is none }
  claim @book.has_wishes_of(old @book, request)

  // Nobody gets the wrong picture. Each chain, in order, gets its own result, which is `:left`
  // exactly when it has left, and a failure exactly when one of its jobs has had three failed
  // tries.
  claim if result is some(results) {
    (old @book).wish(request) is some(wish)
      and results.size == wish.chains.size
      and every index, each in results {
        (old self).is_result_of(wish.chains[index], each)
          and (each is :failure(_)) == (old self).is_out_of_tries(wish.chains[index])
      }
  }

  if not @is_done(request) { return none }
  order = @book.orders.at(request.slot)
  var results = List<ChainResult<Step, Output>>()
  for chain in 0..order.targets.size() {
    // The results so far are those of the first chains.
    invariant results.size == chain

    // Each is what the claim above says of its chain.
    invariant every index, each in results {
      @is_result_of(order.chains[index], each)
        and (each is :failure(_)) == @is_out_of_tries(order.chains[index])
    }

    results.push(@result_of(request.slot, chain))
  }

  _ = @cancel(request)
  results
}

fn Pool.result_of(self, order: Slot<Orders>, index: Size) -> ChainResult<Step, Output> {
  claim if @book.orders.get(order)?.chains.get(index) is some(chain) {
    @is_result_of(chain, result) and (result is :failure(_)) == @is_out_of_tries(chain)
  }

  target = @book.targets.at(@book.orders.at(order).targets.get(index) else return :left)
  prove @book.target(ChainId { order, index }) == target
  proof if @forest.get(target.job) is some(last) { @nothing_follows_a_failure(last.chain) }
  :failed_at(slot) = target.status else return :output(@forest.job(target.job).output())
  job = @forest.job(slot)
  :failed(reason) = job.state else panic("a job stays failed while a chain needs it")
  :failure(Failure { step: job.step, reason: reason.value })
}

// Returns a live request that's done. Each is returned once, in the order that they became done,
// and the oldest first if several did so together.
pub fn Pool.next_done(edit self) -> Request? {
  slot = try @book.unreported.first
  @book.clear_report(slot)
  Request { key: @book.key, slot, serial: @book.orders.at(slot).serial }
}

// Has `next_news` return a live request once, after the next of its chains settles. That's how a
// shared pool knows whom to wake.
internal fn Pool.watch_for_result(edit self, request: Request) {
  @book.orders.at(request.slot).is_watched = true
}

internal fn Pool.next_news(edit self) -> Request? { @book.news.pop() }

// Gives a worker the most urgent job whose input is done, or the oldest if several tie. Returns
// none if there's no such job, or no idle worker.
pub fn Pool.start(edit self) -> Run<Step, Progress, Output>? {
  // A job that's running is never handed out again, and one that isn't gets what it saved.
  claim if result is some(run) {
    (old @forest).is_waiting_at(run.job, run.progress)
      and @forest.is_running(run.job)
      and not @forest.is_called_off(run.job)
  }

  claim (result is not none) == (old self).can_start()
  claim if result is none { identical(self, old self) } else { @running == old @running + 1 }
  claim @book.keeps_work(old @forest, @forest, result?.job)

  // It's the most urgent job that's ready, and the oldest of any that tie.
  claim if result is some(run) { (old @forest).is_next(run.job) }

  // The run has that job's step, and the output of the job before it.
  claim if result is some(run) {
    @forest.get(run.job) is some(job)
      and job.chain.last() == run.step
      and @forest.has_input_of(job, run.input)
  }

  // Neither that job nor any before it has failed for good.
  claim if result is some(run) and (old @forest).get(run.job) is some(job) {
    not (old self).is_out_of_tries(job.chain)
  }

  if not @can_start() { return none }
  (slot, progress) = try @forest.start()
  @running += 1
  @runs = proof_only(@runs.with_key(slot))
  proof @book.keeps_blames(@forest, old self, slot)
  job = @forest.job(slot)
  proof { (old self).nothing_follows_a_failure(job.chain) }
  input = job.input.map(source => @forest.job(source).output())
  Run { key: @book.key, job: slot, step: job.step, input, progress }
}

pub fn Pool.can_start(self) -> Bool {
  claim result == (@running < @workers and any slot: JobSlot { @forest.is_ready(slot) })

  @running < @workers and @forest.has_ready_job()
}

// Calls off the run of a chain's last job. That run ends when its worker next reports, as one
// failed try with this error, and whatever the worker hands in is thrown away. Returns false, and
// changes nothing, if the job isn't running, no live request needs it, or it's already called off.
pub fn Pool.call_off(edit self, chain: [Step], take error: Text) -> Bool {
  claim result
    == (@book.is_needed(chain) and any job: JobSlot {
      (old @forest).holds(job, chain)
        and (old @forest).is_running(job)
        and not (old @forest).is_called_off(job)
    })

  claim result or identical(self, old self)

  // Just that run is marked. Its job is still running, so no other worker can start it yet.
  claim every job: JobSlot {
    if result and (old @forest).holds(job, chain) {
      @forest.is_called_off_with(job, :error(error))
        and @forest.descends_from(old @forest, job)
        and @book.keeps_work(old @forest, @forest, job)
    }
  }

  slot = @forest.find(chain) else return false
  proof @job_has_highest(slot)
  is_called_off = @forest.call_off(slot, :error(error))
  proof @book.keeps_blames(@forest, old self, slot)
  proof @keeps_needed_work(old self, slot)
  is_called_off
}

// Asks whether a run may go on. It yields if there are more urgent jobs ready than the idle workers
// can take, and a later `start` then returns it with the same `progress`. It's dropped if no live
// request needs it, and otherwise a run that was called off ends here as a failed try.
pub fn Pool.checkpoint(
  edit self,
  take run: Run<Step, Progress, Output>,
) -> Verdict<Step, Progress, Output> {
  require run.key == @book.key

  // Progress is lost only if nothing lends the job a priority, or the run was called off.
  claim match result {
    :carry_on(same) => identical(same, old run) and identical(self, old self)
    :yielded => @forest.is_waiting_at(old run.job, old run.progress)
    :dropped => (old @forest).job(old run.job).priority() is none
    :called_off => @has_ended_called_off_run(old self, old run.job)
  }

  claim result is :called_off or @forest.has_tries_of(old @forest, none)
  claim @book.keeps_work(old @forest, @forest, old run.job)

  // A needed job carries on exactly when it isn't called off, and the idle workers can take every
  // more urgent one.
  spec asking = (old @forest).get(old run.job)
  claim (result is :dropped) == not (asking is some(job) and @book.is_needed(job.chain))
  claim if asking?.priority() is some(priority) {
    if (old @forest).is_called_off(old run.job) {
      result is :called_off
    } else {
      (result is :carry_on(_))
        == ((old @forest).more_urgent_than(priority) <= @workers - old @running)
    }
  }

  // So while every worker is busy, nothing more urgent waits past a checkpoint.
  claim if result is :carry_on(_)
      and @running >= @workers
      and asking?.priority() is some(priority) {
    every slot: JobSlot {
      not (@forest.is_ready(slot) and @forest.is_more_urgent(slot, priority))
    }
  }

  // `more_urgent_than` counts each of the ready jobs once.
  proof @forest.lists_ready_jobs()
  proof @job_has_highest(run.job)
  cause = @cause_to_end(run.job, []) else return :carry_on(run)
  Run { job, progress, .. } = take run
  @end_run(job, :unfinished(progress))
  match cause {
    :unneeded => :dropped
    :called_off => :called_off
    :outranked => :yielded
  }
}

// Decides a checkpoint, and returns none if the job's run may carry on. It takes the `ending` jobs'
// runs to have ended already.
internal fn Pool.cause_to_end(self, job: JobSlot, ending: [JobSlot]) -> EndCause? {
  spec lent = @forest.get(job)?.priority()
  claim (result == :unneeded) == (lent is none)
  claim (result == :called_off) == (lent is not none and @forest.is_called_off(job))
  claim if ending.is_empty() {
    (result is none)
      == (lent is some(priority)
        and not @forest.is_called_off(job)
        and @forest.more_urgent_than(priority) <= @workers - @running)
  }

  priority = @forest.job(job).priority() else return :unneeded
  if @forest.job(job).call_off_reason() is not none { return :called_off }

  // Each ending run frees a worker, but one that's more urgent than this job needs a worker too.
  freed = ending.count(other => not (@forest.job(other).priority() is some(its) and its > priority))
  if @forest.has_more_above(priority, @workers - @running + freed) { :outranked } else { none }
}

// Ends a run without being asked to, as a worker does when it shuts down. The job goes back in line
// with the run's progress, as if it had yielded, or is dropped if no live request needs it.
pub fn Pool.give_back(edit self, take run: Run<Step, Progress, Output>) {
  require run.key == @book.key

  // The job keeps exactly the run's progress, unless it was called off or no live request needs it.
  claim (old @forest).get(old run.job) is some(job)
    and if (old @forest).is_called_off(old run.job) {
      @has_ended_called_off_run(old self, old run.job)
    } else if @book.is_needed(job.chain) {
      @forest.holds(old run.job, job.chain) and @forest.is_waiting_at(old run.job, old run.progress)
    } else {
      @forest.get(old run.job) is none
    }

  claim (old @forest).is_called_off(old run.job) or @forest.has_tries_of(old @forest, none)
  claim @running == old @running - 1 and @book.keeps_work(old @forest, @forest, old run.job)

  Run { job, progress, .. } = take run
  @end_run(job, :unfinished(progress))
}

// Fails a try whose run was lost with its worker. Its progress was lost too.
internal fn Pool.fail_lost_try(edit self, job: JobSlot) {
  claim if (old @forest).is_called_off(job) {
    @has_ended_called_off_run(old self, job)
  } else {
    @has_failed_a_try(old self, job, none, :worker_stopped)
  }

  claim @running == old @running - 1 and @book.keeps_work(old @forest, @forest, job)

  @end_run(job, :failed(none, :worker_stopped))
}

// Ends a run that went wrong. After its first two failed tries, the job goes back in line with the
// run's progress. The third fails it for good, and with it every chain that goes through it.
pub fn Pool.fail_try(edit self, take run: Run<Step, Progress, Output>, take reason: Reason) {
  require run.key == @book.key
  claim if (old @forest).is_called_off(old run.job) {
    @has_ended_called_off_run(old self, old run.job)
  } else {
    @has_failed_a_try(old self, old run.job, old run.progress, reason)
  }

  claim @running == old @running - 1 and @book.keeps_work(old @forest, @forest, old run.job)

  Run { job, progress, .. } = take run
  @end_run(job, :failed(progress, reason))
}

// Ends a run. Its output is kept for as long as a live request needs the job.
pub fn Pool.finish(edit self, take run: Run<Step, Progress, Output>, take output: Output) {
  require run.key == @book.key

  // The job keeps exactly this output, unless it was called off or no live request needs it.
  claim (old @forest).get(old run.job) is some(job)
    and if (old @forest).is_called_off(old run.job) {
      @has_ended_called_off_run(old self, old run.job)
    } else if @book.is_needed(job.chain) {
      @forest.holds(old run.job, job.chain) and @forest.is_done_with(old run.job, output)
    } else {
      @forest.get(old run.job) is none
    }

  claim (old @forest).is_called_off(old run.job) or @forest.has_tries_of(old @forest, none)
  claim @running == old @running - 1 and @book.keeps_work(old @forest, @forest, old run.job)

  Run { job, .. } = take run
  @end_run(job, :finished(output))
}

// Every run ends here. It's inline, as are the two calls that finish a job, so that each caller
// pays only for its own case.
inline fn Pool.end_run(edit self, job: JobSlot, take end: RunEnd<Progress, Output>) {
  claim @has_ended_only(old self, job)
  claim (old @forest).get(job) is some(was)
    and if @book.is_needed(was.chain) {
      @forest.holds(job, was.chain)
    } else {
      @forest.get(job) is none
    }

  claim if (old @forest).is_called_off(job) {
    @has_ended_called_off_run(old self, job)
  } else {
    @has_ended_as(old self, job, old end)
  }

  proof @job_has_highest(job)
  @forest.expect_running(job)
  @running -= 1
  @runs = proof_only(@runs.without(job))

  // A run that was called off keeps nothing that its worker reported.
  if @forest.job(job).call_off_reason() is some(reason) { end = :failed(none, reason) }
  match take end {
    :unfinished(progress) => {
      @forest.suspend(job, progress)
      proof @book.keeps_blames(@forest, old self, job)
    }
    :failed(progress, reason) => {
      has_failed = @forest.fail_try(job, progress, reason)
      proof @book.keeps_blames(@forest, old self, job)
      if has_failed { @book.fail_chains(edit @forest, job) }
    }
    :finished(output) => {
      @book.finish_chains(@forest.job(job).waiting_chains)
      @forest.set_waiting_chains(job, Ring())
      @forest.finish(job, output)
      proof @book.keeps_blames(@forest, old self, job)
    }
  }

  proof @keeps_needed_work(old self, job)
}

// A request is live from when it's submitted until it's canceled or collected.
pub fn Pool.is_live(self, request: Request) -> Bool {
  claim result == (@book.wish(request) is not none)

  @book.order(request) is not none
}

// Says whether each of a request's remaining chains is settled, so that it can be collected. A
// chain is settled once it has an output or has failed.
pub fn Pool.is_done(self, request: Request) -> Bool { @book.order(request)?.unfinished_chains == 0 }

// Says whether `take_next` would return a result.
internal fn Pool.has_result(self, request: Request) -> Bool {
  @book.order(request)?.settled.first is not none
}

// Says whether a request is live, and has no remaining chains.
internal fn Pool.has_no_more(self, request: Request) -> Bool {
  @book.order(request) is some(order) and order.targets.first_from(0) is none
}

// Returns the first unfinished job of each of a request's remaining chains that hasn't failed, so
// the list is empty once the request is done. Returns none if it has left.
pub fn Pool.waiting_for(self, request: Request) -> List<Wait<Step>>? {
  order = try @book.order(request)
  var waits = List<Wait<Step>>()
  var next = 0
  while order.targets.first_from(next) is some((chain, target)) {
    next = chain + 1
    (slot, jobs_left) = @forest.first_unblocked(@book.targets.at(target).job)
    job = @forest.job(slot)
    stage: Stage = match job.state {
      :ready(none) => :queued
      :ready(some(_)) => :paused
      :running(_) => :running
      :done(_) | :failed(_) => continue
      :blocked => panic("the job was found as one that isn't blocked")
    }

    priority = job.priority() else panic("a live request lends a priority to all of its jobs")
    waits.push(Wait { chain, step: job.step, stage, priority, jobs_left })
  }

  waits
}

// Returns the priority of a chain's last job, or none if no live request needs that job.
pub fn Pool.priority_of(self, chain: [Step]) -> Priority? {
  claim @book.is_highest_for(chain, result)

  proof @serves_requests(chain)
  slot = try @forest.find(chain)
  proof @job_has_highest(slot)
  @forest.job(slot).priority()
}

pub fn Pool.request_count(self) -> Int { @book.orders.size() }

pub fn Pool.job_count(self) -> Int { @forest.size() }

// How many times a job's priority has been worked out since the pool was made.
pub fn Pool.jobs_touched(self) -> Int { @forest.jobs_touched }
