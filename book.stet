// The pool's record of its live requests, and of the jobs that their chains end at.
part of upstream

// What the pool keeps for a live request.
type Order<Step: Key + Copy + Owned> {
  serial: Int,
  priority: Priority,
  targets: SparseList<Slot<Targets>>,  // A chain's is removed when it leaves.
  unfinished_chains: u32 = 0,          // These have no output yet, and haven't failed.
  // These are the other remaining chains, in the order to take them.
  settled: Ring<Targets> = Ring(),
  is_unreported: Bool = false,  // It's done, and `next_done` has yet to say so.
  is_watched: Bool = false,  // `next_news` has to say when one of its chains next settles.
  chains: ProofOnly<List<List<Step>>> = proof_only([]),  // One that has left is empty.
}

// What the pool keeps for one of an order's remaining chains. `job` is that chain's last.
type Target { job: JobSlot, order: Slot<Orders>, index: u32, status: Status = :waiting }

// A target is among its job's waiting chains at first, and then among its order's settled ones. It
// keeps the job that failed, so that taking it needn't search a long chain that others still need.
type Status = waiting | made | failed_at(JobSlot)

type Book<Step: Key + Copy + Owned> {
  key: PoolKey?,
  orders: Arena<Orders, Order<Step>> = Arena(),
  targets: Arena<Targets, Target> = Arena(),
  unreported: Ring<Orders> = Ring(),
  news: List<Request> = [],  // These were being watched when a chain of theirs settled.
  next_serial: Int = 0,
}

fn Book.order(self, request: Request) -> read Order<Step>? {
  order = try @orders.get(request.slot)
  if request.key == @key and request.serial == order.serial { order } else { none }
}

// Adds an order with no chains yet.
fn Book.open(edit self, priority: Priority, capacity: Size) -> Request {
  proved require @is_valid()
  claim @is_valid() and @has_orders_of(old self, result.slot) and @has_blames_of(old self)
  claim (old @orders).get(result.slot) is none and old @next_serial <= result.serial < @next_serial
  claim @order(result) is some(order) and order.priority == priority and order.chains.is_empty()

  serial = @next_serial
  @next_serial += 1
  slot = @orders.add(Order { serial, priority, targets: SparseList(capacity) })
  Request { key: @key, slot, serial }
}

// Adds a chain to the end of an order.
fn Book.add_target(
  edit self,
  order: Slot<Orders>,
  last_job: JobSlot,
  chain: ProofOnly<List<Step>>,
) -> Slot<Targets> {
  proved require @is_valid() and not chain.is_empty()
  claim @is_valid() and @has_orders_of(old self, order) and @has_blames_of(old self)
  claim (old @orders).get(order) is some(was)
    and @orders.get(order) is some(now)
    and now.serial == was.serial
    and now.priority == was.priority
    and now.chains == was.chains + [chain]
    and every id: ChainId {
      @demand(id)
        == if id == ChainId { order, index: was.targets.size() } {
          Demand { job: last_job, chain, priority: was.priority }
        } else {
          (old self).demand(id)
        }
    }

  edit owner = @orders.at(order)
  slot = @targets.add(Target { job: last_job, order, index: u32(owner.targets.size()) })
  owner.targets.push(slot)
  owner.chains = proof_only(owner.chains + [chain])
  slot
}

// Takes a chain out of an order, which that may make done. Returns the chain's last job.
fn Book.remove_target(edit self, order: Slot<Orders>, index: Int) -> JobSlot {
  proved require @is_valid()
  claim @is_valid() and @has_orders_of(old self, order) and @has_blames_of(old self)
  claim (old @orders).get(order) is some(was)
    and @orders.get(order) is some(now)
    and now.serial == was.serial
    and now.wish() == was.wish().without(index)
  claim (old self).demand(ChainId { order, index })?.job == result
  claim every id: ChainId {
    @demand(id) == if id == ChainId { order, index } { none } else { (old self).demand(id) }
  }

  edit owner = @orders.at(order)
  slot = owner.targets.remove(index)
  owner.chains = proof_only(owner.wish().without(index).chains)
  is_waiting = @targets.at(slot).status is :waiting
  if not is_waiting { owner.settled = @targets.unlink(owner.settled, slot) }
  target = @targets.remove(slot)
  if is_waiting { @count_down(order) }
  target.job
}

fn Book.wait_for_job<Step: Key + Copy + Owned, Progress: Owned, Output: Owned>(
  edit self,
  edit forest: Forest<Step, Progress, Output>,
  slot: Slot<Targets>,
) {
  proved require @is_valid() and forest.is_valid() and @blames_own_jobs(forest)
  claim @is_valid() and @has_orders_of(old self, none) and @blames_own_jobs(forest)
  claim forest.is_valid()
    and forest.has_jobs_of(old forest)
    and forest.has_demands_of(old forest, none)

  target = @targets.at(slot)
  job = forest.job(target.job)
  if job.state is :done(_) { return @settle(slot, :made) }
  if forest.failed_job_of(target.job) is some(failed) { return @settle(slot, :failed_at(failed)) }
  forest.set_waiting_chains(target.job, @targets.link(job.waiting_chains, slot))
  @orders.at(target.order).unfinished_chains += 1
}

fn Book.stop_waiting<Step: Key + Copy + Owned, Progress: Owned, Output: Owned>(
  edit self,
  edit forest: Forest<Step, Progress, Output>,
  slot: Slot<Targets>,
) {
  proved require @is_valid() and forest.is_valid()
  claim @is_valid()
    and @has_orders_of(old self, none)
    and @has_targets_of(old self)
    and @has_blames_of(old self)
  claim forest.is_valid()
    and forest.has_jobs_of(old forest)
    and forest.has_demands_of(old forest, none)

  target = @targets.at(slot)
  if target.status is not :waiting { return }
  forest.set_waiting_chains(
    target.job,
    @targets.unlink(forest.job(target.job).waiting_chains, slot),
  )
}

// Notes that the chains which were waiting for a job are done.
inline fn Book.finish_chains(edit self, waiting_chains: Ring<Targets>) {
  proved require @is_valid()
  claim @is_valid() and @has_orders_of(old self, none) and @has_blames_of(old self)

  var next = waiting_chains.first
  while next is some(slot) {
    // This comes first, since the target changes rings.
    next = @targets.after(waiting_chains, slot)
    @settle(slot, :made)
    @count_down(@targets.at(slot).order)
  }
}

// Notes that the chains which go through a job have failed, from the oldest order to the newest,
// and by index within each.
fn Book.fail_chains<Step: Key + Copy + Owned, Progress: Owned, Output: Owned>(
  edit self,
  edit forest: Forest<Step, Progress, Output>,
  failed: JobSlot,
) {
  proved require forest.get(failed) is not none
  proved require @is_valid() and forest.is_valid() and @blames_own_jobs(forest)
  claim @is_valid() and @has_orders_of(old self, none) and @blames_own_jobs(forest)
  claim forest.is_valid()
    and forest.has_jobs_of(old forest)
    and forest.has_demands_of(old forest, none)

  var doomed = List<Slot<Targets>>()
  for job in forest.jobs_from(failed) {
    invariant forest.is_valid()
      and forest.has_jobs_of(old forest)
      and forest.has_demands_of(old forest, none)

    waiting_chains = forest.job(job).waiting_chains
    forest.set_waiting_chains(job, Ring())
    var next = waiting_chains.first
    while next is some(slot) {
      if @targets.at(slot).job != job { panic("a chain waits only for its own last job") }
      doomed.push(slot)
      next = @targets.after(waiting_chains, slot)
    }
  }

  // `sort_by_int` is stable, so the second sort leaves each order's chains sorted by index.
  doomed.sort_by_int(slot => @targets.at(slot).index)
  doomed.sort_by_int(slot => @orders.at(@targets.at(slot).order).serial)
  for slot in doomed {
    invariant @is_valid() and @has_orders_of(old self, none) and @blames_own_jobs(old forest)
    invariant @all_go_through(old forest, doomed, failed)

    @settle(slot, :failed_at(failed))
    @count_down(@targets.at(slot).order)
  }
}

// Puts a chain last among those that its order has to take.
fn Book.settle(edit self, slot: Slot<Targets>, status: Status) {
  proved require @is_valid()
  claim @is_valid() and @has_orders_of(old self, none)
  claim every other: Slot<Targets> {
    @targets.get(other) == (old @targets).get(other)
      .map(was => if other == slot { Target { ..was, status } } else { was })
  }

  @targets.at(slot).status = status
  owner = @targets.at(slot).order
  edit order = @orders.at(owner)
  order.settled = @targets.link(order.settled, slot)
  if order.is_watched {
    order.is_watched = false
    @news.push(Request { key: @key, slot: owner, serial: order.serial })
  }
}

// Notes that an order has one chain fewer to wait for.
fn Book.count_down(edit self, slot: Slot<Orders>) {
  proved require @is_valid()
  claim @is_valid() and @has_orders_of(old self, none) and @has_blames_of(old self)

  @orders.at(slot).unfinished_chains -= 1
  @report_if_done(slot)
}

fn Book.report_if_done(edit self, slot: Slot<Orders>) {
  proved require @is_valid()
  claim @is_valid() and @has_orders_of(old self, none) and @has_blames_of(old self)

  if @orders.at(slot).unfinished_chains > 0 { return }
  @orders.at(slot).is_unreported = true
  @unreported = @orders.link(@unreported, slot)
}

fn Book.clear_report(edit self, slot: Slot<Orders>) {
  proved require @is_valid()
  claim @is_valid()
    and @has_orders_of(old self, none)
    and @has_targets_of(old self)
    and @has_blames_of(old self)

  if not @orders.at(slot).is_unreported { return }
  @orders.at(slot).is_unreported = false
  @unreported = @orders.unlink(@unreported, slot)
}
