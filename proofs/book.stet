// What the book asks of the forest.
part of upstream

// Each of an order's remaining chains has a target of its own.
spec fn Book.is_valid(self) -> Bool {
  opaque
  (every slot: Slot<Orders> {
    if @orders.get(slot) is some(order) { order.chains.size == order.targets.size() }
  })
    and every slot: Slot<Orders> {
      every index: Int {
        if @orders.get(slot) is some(order) and order.chains.get(index) is some(chain) {
          match order.targets.get(index) {
            some(held) => not chain.is_empty()
              and @targets.get(held) is some(target)
              and target.order == slot
              and target.index == index
            none => chain.is_empty()
          }
        }
      }
    }
}

spec fn Book.target(self, id: ChainId) -> Target? {
  @targets.get(try (try @orders.get(id.order)).targets.get(id.index))
}

spec fn Book.demand(self, id: ChainId) -> Demand<Step>? {
  order = try @orders.get(id.order)
  target = try @target(id)
  Demand { job: target.job, chain: try order.chains.get(id.index), priority: order.priority }
}

// Apart from one order, only what's known of their progress differs.
spec fn Book.has_orders_of(self, before: Book<Step>, changed: Slot<Orders>?) -> Bool {
  @key == before.key
    and @next_serial >= before.next_serial
    and (every id: ChainId { id.order == changed or @demand(id) == before.demand(id) })
    and every slot: Slot<Orders> {
      slot == changed or match @orders.get(slot) {
        some(order) => before.orders.get(slot) is some(was)
          and order.serial == was.serial
          and order.priority == was.priority
          and order.chains == was.chains
          and identical(order.targets, was.targets)
        none => before.orders.get(slot) is none
      }
    }
}

spec fn Book.has_targets_of(self, before: Book<Step>) -> Bool {
  every slot: Slot<Targets> { @targets.get(slot) == before.targets.get(slot) }
}

// Each job that a request needs is in the forest, and is at least as urgent as that request.
proof fn Pool.serves_requests(self, job: [Step]) {
  claim every request: Request {
    if @book.needs(request, job) and @book.wish(request) is some(wish) {
      any slot: JobSlot {
        @forest.holds(slot, job)
          and @forest.get(slot)?.priority() is some(lent)
          and lent >= wish.priority
      }
    }
  } by {
    if @book.order(request) is some(order)
        and order.chains.find_where(chain => job.is_prefix_of(chain)) is some(index) {
      id = ChainId { order: request.slot, index }
      @forest.meets_demand(id, job)
    }
  }
}

proof fn Pool.job_has_highest(self, slot: JobSlot) {
  claim if @forest.get(slot) is some(job) { @book.is_highest_for(job.chain, job.priority()) }

  if @forest.get(slot) is some(job) {
    @forest.traces_priority(slot)
    @serves_requests(job.chain)
    @forest.has_no_twins(job.chain)
    prove every id: ChainId {
      if @forest.demand(id) is some(demand) and job.chain.is_prefix_of(demand.chain) {
        any request: Request {
          @book.needs(request, job.chain) and @book.wish(request)?.priority == demand.priority
        }
      }
    } by {
      if @book.orders.get(id.order) is some(order) {
        prove @book.needs(
          Request { key: @book.key, slot: id.order, serial: order.serial },
          job.chain,
        )
      }
    }
  }
}

proof fn Pool.keeps_only_what_is_needed(self, chain: [Step]) {
  claim every slot: JobSlot {
    if @forest.holds(slot, chain) { @book.is_needed(chain) or @forest.leads_to_a_run(chain) }
  } by {
    @job_has_highest(slot)
    @forest.traces_to_a_run(slot)
  }
}

// A needed job is there after a change that adds none, so it's the one that was there before.
proof fn Pool.keeps_needed_work(self, before: Pool<Step, Progress, Output>, changed: JobSlot?) {
  require @forest.descends_from(before.forest, changed)
  claim @book.keeps_work(before.forest, @forest, changed)

  prove every slot: JobSlot {
    if before.forest.get(slot) is some(was) and @book.is_needed(was.chain) {
      @forest.get(slot) is not none
    }
  } by {
    if before.forest.get(slot) is some(was) {
      @serves_requests(was.chain)
      before.forest.has_no_twins(was.chain)
    }
  }
}

// One run has ended, and the requests and the other jobs' work are as they were.
spec fn Pool.has_ended_only(self, before: Pool<Step, Progress, Output>, job: JobSlot) -> Bool {
  @running == before.running - 1
    and @forest.descends_from(before.forest, job)
    and @book.keeps_work(before.forest, @forest, job)
    and @book.has_orders_of(before.book, none)
}

// If the job is still there, it has just what its run left. Only a failure has counted as a try.
spec fn Pool.has_ended_as(
  self,
  before: Pool<Step, Progress, Output>,
  job: JobSlot,
  end: RunEnd<Progress, Output>,
) -> Bool {
  match end {
    :unfinished(progress) => @forest.has_tries_of(before.forest, none)
      and (@forest.get(job) is none or @forest.is_waiting_at(job, progress))
    :failed(progress, reason) => @has_failed_a_try(before, job, progress, reason)
    :finished(output) => @forest.has_tries_of(before.forest, none)
      and (@forest.get(job) is none or @forest.is_done_with(job, output))
  }
}

// A chain that has failed blames one of its own jobs.
spec fn Book.blames_own_jobs<Step: Key + Copy + Owned, Progress: Owned, Output: Owned>(
  self,
  forest: Forest<Step, Progress, Output>,
) -> Bool {
  opaque
  every id: ChainId {
    if @target(id) is some(target) and target.status is :failed_at(failed) {
      forest.leads_to(failed, target.job)
    }
  }
}

// No chain has newly failed, or blames another job than before.
spec fn Book.has_blames_of(self, before: Book<Step>) -> Bool {
  every id: ChainId {
    if @target(id)?.status is some(:failed_at(_)) { @target(id) == before.target(id) }
  }
}

spec fn Book.all_go_through<Step: Key + Copy + Owned, Progress: Owned, Output: Owned>(
  self,
  forest: Forest<Step, Progress, Output>,
  slots: [Slot<Targets>],
  job: JobSlot,
) -> Bool {
  every slot in slots {
    @targets.get(slot) is some(target) and forest.leads_to(job, target.job)
  }
}

// A chain that remains still has its last job, and so the job that it blames.
proof fn Book.keeps_blames<Step: Key + Copy + Owned, Progress: Owned, Output: Owned>(
  self,
  forest: Forest<Step, Progress, Output>,
  before: Pool<Step, Progress, Output>,
  changed: JobSlot?,
) {
  require forest.is_valid() and forest.descends_from(before.forest, changed)
  require @is_valid() and @has_blames_of(before.book)
  require every id: ChainId { forest.demand(id) == @demand(id) }
  claim @blames_own_jobs(forest)

  prove every id: ChainId {
    if @target(id) is some(target) and target.status is :failed_at(failed) {
      forest.leads_to(failed, target.job)
    }
  } by {
    if @target(id) is some(target) and target.status is :failed_at(failed) {
      forest.keeps_upstream(before.forest, changed, failed, target.job)
    }
  }
}
