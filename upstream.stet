// A pool of shared jobs, in which a request lends its priority to every job that it needs, and
// takes it back when it leaves.
//
// A request is a list of chains, and a chain is a list of steps, each of which works on the output
// of the one before. Two jobs are identical if their chains are equal up to and including them.

pub module

import ./forest { Forest, JobSlot }
import ./structures/arena { Arena, Slot }

// A higher number is more urgent.
pub type Priority = Int

// Refers to a request until it leaves, and to nothing afterward. Use it only with its own pool.
pub type Request { slot: Slot<Orders>, serial: Int }

pub Request is Equal

// The chain at this index has no steps, so it could have no output.
pub data EmptyChain { index: Size }

EmptyChain is Shown {
  fn text(self) -> Text { "chain {@index} of the request has no steps" }
}

// What the pool keeps for a live request.
type Order { serial: Int, priority: Priority, first_target: Slot<Targets>? = none }
type Orders {}

// The last job of one of an order's chains. `next` is for the order's next chain.
type Target { job: JobSlot, next: Slot<Targets>? = none }
type Targets {}

pub unique type Pool<Step: Key + Copy + Owned> {
  forest: Forest<Step> = Forest(),
  orders: Arena<Orders, Order> = Arena(),
  targets: Arena<Targets, Target> = Arena(),
  next_serial: Int = 0,
}

pub fn Pool.new() -> Pool<Step> { Pool {} }

// Adds a request, which shares every job that the pool already has. A refusal changes nothing.
pub fn Pool.submit(edit self, chains: [List<Step>], priority: Priority) -> Request
    fails EmptyChain {
  if chains.find_where(chain => chain.is_empty()) is some(index) { fail EmptyChain { index } }
  serial = @next_serial
  @next_serial += 1
  slot = @orders.add(Order { serial, priority })
  var previous: Slot<Targets>? = none
  for chain in chains {
    target = @targets.add(Target { job: @forest.add_chain(chain, priority) })
    match previous {
      some(earlier) => @targets.at(earlier).next = target
      none => @orders.at(slot).first_target = target
    }

    previous = target
  }

  Request { slot, serial }
}

// Makes a request more or less urgent. Returns false if it has already left.
pub fn Pool.set_priority(edit self, request: Request, priority: Priority) -> Bool {
  order = @order(request) else return false
  @orders.at(request.slot).priority = priority
  for job in order.last_jobs(@targets) { @forest.change_loan(job, order.priority, priority) }

  true
}

// Takes back a request's priority, and drops the jobs that no other request needs. Returns false if
// it has already left.
pub fn Pool.cancel(edit self, request: Request) -> Bool {
  if not @is_live(request) { return false }
  order = @orders.remove(request.slot)
  var next = order.first_target
  while next is some(slot) {
    target = @targets.remove(slot)
    @forest.change_loan(target.job, order.priority, none)
    next = target.next
  }

  true
}

pub fn Pool.is_live(self, request: Request) -> Bool { @order(request) is not none }

// Returns the priority of a chain's last job, or none if no live request needs that job.
pub fn Pool.priority_of(self, chain: [Step]) -> Priority? {
  @forest.job(try @forest.find(chain)).priority()
}

pub fn Pool.request_count(self) -> Int { @orders.size() }

pub fn Pool.job_count(self) -> Int { @forest.size() }

// How many times a job's priority has been worked out since the pool was made.
pub fn Pool.jobs_touched(self) -> Int { @forest.jobs_touched }

fn Pool.order(self, request: Request) -> Order? {
  order = try @orders.get(request.slot)
  if order.serial == request.serial { order } else { none }
}

// Goes through the last jobs of an order's chains.
type LastJobs { targets: read Arena<Targets, Target>, rest: Slot<Targets>? }

LastJobs is Iterator {
  fn next(edit self) -> JobSlot? {
    target = @targets.at(try @rest)
    @rest = target.next
    target.job
  }
}

fn Order.last_jobs(self, targets: Arena<Targets, Target>) -> LastJobs {
  LastJobs { targets, rest: @first_target }
}
