// The pool's jobs. Each applies a step to the output of its input job, so chains that begin alike
// share their first jobs, and together they make a forest.
//
// Each of a job's consumers lends it a priority. A consumer is a request whose chain ends at the
// job, or a following job that has a priority itself.
part proofs/forest

import ./structures/arena { Arena, Ring, Slot }
import ./structures/loans { Ledger, Loans }
import ./structures/ready_queue { ReadyQueue }

pub type Jobs {}
pub type JobSlot = Slot<Jobs>
pub type Targets {}
pub type Orders {}

// A chain is named by its request, and its index there.
pub type Consumer = chain(Slot<Orders>, Int) | follower(JobSlot)

// A job is blocked until its input is done. It's in the ready queue exactly while it's `ready`,
// where it holds its last checkpoint. Few jobs have one, so a Box keeps the others small.
pub type State<Progress: Owned, Output: Owned> =
  | blocked
  | ready(Box<Progress>?)
  | running
  | done(Frozen<Output>)

pub type Job<Step: Key + Copy + Owned, Progress: Owned, Output: Owned> {
  pub readonly step: Step,
  pub readonly input: JobSlot?,
  pub readonly state: State<Progress, Output> = :blocked,
  pub readonly waiters: Ring<Targets> = Ring(),  // The chains that end here, until it's done.
  pub readonly chain: ProofOnly<List<Step>>,     // These are the steps up to and including its own.
  pub readonly serial: Int,
  is_indexed: Bool,
  loans: Loans = Loans(),
  followers: Ring<Jobs> = Ring(),  // These are the jobs that have this one as their input.
  follower_list: ProofOnly<List<JobSlot>> = proof_only([]),
}

pub fn Job.priority(self) -> Int? { @loans.priority() }

pub fn Job.output(self) -> Frozen<Output> {
  :done(output) = @state else panic("only a job that's done is asked for its output")
  output
}

pub type Forest<Step: Key + Copy + Owned, Progress: Owned, Output: Owned> {
  jobs: Arena<Jobs, Job<Step, Progress, Output>> = Arena(),
  index: Map<(JobSlot?, Step), JobSlot> = Map(),
  ledger: Ledger<Jobs, Consumer> = Ledger(),
  queue: ReadyQueue<Jobs> = ReadyQueue(),
  next_serial: Int = 0,
  pub readonly jobs_touched: Int = 0,
}

pub fn Forest.new() -> Forest<Step, Progress, Output> {
  claim result.is_well_formed()
  claim every slot: JobSlot { result.get(slot) is none }

  Forest {}
}

pub fn Forest.size(self) -> Int { @jobs.size() }

pub fn Forest.has_ready_job(self) -> Bool { @queue.size() > 0 }

pub fn Forest.job(self, slot: JobSlot) -> read Job<Step, Progress, Output> { @jobs.at(slot) }

pub fn Forest.set_waiters(edit self, slot: JobSlot, waiters: Ring<Targets>) {
  proved require @is_well_formed()
  claim @is_well_formed()

  @jobs.at(slot).waiters = waiters
  proof @keeps_shape(old self)
}

pub spec fn Forest.get(self, slot: JobSlot) -> Job<Step, Progress, Output>? { @jobs.get(slot) }

// Whether a slot holds the job that ends this chain.
pub spec fn Forest.holds(self, slot: JobSlot, chain: [Step]) -> Bool {
  @get(slot) is some(job) and job.chain == chain
}

pub spec fn Forest.is_running(self, slot: JobSlot) -> Bool {
  @jobs.get(slot) is some(job) and job.state is :running
}

// Whether a job is waiting for a worker, with just this progress saved.
pub spec fn Forest.is_waiting_at(self, slot: JobSlot, progress: Progress?) -> Bool {
  @jobs.get(slot) is some(job) and match job.state {
    :ready(some(saved)) => progress is some(expected) and identical(saved.value, expected)
    :ready(none) => progress is none
    :blocked | :running | :done(_) => false
  }
}

// Returns the last job of a chain.
pub fn Forest.find(self, chain: [Step]) -> JobSlot? {
  proved require @is_well_formed()

  // Only one job ends a chain, however many requests have it.
  claim every slot: JobSlot { @holds(slot, chain) == (result == slot) }

  var last: JobSlot? = none
  for count, step in chain {
    invariant every slot: JobSlot { @holds(slot, chain[..count]) == (last == slot) }

    proof @extends_by_step(last, chain[..count], step)
    prove chain[..count] + [step] == chain[..count + 1]
    prove every slot: JobSlot {
      if @holds(slot, chain) {
        any earlier: JobSlot { @holds(earlier, chain[..count + 1]) }
      }
    } by {
      @has_upstream(slot, count + 1)
    }

    last = try @follower(last, step)
  }

  last
}

// Goes upstream to the first job that isn't blocked, and counts the jobs on the way, with both
// ends.
pub fn Forest.first_unblocked(self, start: JobSlot) -> (JobSlot, Size) {
  var slot = start, count = 1
  while @job(slot).state is :blocked {
    slot = @job(slot).input else panic("only its input can block a job")
    count += 1
  }

  (slot, count)
}

// Adds those of a chain's jobs that are missing, lends it a priority, and returns its last job.
pub fn Forest.add_chain(
  edit self,
  consumer: ProofOnly<Consumer>,
  chain: [Step],
  priority: Int,
) -> JobSlot {
  require not chain.is_empty()
  proved require @is_well_formed()
  claim @is_well_formed()

  var last = @find_or_add(none, chain[0], priority)
  for count, step in chain[1..] {
    invariant @is_well_formed() and @holds(last, chain[..count + 1])

    last = @find_or_add(last, step, priority)
  }

  @change_loan(consumer, last, none, priority)
  last
}

// Replaces one consumer's loan to a job, where none stands for no loan. The change flows upstream,
// and stops at the first job whose priority stays the same.
pub fn Forest.change_loan(
  edit self,
  consumer: ProofOnly<Consumer>,
  start: JobSlot,
  from: Int?,
  to: Int?,
) {
  proved require @is_well_formed()
  claim @is_well_formed()

  var next: JobSlot? = start, lender = consumer, taken_back = from, lent = to
  while taken_back != lent and next is some(slot) {
    invariant @is_well_formed()

    before = @job(slot).priority()
    @replace_loan(lender, slot, taken_back, lent)
    (next, taken_back, lent) = (@job(slot).input, before, @job(slot).priority())
    lender = proof_only(:follower(slot))
    if lent is none { _ = @drop_if_unused(slot) }
  }
}

// Marks the most urgent of the ready jobs as running, or the oldest if several tie. Returns it
// with the progress that it has to resume from.
pub fn Forest.start(edit self) -> (JobSlot, Progress?)? {
  proved require @is_well_formed()
  claim @is_well_formed()

  slot = try @queue.pop()
  :ready(saved) = replace(edit @jobs.at(slot).state, :running) else panic("a queued job is ready")
  proof @keeps_shape(old self)
  match take saved {
    some(progress) => (slot, some(take progress.value))
    none => (slot, none)
  }
}

// Returns a running job to its place in line, or drops it if nobody needs it any more.
pub fn Forest.suspend(edit self, slot: JobSlot, take progress: Progress?) {
  proved require @is_well_formed()
  claim @is_well_formed()

  priority = @job(slot).priority() else {
    @set_state(slot, :blocked)  // It's neither running nor queued, so that it can be dropped.
    return @prune(slot)
  }

  match take progress {
    some(saved) => @make_ready(slot, priority, Box.of(saved))
    none => @make_ready(slot, priority)
  }
}

// Says whether more than `count` of the ready jobs have a higher priority than the given one, which
// is always so for a negative count.
pub fn Forest.has_more_above(self, priority: Int, count: Int) -> Bool {
  @queue.size() > count and @queue.count_above(priority, count + 1) > count
}

// Stores a running job's output, which makes its followers ready.
pub fn Forest.finish(edit self, slot: JobSlot, take output: Output) {
  proved require @is_well_formed()
  claim @is_well_formed()

  @set_state(slot, :done(Frozen.of(output)))
  followers = @job(slot).followers
  var next = followers.first
  while next is some(follower) {
    invariant @is_well_formed()

    priority = @job(follower).priority() else panic("a blocked job is kept only while it's needed")
    @make_ready(follower, priority)
    next = @jobs.after(followers, follower)
  }

  @prune(slot)
}

// Changes a loan to just one job, and moves that job to its new place in line.
fn Forest.replace_loan(
  edit self,
  lender: ProofOnly<Consumer>,
  slot: JobSlot,
  from: Int?,
  to: Int?,
) {
  proved require @is_well_formed()
  claim @is_well_formed()

  @jobs_touched += 1
  edit job = @jobs.at(slot)
  before = job.priority()
  if from is some(priority) {
    job.loans = @ledger.take_back(lender, slot, job.loans, priority)
  }

  if to is some(priority) { job.loans = @ledger.lend(lender, slot, job.loans, priority) }
  if job.state is :ready(_) and job.priority() is some(priority) and before != priority {
    @queue.set_priority(slot, priority)
  }

  proof @keeps_shape(old self)
}

fn Forest.make_ready(edit self, slot: JobSlot, priority: Int, take saved: Box<Progress>? = none) {
  proved require @is_well_formed()
  claim @is_well_formed()

  edit job = @jobs.at(slot)
  job.state = :ready(saved)
  @queue.add(slot, priority, job.serial)
  proof @keeps_shape(old self)
}

fn Forest.set_state(edit self, slot: JobSlot, take state: State<Progress, Output>) {
  proved require @is_well_formed()
  claim @is_well_formed()

  @jobs.at(slot).state = state
  proof @keeps_shape(old self)
}

// Most jobs have just one follower, and hashing it would be most of the cost of a request. So a job
// isn't indexed if it's added to an empty ring of followers, where it stays first for all its life.
fn Forest.follower(self, input: JobSlot?, step: Step) -> JobSlot? {
  proved require @is_well_formed()
  claim every slot: JobSlot { @applies(slot, step, input) == (result == slot) }

  if input is some(source) {
    first = try @job(source).followers.first
    if @job(first).step == step { return first }
  }

  try @index.get((input, step))
}

fn Forest.find_or_add(edit self, input: JobSlot?, step: Step, priority: Int) -> JobSlot {
  proved require @is_well_formed()
  claim @is_well_formed() and @holds(result, (old self).chain_of(input) + [step])

  if @follower(input, step) is some(found) { return found }
  slot = @add(input, step)
  if input is some(source) and @job(source).state is not :done(_) { return slot }
  @make_ready(slot, priority)
  slot
}

// Adds a blocked job, where `follower` will find it.
fn Forest.add(edit self, input: JobSlot?, step: Step) -> JobSlot {
  proved require @is_well_formed()
  proved require every slot: JobSlot { not @applies(slot, step, input) }
  claim @is_well_formed() and @holds(result, (old self).chain_of(input) + [step])

  is_only_follower = input is some(source) and @job(source).followers.first is none
  slot = @jobs.add(Job {
    step,
    input,
    chain: proof_only(@chain_of(input) + [step]),
    serial: @next_serial,
    is_indexed: not is_only_follower,
  })

  @next_serial += 1
  if not is_only_follower { @index[(input, step)] = slot }
  if input is some(source) {
    proof @jobs.keeps_ring(old @jobs, @job(source).followers, @job(source).follower_list)
    followers = @jobs.link(@job(source).followers, slot)
    edit job = @jobs.at(source)
    spec linked = @jobs
    job.followers = followers
    job.follower_list = proof_only(job.follower_list + [slot])
    proof @jobs.keeps_ring(linked, job.followers, job.follower_list)
  }

  proof @keeps_other_rings(old self, input)
  prove @has_rings()
  prove @has_chains()
  prove @has_index()
  slot
}

// Drops a job that was abandoned as it ran, and the jobs upstream that were kept only for it.
fn Forest.prune(edit self, start: JobSlot) {
  proved require @is_well_formed()
  claim @is_well_formed()

  var next: JobSlot? = start
  while next is some(slot) {
    invariant @is_well_formed()

    next = @job(slot).input
    if not @drop_if_unused(slot) { return }
  }
}

// A job that nobody needs is kept while it runs, and so are the jobs upstream of it, since they're
// its identity. Otherwise a new request wouldn't find it, and would start an identical one.
fn Forest.drop_if_unused(edit self, slot: JobSlot) -> Bool {
  proved require @is_well_formed()
  claim @is_well_formed()

  job = @job(slot)
  is_unused = job.priority() is none and job.state is not :running and job.followers.first is none
  if is_unused { @drop(slot) }
  is_unused
}

fn Forest.drop(edit self, slot: JobSlot) {
  // A job is never dropped while it runs, or while anything lends it a priority.
  proved require @jobs.get(slot) is some(unused)
    and unused.priority() is none
    and unused.state is not :running

  proved require @is_well_formed() and @job(slot).followers.first is none
  claim @is_well_formed()

  if @job(slot).state is :ready(_) { @queue.remove(slot) }
  proof @keeps_shape(old self)
  @remove(slot)
}

// Undoes `add`.
fn Forest.remove(edit self, slot: JobSlot) {
  proved require @is_well_formed() and @get(slot) is some(unused) and unused.followers.first is none
  claim @is_well_formed()

  spec was = @job(slot)
  if @job(slot).input is some(source) {
    spec siblings = @job(source).follower_list
    prove @jobs.is_ring(@job(source).followers, siblings) and siblings.has(slot)
    proof removes_one(siblings, slot)
    followers = @jobs.unlink(@job(source).followers, slot)
    spec unlinked = @jobs
    prove unlinked.relinks_only(old @jobs, siblings)
    prove siblings.find(slot) is some(at) and unlinked.is_ring(followers, siblings.without(at))
    prove unlinked.is_ring(followers, without(siblings, slot))
    prove every other in siblings {
      (old self).get(other) is some(sibling) and sibling.input == source
    }

    edit input = @jobs.at(source)
    input.followers = followers
    input.follower_list = proof_only(without(siblings, slot))
    proof @jobs.keeps_ring(unlinked, followers, without(siblings, slot))
  }

  spec kept = @jobs
  job = @jobs.remove(slot)
  if job.is_indexed { @index.swap_remove((job.input, job.step)) }
  proof if was.input is some(source) and @get(source) is some(input) {
    @jobs.keeps_ring(kept, input.followers, input.follower_list)
  }

  prove @has_removed(old self, slot)
  proof @keeps_shape_without(old self, slot)
}
