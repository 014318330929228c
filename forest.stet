// The pool's jobs. Each applies a step to the output of its input job, so chains that begin alike
// share their first jobs, and together they make a forest.
//
// Each of a job's consumers lends it a priority. A consumer is a request whose chain ends at the
// job, or a following job that has a priority itself.
//
// A method with a `proved require` is `internal`, here and in the ledger and the queue. If it were
// `pub`, each program that imports the package would have to prove all this again.
part proofs/changes, proofs/forest, proofs/priorities, proofs/turns

import ./arena { Arena, Ring, Slot }
import ./loans { Ledger, Loan, Loans }
import ./ready_queue { Entry, ReadyQueue }

// A job fails for good once this many of its tries have failed. The Pool's claims say 3 on purpose,
// and not this name, so that a slip here fails a proof and doesn't change the rule.
const max_tries = 3

pub type Jobs {}
pub type JobSlot = Slot<Jobs>
pub type Targets {}
pub type Orders {}

// Only proofs use these. A chain is named by its request, and its index there.
pub data ChainId { order: Slot<Orders>, index: Int }
type Consumer = chain(ChainId) | follower(JobSlot)

// Why a try failed.
pub type Reason = error(Text) | worker_stopped

Reason is Shown {
  fn text(self) -> Text {
    match self {
      :error(message) => message
      :worker_stopped => "the worker was stopped"
    }
  }
}

// A job is blocked until its input is done. It's in the ready queue exactly while it's `ready`,
// where it holds its last checkpoint. Few jobs have one, so a Box keeps the others small.
// A job whose run was called off holds the reason. It's still `running` until its worker reports,
// or a second worker could start it while the first was still at work.
// A job that has failed is never done, so the jobs after it stay blocked.
pub type State<Progress: Owned, Output: Owned> =
  | blocked
  | ready(Box<Progress>?)
  | running(Box<Reason>?)
  | done(Frozen<Output>)
  | failed(Box<Reason>)

pub type Job<Step: Key + Copy + Owned, Progress: Owned, Output: Owned> {
  pub readonly step: Step,
  pub readonly input: JobSlot?,
  pub readonly state: State<Progress, Output> = :blocked,
  pub readonly waiting_chains: Ring<Targets> = Ring(),  // These end here, and haven't settled.
  pub readonly chain: ProofOnly<List<Step>>,  // These are the steps up to and including its own.
  pub readonly serial: Int,
  pub readonly failed_tries: u8 = 0,
  is_indexed: Bool,
  loans: Loans = Loans(),
  followers: Ring<Jobs> = Ring(),  // These are the jobs that have this one as their input.
  follower_list: ProofOnly<List<JobSlot>> = proof_only([]),
}

pub fn Job.priority(self) -> Int? { @loans.priority() }

// This is none unless the job is running, and that run has been called off.
pub fn Job.call_off_reason(self) -> read Reason? {
  if @state is :running(some(reason)) { reason.value } else { none }
}

pub fn Job.output(self) -> Frozen<Output> {
  :done(output) = @state else panic("only a job that's done is asked for its output")
  output
}

pub type Forest<Step: Key + Copy + Owned, Progress: Owned, Output: Owned> {
  jobs: Arena<Jobs, Job<Step, Progress, Output>> = Arena(),
  index: Map<(JobSlot?, Step), JobSlot> = Map(),
  ledger: Ledger<Jobs, Consumer> = Ledger(),
  queue: ReadyQueue<Jobs> = ReadyQueue(),
  next_serial: Int = 0,
  pub readonly jobs_touched: Int = 0,
}

pub fn Forest.new() -> Forest<Step, Progress, Output> {
  claim result.is_valid()
  claim every id: ChainId { result.demand(id) is none }
  claim every slot: JobSlot { result.get(slot) is none }

  Forest {}
}

pub fn Forest.size(self) -> Int { @jobs.size() }

internal fn Forest.has_ready_job(self) -> Bool {
  proved require @is_valid()
  claim result == any slot: JobSlot { @is_ready(slot) }

  prove if @queue.entries().first() is some(entry) { @is_ready(entry.slot) }
  @queue.size() > 0
}

pub fn Forest.job(self, slot: JobSlot) -> read Job<Step, Progress, Output> { @jobs.at(slot) }

// Pools without keys can't tell their Runs apart. One from another could name any job, and ending
// one that isn't running would queue it twice or lose its work.
pub fn Forest.expect_running(self, slot: JobSlot) {
  claim @is_running(slot)

  if @job(slot).state is not :running(_) { panic("a run goes back to the pool that it came from") }
}

internal fn Forest.set_waiting_chains(edit self, slot: JobSlot, waiting_chains: Ring<Targets>) {
  proved require @is_valid()
  claim @is_valid() and @has_jobs_of(old self) and @has_demands_of(old self, none)

  @jobs.at(slot).waiting_chains = waiting_chains
  proof @keeps_shape(old self)
}

pub spec fn Forest.get(self, slot: JobSlot) -> Job<Step, Progress, Output>? { @jobs.get(slot) }

// Whether a slot holds the job that ends this chain.
pub spec fn Forest.holds(self, slot: JobSlot, chain: [Step]) -> Bool {
  @get(slot) is some(job) and job.chain == chain
}

// Whether a job is one of those in another's chain.
pub spec fn Forest.leads_to(self, earlier: JobSlot, later: JobSlot) -> Bool {
  @get(earlier) is some(first)
    and @get(later) is some(last)
    and first.chain.is_prefix_of(last.chain)
}

pub spec fn Forest.is_running(self, slot: JobSlot) -> Bool {
  @jobs.get(slot) is some(job) and job.state is :running(_)
}

pub spec fn Forest.is_called_off(self, slot: JobSlot) -> Bool {
  @get(slot)?.state is some(:running(some(_)))
}

pub spec fn Forest.is_called_off_with(self, slot: JobSlot, reason: Reason) -> Bool {
  @get(slot)?.state is some(:running(some(kept))) and kept.value == reason
}

// Whether a job is waiting for a worker, with just this progress saved.
pub spec fn Forest.is_waiting_at(self, slot: JobSlot, progress: Progress?) -> Bool {
  @jobs.get(slot) is some(job) and match job.state {
    :ready(some(saved)) => progress is some(expected) and identical(saved.value, expected)
    :ready(none) => progress is none
    :blocked | :running(_) | :done(_) | :failed(_) => false
  }
}

pub spec fn Forest.is_done_with(self, slot: JobSlot, output: Output) -> Bool {
  @get(slot)?.state is some(:done(kept)) and identical(kept.value, output)
}

// Whether the job that ends this chain is done, with this output.
pub spec fn Forest.has_output(self, chain: [Step], output: Frozen<Output>) -> Bool {
  any slot: JobSlot { @holds(slot, chain) and @is_done_with(slot, output.value) }
}

pub spec fn Forest.has_failed_with(self, slot: JobSlot, reason: Reason) -> Bool {
  @get(slot)?.state is some(:failed(kept)) and kept.value == reason
}

// Apart from one job, each has had as many failed tries as before, and a new one has had none.
pub spec fn Forest.has_tries_of(
  self,
  before: Forest<Step, Progress, Output>,
  changed: JobSlot?,
) -> Bool {
  every slot: JobSlot {
    if slot != changed and @get(slot) is some(job) {
      job.failed_tries == (before.get(slot)?.failed_tries else 0)
    }
  }
}

// Returns the last job of a chain.
internal fn Forest.find(self, chain: [Step]) -> JobSlot? {
  proved require @is_well_formed()

  // Only one job ends a chain, however many requests have it.
  claim every slot: JobSlot { @holds(slot, chain) == (result == slot) }

  var last: JobSlot? = none
  for count, step in chain {
    // `last` is the one job that ends the steps so far.
    invariant every slot: JobSlot { @holds(slot, chain[..count]) == (last == slot) }

    proof @extends_by_step(last, chain[..count], step)
    prove every slot: JobSlot {
      if @holds(slot, chain) {
        any earlier: JobSlot { @holds(earlier, chain[..count + 1]) }
      }
    } by {
      @has_upstream(slot, count + 1)
    }

    last = try @follower(last, step)
  }

  last
}

// Goes upstream to the first job that isn't blocked, and counts the jobs on the way, with both
// ends.
internal fn Forest.first_unblocked(self, start: JobSlot) -> (JobSlot, Size) {
  proved require @is_well_formed()
  claim @get(start) is some(last)
    and @get(result.0) is some(job)
    and job.chain.is_prefix_of(last.chain)
    and job.chain.last() == job.step

  var slot = start, count = 1
  while @job(slot).state is :blocked {
    slot = @job(slot).input else panic("only its input can block a job")
    count += 1
  }

  (slot, count)
}

// Returns the job that has failed for good, if this one or one before it has.
internal fn Forest.failed_job_of(self, slot: JobSlot) -> JobSlot? {
  proved require @is_well_formed()
  claim if result is some(failed) { @leads_to(failed, slot) }

  first = @first_unblocked(slot).0
  if @job(first).state is :failed(_) { first } else { none }
}

// Returns a job and all the jobs after it.
internal fn Forest.jobs_from(self, start: JobSlot) -> List<JobSlot> {
  proved require @is_well_formed() and @get(start) is not none
  claim every slot in result { @leads_to(start, slot) }

  var found: List<JobSlot> = [start], visited = 0
  while visited < found.size {
    invariant every slot in found { @leads_to(start, slot) }

    followers = @job(found[visited]).followers
    spec list = @job(found[visited]).follower_list
    prove @jobs.is_ring(followers, list)
    var next = followers.first
    while next is some(follower) {
      invariant if next is some(slot) { list.has(slot) }

      found.push(follower)
      next = @jobs.after(followers, follower)
    }

    visited += 1
  }

  found
}

// Adds those of a chain's jobs that are missing, lends it a priority, and returns its last job.
internal fn Forest.add_chain(
  edit self,
  id: ProofOnly<ChainId>,
  chain: [Step],
  priority: Int,
) -> JobSlot {
  require not chain.is_empty()
  proved require @is_valid() and @demand(id) is none
  claim @is_valid() and @has_demands_of(old self, id)
  claim @demand(id) == Demand { job: result, chain, priority }
  claim @extends(old self)

  var last = @find_or_add(none, chain[0], priority)
  for count, step in chain[1..] {
    invariant @is_valid_but(last) and @holds(last, chain[..count + 1])
    invariant @extends(old self) and identical(@ledger, old @ledger)

    last = @find_or_add(last, step, priority)
  }

  proof { (old self).lent_jobs_exist() }
  @change_loan(id, last, none, priority)
  last
}

// Replaces one consumer's loan to a job, where none stands for no loan. The change flows upstream,
// and stops at the first job whose priority stays the same.
internal fn Forest.change_loan(
  edit self,
  id: ProofOnly<ChainId>,
  start: JobSlot,
  from: Int?,
  to: Int?,
) {
  proved require @is_valid_but(if from is none { start } else { none })
  proved require from is not none or (to is not none and @get(start) is not none)
  proved require @demand(id) == @demand_for(start, from)
  claim @is_valid() and @has_demands_of(old self, id)
  claim @demand(id) == (old self).demand_for(start, to)
  claim @descends_from(old self, none) and @changes_only_along(old self, (old self).chain_of(start))
  claim if to is not none { @extends(old self) }

  proof @lent_jobs_exist()
  var next: JobSlot? = start, taken_back = from, lent = to
  var lender: ProofOnly<Consumer> = proof_only(:chain(id))
  while taken_back != lent and next is some(slot) {
    invariant @is_sound() and @is_staged_but(none)
    invariant @is_tidy_but(if taken_back == lent { none } else { next })
    invariant @ledger.loan_by(lender) == loan(next, taken_back)
    invariant @passes_on_all_but(lender)
    invariant match lender {
      :chain(first) => first == id and next == start and taken_back == from and lent == to
      :follower(last) =>
        @passed_on(last) == loan(next, lent) and @ledger.loan_by(:chain(id)) == loan(start, to)
    }

    invariant every other: ChainId {
      other == id or @ledger.loan_by(:chain(other)) == (old @ledger).loan_by(:chain(other))
    }

    invariant @descends_from(old self, none)
    invariant if to is not none { @extends(old self) and lent is not none }
    invariant if next is some(upstream) {
      @get(upstream) is some(job) and job.chain.is_prefix_of((old self).chain_of(start))
    }

    invariant @changes_only_along(old self, (old self).chain_of(start))

    before = @job(slot).priority()
    @replace_loan(lender, slot, taken_back, lent)
    (next, taken_back, lent) = (@job(slot).input, before, @job(slot).priority())
    lender = proof_only(:follower(slot))
    if lent is none { _ = @drop_if_unused(slot) }
  }

  proof @lent_jobs_exist()
}

// Marks the most urgent of the ready jobs as running, or the oldest if several tie. Returns it
// with the progress that it has to resume from.
internal fn Forest.start(edit self) -> (JobSlot, Progress?)? {
  proved require @is_valid()
  claim @is_valid() and @has_demands_of(old self, none) and @has_tries_of(old self, none)
  claim match result {
    some((slot, progress)) => (old self).is_next(slot)
      and (old self).is_waiting_at(slot, progress)
      and @is_running(slot)
      and not @is_called_off(slot)
      and @descends_from(old self, slot)
    none => identical(self, old self) and every slot: JobSlot { not @is_ready(slot) }
  }

  proof @queue_is_exact()
  slot = try @queue.pop()
  :ready(saved) =
    replace(edit @jobs.at(slot).state, :running(none)) else panic("a queued job is ready")
  proof @keeps_shape(old self)
  match take saved {
    some(progress) => (slot, some(take progress.value))
    none => (slot, none)
  }
}

// Marks a job's run as called off, unless it has none, it's already marked or nobody needs it.
internal fn Forest.call_off(edit self, slot: JobSlot, take reason: Reason) -> Bool {
  proved require @is_valid()
  claim @is_valid() and @has_demands_of(old self, none) and @descends_from(old self, slot)
  claim @has_tries_of(old self, none)
  claim result
    == ((old self).is_running(slot)
      and not (old self).is_called_off(slot)
      and (old self).get(slot)?.priority() is not none)
  claim if result { @is_called_off_with(slot, reason) } else { identical(self, old self) }

  if @job(slot).state is not :running(none) or @job(slot).priority() is none { return false }
  @set_state(slot, :running(Box.of(reason)))
  true
}

// Returns a running job to its place in line, or drops it if nobody needs it any more.
internal fn Forest.suspend(edit self, slot: JobSlot, take progress: Progress?) {
  proved require @is_valid() and @is_running(slot)
  claim @is_valid() and @has_demands_of(old self, none) and @descends_from(old self, slot)
  claim @has_tries_of(old self, none)
  claim if (old self).job(slot).priority() is none {
    @get(slot) is none
  } else {
    @is_waiting_at(slot, progress)
  }

  priority = @job(slot).priority() else {
    proof @is_left_over(slot)
    @set_state(slot, :blocked)  // It's neither running nor queued, so that it can be dropped.
    @prune(slot)
    proof @lent_jobs_exist()
    return
  }

  match take progress {
    some(saved) => @make_ready(slot, priority, Box.of(saved))
    none => @make_ready(slot, priority)
  }
}

// Counts a failed try of a running job. It fails for good if that was its last and it's still
// needed, and is otherwise suspended. Returns whether it failed for good.
internal fn Forest.fail_try(
  edit self,
  slot: JobSlot,
  take progress: Progress?,
  take reason: Reason,
) -> Bool {
  proved require @is_valid() and @is_running(slot)
  claim @is_valid() and @has_demands_of(old self, none) and @descends_from(old self, slot)
  claim (@get(slot) is none) == ((old self).job(slot).priority() is none)
  claim if @get(slot) is some(job) {
    job.failed_tries == (old self).job(slot).failed_tries + 1
      and result == (job.failed_tries >= max_tries)
      and if result { @has_failed_with(slot, reason) } else { @is_waiting_at(slot, progress) }
  }

  @jobs.at(slot).failed_tries += 1
  proof @keeps_shape(old self)
  prove @is_valid()
  if @job(slot).failed_tries < max_tries or @job(slot).priority() is none {
    @suspend(slot, progress)
    return false
  }

  @set_state(slot, :failed(Box.of(reason)))
  true
}

// Says whether more than `count` of the ready jobs have a higher priority than the given one, which
// is always so for a negative count.
internal fn Forest.has_more_above(self, priority: Int, count: Int) -> Bool {
  proved require @is_valid()
  claim result == (@more_urgent_than(priority) > count)

  proof @queue_is_exact()
  @queue.size() > count and @queue.count_above(priority, count + 1) > count
}

// Stores a running job's output, which makes its followers ready.
internal inline fn Forest.finish(edit self, slot: JobSlot, take output: Output) {
  proved require @is_valid() and @is_running(slot)
  claim @is_valid() and @has_demands_of(old self, none) and @descends_from(old self, slot)
  claim @has_tries_of(old self, none)
  claim if (old self).job(slot).priority() is none {
    @get(slot) is none
  } else {
    @is_done_with(slot, output)
  }

  proof @is_left_over(slot)
  @set_state(slot, :done(Frozen.of(output)))
  followers = @job(slot).followers
  var next = followers.first
  spec list = @job(slot).follower_list
  spec var count = 0
  while next is some(follower) {
    invariant @is_lending_but(slot) and identical(@ledger, old @ledger)
    invariant @has_finished(old self, slot, old output, list[count..])
    invariant @loans_of(slot) == (old self).loans_of(slot)
    invariant 0 <= count <= list.size and next == list.get(count)
    invariant @get(slot) is some(job) and job.followers == followers and job.follower_list == list

    priority = @job(follower).priority() else panic("a blocked job is kept only while it's needed")
    @make_ready(follower, priority)
    prove @jobs.is_ring(followers, list)
    next = @jobs.after(followers, follower)
    spec count += 1
  }

  @prune(slot)
  proof @lent_jobs_exist()
}

// Changes a loan to just one job, and moves that job to its new place in line.
inline fn Forest.replace_loan(
  edit self,
  lender: ProofOnly<Consumer>,
  slot: JobSlot,
  from: Int?,
  to: Int?,
) {
  // A job's priority is worked out again only when one of its own loans changes.
  proved require @ledger.loan_by(lender) == loan(slot, from) and from != to
  proved require @is_sound()
  claim @is_sound()
  claim @ledger.loan_by(lender) == loan(slot, to)
  claim every other: Consumer {
    other == lender or @ledger.loan_by(other) == (old @ledger).loan_by(other)
  }

  claim @changes_only(old self, slot) and identical(@job(slot).state, (old self).job(slot).state)
  claim if from is not none { (old self).job(slot).priority() is not none }
  claim if to is not none { @job(slot).priority() is not none }

  @jobs_touched += 1
  edit job = @jobs.at(slot)
  before = job.priority()
  proof @ledger.priority_is_highest(slot, job.loans)
  if from is some(priority) {
    job.loans = @ledger.take_back(lender, slot, job.loans, priority)
  }

  if to is some(priority) { job.loans = @ledger.lend(lender, slot, job.loans, priority) }
  if job.state is :ready(_) and job.priority() is some(priority) and before != priority {
    @queue.set_priority(slot, priority)
  }

  proof @keeps_shape(old self)
}

fn Forest.make_ready(edit self, slot: JobSlot, priority: Int, take saved: Box<Progress>? = none) {
  proved require @is_sound() and @get(slot) is some(held) and held.state is not :ready(_)
  proved require (@job(slot).priority() else priority) == priority
  claim @is_sound() and @changes_only_state(old self, slot)
  claim @job(slot).state is :ready(kept) and identical(kept, saved)

  edit job = @jobs.at(slot)
  job.state = :ready(saved)
  @queue.add(slot, priority, job.serial)
  proof @keeps_shape(old self)
}

fn Forest.set_state(edit self, slot: JobSlot, take state: State<Progress, Output>) {
  proved require @is_sound() and @is_running(slot) and state is not :ready(_)
  claim @is_sound() and @changes_only_state(old self, slot) and identical(@job(slot).state, state)

  @jobs.at(slot).state = state
  proof @keeps_shape(old self)
}

// Most jobs have just one follower, and hashing it would be most of the cost of a request. So a job
// isn't indexed if it's added to an empty ring of followers, where it stays first for all its life.
inline fn Forest.follower(self, input: JobSlot?, step: Step) -> JobSlot? {
  proved require @is_well_formed()
  claim every slot: JobSlot { @applies(slot, step, input) == (result == slot) }

  if input is some(source) {
    first = try @job(source).followers.first
    if @job(first).step == step { return first }
  }

  try @index.get((input, step))
}

inline fn Forest.find_or_add(edit self, input: JobSlot?, step: Step, priority: Int) -> JobSlot {
  proved require @is_valid_but(input)
  claim @is_valid_but(result) and @holds(result, (old self).chain_of(input) + [step])
  claim @extends(old self) and identical(@ledger, old @ledger)

  if @follower(input, step) is some(found) { return found }
  slot = @add(input, step)
  if input is some(source) and @job(source).state is not :done(_) { return slot }
  @make_ready(slot, priority)
  slot
}

// Adds a blocked job, where `follower` will find it.
fn Forest.add(edit self, input: JobSlot?, step: Step) -> JobSlot {
  proved require @is_well_formed()
  proved require every slot: JobSlot { not @applies(slot, step, input) }
  claim @is_well_formed() and @holds(result, (old self).chain_of(input) + [step])
  claim @has_one_more_than(old self, result) and identical(@queue, old @queue)
  claim @get(result) is some(job)
    and job.input == input
    and job.state is :blocked
    and job.loans == Loans()

  is_only_follower = input is some(source) and @job(source).followers.first is none
  slot = @jobs.add(Job {
    step,
    input,
    chain: proof_only(@chain_of(input) + [step]),
    serial: @next_serial,
    is_indexed: not is_only_follower,
  })

  @next_serial += 1
  if not is_only_follower { @index[(input, step)] = slot }
  if input is some(source) {
    proof @jobs.keeps_ring(old @jobs, @job(source).followers, @job(source).follower_list)
    followers = @jobs.link(@job(source).followers, slot)
    edit job = @jobs.at(source)
    spec linked = @jobs
    job.followers = followers
    job.follower_list = proof_only(job.follower_list + [slot])
    proof @jobs.keeps_ring(linked, job.followers, job.follower_list)
  }

  proof @keeps_other_rings(old self, input)
  prove @has_rings()
  prove @has_chains()
  prove @has_index()
  slot
}

// Drops a job that was abandoned as it ran, and the jobs upstream that were kept only for it.
fn Forest.prune(edit self, start: JobSlot) {
  proved require @is_lending_but(start) and @is_staged_but(start)
  proved require @get(start) is some(held) and (@is_staged(start) or not held.is_in_use())
  claim @is_valid() and @descends_from(old self, none) and identical(@ledger, old @ledger)
  claim (@get(start) is not none) == (old self).job(start).is_in_use()

  var next: JobSlot? = start
  while next is some(slot) {
    invariant @is_lending_but(next) and @is_staged_but(next)
    invariant if next == start {
      identical(self, old self)
    } else {
      @get(start) is none and not (old self).job(start).is_in_use()
    }

    invariant if next is some(unused) and @get(unused) is some(job) and job.is_in_use() {
      @is_staged(unused)
    }

    invariant @descends_from(old self, none) and identical(@ledger, old @ledger)

    next = @job(slot).input
    if not @drop_if_unused(slot) { return }
  }
}

// A job that nobody needs is kept while it runs, and so are the jobs upstream of it, since they're
// its identity. Otherwise a new request wouldn't find it, and would start an identical one.
fn Forest.drop_if_unused(edit self, slot: JobSlot) -> Bool {
  proved require @is_sound()
  claim @is_sound()
  claim (old self).get(slot) is some(job) and result == not job.is_in_use()
  claim if result { (old self).has_one_more_than(self, slot) } else { identical(self, old self) }

  job = @job(slot)
  is_unused =
    job.priority() is none and job.state is not :running(_) and job.followers.first is none
  if is_unused { @drop(slot) }
  is_unused
}

fn Forest.drop(edit self, slot: JobSlot) {
  // A job is never dropped while it runs, or while anything lends it a priority.
  proved require @jobs.get(slot) is some(unused)
    and unused.priority() is none
    and unused.state is not :running(_)

  proved require @is_sound() and @job(slot).followers.first is none
  claim @is_sound() and (old self).has_one_more_than(self, slot)

  if @job(slot).state is :ready(_) { @queue.remove(slot) }
  proof @keeps_shape(old self)
  proof @ledger.leaves_no_trace(slot, @job(slot).loans)
  @remove(slot)
}

// Undoes `add`.
fn Forest.remove(edit self, slot: JobSlot) {
  proved require @is_well_formed() and @get(slot) is some(unused) and unused.followers.first is none
  claim @is_well_formed()
    and (old self).has_one_more_than(self, slot)
    and identical(@queue, old @queue)

  spec was = @job(slot)
  if @job(slot).input is some(source) {
    spec siblings = @job(source).follower_list
    prove @jobs.is_ring(@job(source).followers, siblings) and siblings.has(slot)
    proof removes_one(siblings, slot)
    followers = @jobs.unlink(@job(source).followers, slot)
    spec unlinked = @jobs
    prove unlinked.relinks_only(old @jobs, siblings)
    prove siblings.find(slot) is some(at) and unlinked.is_ring(followers, siblings.without(at))
    prove unlinked.is_ring(followers, without(siblings, slot))
    prove every other in siblings {
      (old self).get(other) is some(sibling) and sibling.input == source
    }

    edit input = @jobs.at(source)
    input.followers = followers
    input.follower_list = proof_only(without(siblings, slot))
    proof @jobs.keeps_ring(unlinked, followers, without(siblings, slot))
  }

  spec kept = @jobs
  job = @jobs.remove(slot)
  if job.is_indexed { @index.swap_remove((job.input, job.step)) }
  proof if was.input is some(source) and @get(source) is some(input) {
    @jobs.keeps_ring(kept, input.followers, input.follower_list)
  }

  prove @has_removed(old self, slot)
  proof @keeps_shape_without(old self, slot)
}
