// The pool's jobs. Each applies a step to the output of its input job, so chains that begin alike
// share their first jobs, and together they make a forest.
//
// Each of a job's consumers lends it a priority. A consumer is a request whose chain ends at the
// job, or a following job that has a priority itself.
import ./structures/arena { Arena, Ring, Slot }
import ./structures/loans { Ledger, Loans }

pub type Jobs {}
pub type JobSlot = Slot<Jobs>

pub type Job<Step: Key + Copy + Owned> {
  pub readonly step: Step,
  pub readonly input: JobSlot?,
  loans: Loans,
  followers: Ring<Jobs>,  // These are the jobs that have this one as their input.
}

pub fn Job.priority(self) -> Int? { @loans.priority() }

pub type Forest<Step: Key + Copy + Owned> {
  jobs: Arena<Jobs, Job<Step>> = Arena(),
  by_identity: Map<(JobSlot?, Step), JobSlot> = Map(),
  ledger: Ledger<Jobs> = Ledger(),
  pub readonly jobs_touched: Int = 0,
}

pub fn Forest.new() -> Forest<Step> { Forest {} }

pub fn Forest.size(self) -> Int { @jobs.size() }

pub fn Forest.job(self, slot: JobSlot) -> edit Job<Step> { @jobs.at(slot) }

// Returns the last job of a chain.
pub fn Forest.find(self, chain: [Step]) -> JobSlot? {
  var last: JobSlot? = none
  for step in chain { last = try @follower(last, step) }

  last
}

// Adds those of a chain's jobs that are missing, lends it a priority, and returns its last job.
pub fn Forest.add_chain(edit self, chain: [Step], priority: Int) -> JobSlot {
  require not chain.is_empty()

  var last = @find_or_add(none, chain[0])
  for step in chain[1..] { last = @find_or_add(last, step) }
  @change_loan(last, none, priority)
  last
}

// Replaces one consumer's loan to a job, where none stands for no loan. The change flows upstream,
// and stops at the first job whose priority stays the same.
pub fn Forest.change_loan(edit self, start: JobSlot, from: Int?, to: Int?) {
  var next: JobSlot? = start, taken_back = from, lent = to
  while taken_back != lent and next is some(slot) {
    @jobs_touched += 1
    edit job = @jobs.at(slot)
    before = job.priority()
    if taken_back is some(priority) { job.loans = @ledger.take_back(slot, job.loans, priority) }
    if lent is some(priority) { job.loans = @ledger.lend(slot, job.loans, priority) }
    (next, taken_back, lent) = (job.input, before, job.priority())
    if lent is none { @drop(slot) }
  }
}

fn Forest.follower(self, input: JobSlot?, step: Step) -> JobSlot? {
  try @by_identity.get((input, step))
}

fn Forest.find_or_add(edit self, input: JobSlot?, step: Step) -> JobSlot {
  if @follower(input, step) is some(found) { return found }
  slot = @jobs.add(Job { step, input, loans: Loans(), followers: Ring() })
  @by_identity[(input, step)] = slot
  if input is some(source) {
    followers = @jobs.link(@job(source).followers, slot)
    @job(source).followers = followers
  }

  slot
}

fn Forest.drop(edit self, slot: JobSlot) {
  if @job(slot).input is some(source) {
    followers = @jobs.unlink(@job(source).followers, slot)
    @job(source).followers = followers
  }

  job = @jobs.remove(slot)
  @by_identity.swap_remove((job.input, job.step))
}
