// Why each job has the highest priority among the chains that need it, and goes when none does.
part of forest

// What one of a request's chains asks of the forest. `job` is the chain's last.
pub spec data Demand<Step: Key + Copy + Owned> { job: JobSlot, chain: List<Step>, priority: Int }

pub spec fn Forest.demand(self, id: ChainId) -> Demand<Step>? {
  lent = try @ledger.loan_by(:chain(id))
  @demand_for(lent.job, lent.priority)
}

pub spec fn Forest.demand_for(self, job: JobSlot, priority: Int?) -> Demand<Step>? {
  Demand { job, chain: @chain_of(job), priority: try priority }
}

pub spec fn Forest.has_demands_of(
  self,
  before: Forest<Step, Progress, Output>,
  changed: ChainId?,
) -> Bool {
  every id: ChainId { id == changed or @demand(id) == before.demand(id) }
}

pub spec fn Forest.is_valid(self) -> Bool { @is_valid_but(none) }

// A change may leave one job unused for a moment, until it lends to that job or drops it.
pub spec fn Forest.is_valid_but(self, unused: JobSlot?) -> Bool {
  @is_lending_but(unused) and @is_staged_but(none)
}

spec fn Forest.is_lending_but(self, unused: JobSlot?) -> Bool {
  @is_sound() and @passes_on_all_but(none) and @is_tidy_but(unused)
}

// This much holds even while a change is on its way upstream.
spec fn Forest.is_sound(self) -> Bool { @is_well_formed() and @has_loans() and @is_queued() }

spec fn loan(job: JobSlot?, priority: Int?) -> Loan<Jobs>? {
  Loan { job: try job, priority: try priority }
}

spec fn Forest.loans_of(self, slot: JobSlot) -> Loans { @get(slot)?.loans else Loans() }

spec fn Forest.has_loans(self) -> Bool {
  opaque
  every slot: JobSlot { @ledger.agrees_with(slot, @loans_of(slot)) }
}

// Each job lends its own priority to its input.
spec fn Forest.passed_on(self, slot: JobSlot) -> Loan<Jobs>? {
  job = try @get(slot)
  loan(job.input, job.priority())
}

spec fn Forest.passes_on_all_but(self, late: Consumer?) -> Bool {
  opaque
  every slot: JobSlot {
    late == some(:follower(slot)) or @ledger.loan_by(:follower(slot)) == @passed_on(slot)
  }
}

spec fn Job.is_in_use(self) -> Bool {
  @priority() is not none or @state is :running or @followers.first is not none
}

spec fn Forest.is_tidy_but(self, unused: JobSlot?) -> Bool {
  opaque
  every slot: JobSlot {
    if slot != unused and @get(slot) is some(job) { job.is_in_use() }
  }
}

pub proof fn Forest.lent_jobs_exist(self) {
  require @has_loans()
  claim every lender: Consumer {
    if @ledger.loan_by(lender) is some(lent) {
      @get(lent.job) is some(job) and job.priority() is some(priority) and priority >= lent.priority
    }
  } by {
    if @ledger.loan_by(lender) is some(lent) {
      @ledger.priority_is_highest(lent.job, @loans_of(lent.job))
    }
  }
}
