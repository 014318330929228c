// Why each job has the highest priority among the chains that need it, and goes when none does.
part of forest

// What one of a request's chains asks of the forest. `job` is the chain's last.
pub spec data Demand<Step: Key + Copy + Owned> { job: JobSlot, chain: List<Step>, priority: Int }

pub spec fn Forest.demand(self, id: ChainId) -> Demand<Step>? {
  lent = try @ledger.loan_by(:chain(id))
  @demand_for(lent.job, lent.priority)
}

pub spec fn Forest.demand_for(self, job: JobSlot, priority: Int?) -> Demand<Step>? {
  Demand { job, chain: @chain_of(job), priority: try priority }
}

pub spec fn Forest.has_demands_of(
  self,
  before: Forest<Step, Progress, Output>,
  changed: ChainId?,
) -> Bool {
  every id: ChainId { id == changed or @demand(id) == before.demand(id) }
}

pub spec fn Forest.is_valid(self) -> Bool { @is_valid_but(none) }

// A change may leave one job unused for a moment, until it lends to that job or drops it.
pub spec fn Forest.is_valid_but(self, unused: JobSlot?) -> Bool {
  @is_lending_but(unused) and @is_staged_but(none)
}

spec fn Forest.is_lending_but(self, unused: JobSlot?) -> Bool {
  @is_sound() and @passes_on_all_but(none) and @is_tidy_but(unused)
}

// This much holds even while a change is on its way upstream.
spec fn Forest.is_sound(self) -> Bool { @is_well_formed() and @has_loans() and @is_queued() }

spec fn loan(job: JobSlot?, priority: Int?) -> Loan<Jobs>? {
  Loan { job: try job, priority: try priority }
}

spec fn Forest.loans_of(self, slot: JobSlot) -> Loans { @get(slot)?.loans else Loans() }

spec fn Forest.has_loans(self) -> Bool {
  opaque
  every slot: JobSlot { @ledger.agrees_with(slot, @loans_of(slot)) }
}

// Each job lends its own priority to its input.
spec fn Forest.passed_on(self, slot: JobSlot) -> Loan<Jobs>? {
  job = try @get(slot)
  loan(job.input, job.priority())
}

spec fn Forest.passes_on_all_but(self, late: Consumer?) -> Bool {
  opaque
  every slot: JobSlot {
    late == some(:follower(slot)) or @ledger.loan_by(:follower(slot)) == @passed_on(slot)
  }
}

spec fn Job.is_in_use(self) -> Bool {
  @priority() is not none or @state is :running(_) or @followers.first is not none
}

spec fn Forest.is_tidy_but(self, unused: JobSlot?) -> Bool {
  opaque
  every slot: JobSlot {
    if slot != unused and @get(slot) is some(job) { job.is_in_use() }
  }
}

pub proof fn Forest.lent_jobs_exist(self) {
  require @has_loans()
  claim every lender: Consumer {
    if @ledger.loan_by(lender) is some(lent) {
      @get(lent.job) is some(job) and job.priority() is some(priority) and priority >= lent.priority
    }
  } by {
    if @ledger.loan_by(lender) is some(lent) {
      @ledger.priority_is_highest(lent.job, @loans_of(lent.job))
    }
  }
}

// A job's priority reaches each job upstream of it.
proof fn Forest.lends_upstream(self, slot: JobSlot, chain: [Step], priority: Int) {
  require @is_valid()
  require @get(slot) is some(job)
    and not chain.is_empty()
    and chain.is_prefix_of(job.chain)
    and job.priority() is some(own)
    and own >= priority
  claim any earlier: JobSlot {
    @holds(earlier, chain) and @get(earlier)?.priority() is some(lent) and lent >= priority
  }

  decreases @chain_of(slot).size

  if @get(slot) is some(job) and job.chain != chain and job.input is some(source) {
    @lent_jobs_exist()
    @lends_upstream(source, chain, priority)
  }
}

// Each beginning of a chain that's asked for is a job, which is at least as urgent.
pub proof fn Forest.meets_demand(self, id: ChainId, chain: [Step]) {
  require @is_valid()
  require @demand(id) is some(demand) and not chain.is_empty() and chain.is_prefix_of(demand.chain)
  claim @demand(id) is some(demand) and any slot: JobSlot {
    @holds(slot, chain) and @get(slot)?.priority() is some(lent) and lent >= demand.priority
  }

  @lent_jobs_exist()
  if @demand(id) is some(demand) { @lends_upstream(demand.job, chain, demand.priority) }
}

// A job's priority comes from a chain that needs it.
pub proof fn Forest.traces_priority(self, slot: JobSlot) {
  require @is_valid()
  claim if @get(slot) is some(job) and job.priority() is some(priority) {
    any id: ChainId {
      @demand(id) is some(demand)
        and demand.priority == priority
        and job.chain.is_prefix_of(demand.chain)
    }
  }

  decreases @next_serial - (@get(slot)?.serial else @next_serial)

  if @get(slot) is some(job) and job.priority() is some(priority) {
    @ledger.priority_is_highest(slot, job.loans)
    prove every lender: Consumer {
      if @ledger.loan_by(lender) == Loan { job: slot, priority } {
        any id: ChainId {
          @demand(id) is some(demand)
            and demand.priority == priority
            and job.chain.is_prefix_of(demand.chain)
        }
      }
    } by {
      if lender is :follower(follower) { @traces_priority(follower) }

      if lender is :chain(first) {
        prove @demand(first) == Demand { job: slot, chain: job.chain, priority }
      }
    }
  }
}

// A job with no priority is kept only for one that's still running.
pub proof fn Forest.traces_to_a_run(self, slot: JobSlot) {
  require @is_valid()
  claim if @get(slot) is some(job) { not job.chain.is_empty() }
  claim if @get(slot) is some(job) and job.priority() is none { @leads_to_a_run(job.chain) }
  decreases @next_serial - (@get(slot)?.serial else @next_serial)

  @lent_jobs_exist()
  if @get(slot) is some(job) and job.followers.first is some(follower) {
    @traces_to_a_run(follower)
  }
}

// Whether this is the chain of a running job, or of one that's upstream of a running job.
pub spec fn Forest.leads_to_a_run(self, chain: [Step]) -> Bool {
  not chain.is_empty() and any slot: JobSlot {
    @is_running(slot) and @get(slot) is some(job) and chain.is_prefix_of(job.chain)
  }
}

pub proof fn Forest.keeps_inputs_of_runs(self, chain: [Step]) {
  require @is_valid()
  claim if @leads_to_a_run(chain) {
    any slot: JobSlot { @holds(slot, chain) }
  }

  prove every slot: JobSlot {
    if @get(slot) is some(job) and not chain.is_empty() and chain.is_prefix_of(job.chain) {
      any earlier: JobSlot { @holds(earlier, chain) }
    }
  } by {
    @has_upstream(slot, chain.size)
  }
}
