// Terms for what a change to the forest leaves alone.
part of forest

// Only the job's rings differ.
pub spec fn Job.is_as(self, was: Job<Step, Progress, Output>) -> Bool {
  @is_same_job_as(was)
    and identical(@state, was.state)
    and @failed_tries == was.failed_tries
    and @loans == was.loans
}

pub spec fn Forest.has_jobs_of(self, before: Forest<Step, Progress, Output>) -> Bool {
  every slot: JobSlot {
    match @get(slot) {
      some(job) => before.get(slot) is some(was) and job.is_as(was)
      none => before.get(slot) is none
    }
  }
}

spec fn Forest.changes_only(self, before: Forest<Step, Progress, Output>, slot: JobSlot) -> Bool {
  @get(slot) is some(job)
    and before.get(slot) is some(was)
    and job.is_same_job_as(was)
    and job.failed_tries == was.failed_tries
    and job.followers == was.followers
    and job.follower_list == was.follower_list
    and every other: JobSlot { other == slot or identical(@get(other), before.get(other)) }
}

spec fn Forest.changes_only_state(
  self,
  before: Forest<Step, Progress, Output>,
  slot: JobSlot,
) -> Bool {
  @changes_only(before, slot)
    and @loans_of(slot) == before.loans_of(slot)
    and identical(@ledger, before.ledger)
}

spec fn Forest.has_one_more_than(
  self,
  fewer: Forest<Step, Progress, Output>,
  slot: JobSlot,
) -> Bool {
  @get(slot) is some(extra)
    and fewer.get(slot) is none
    and identical(@ledger, fewer.ledger)
    and every other: JobSlot {
      if other == extra.input {
        @get(other) is some(job) and fewer.get(other) is some(was) and job.is_as(was)
      } else {
        other == slot or identical(@get(other), fewer.get(other))
      }
    }
}

// No job is new. Only the changed one may have stopped running, lost its state or failed a try,
// though its followers may have been unblocked.
pub spec fn Forest.descends_from(
  self,
  before: Forest<Step, Progress, Output>,
  changed: JobSlot?,
) -> Bool {
  every slot: JobSlot {
    match @get(slot) {
      some(job) => before.get(slot) is some(was)
        and job.is_same_job_as(was)
        and (slot == changed or job.failed_tries == was.failed_tries)
        and (slot == changed
          or identical(job.state, was.state)
          or (changed is not none and was.state is :blocked and job.state is :ready(none)))
      none => slot == changed or not before.is_running(slot)
    }
  }
}

// Each job is still there in the same state, and any new one has yet to start.
pub spec fn Forest.extends(self, before: Forest<Step, Progress, Output>) -> Bool {
  @has_tries_of(before, none) and every slot: JobSlot {
    match before.get(slot) {
      some(was) =>
        @get(slot) is some(job) and job.is_same_job_as(was) and identical(job.state, was.state)
      none => if @get(slot) is some(job) { job.state is :blocked | :ready(none) } else { true }
    }
  }
}

// Every job that isn't part of this chain is exactly as it was.
pub spec fn Forest.changes_only_along(
  self,
  before: Forest<Step, Progress, Output>,
  chain: [Step],
) -> Bool {
  every slot: JobSlot {
    if before.get(slot) is some(was) and not was.chain.is_prefix_of(chain) {
      identical(@get(slot), some(was))
    }
  }
}
