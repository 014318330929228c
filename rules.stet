// The pool's rules, in terms of its live requests. A job is named by its chain: the steps up to and
// including its own. They say 3 where the code says `max_tries`, so that they check that too.
part of upstream

// What a request still asks for. A chain that has left has no steps, and every other has some.
spec data Wish<Step: Key + Copy + Owned> { chains: List<List<Step>>, priority: Priority }

spec fn Wish.has_chain(self, index: Int) -> Bool {
  @chains.get(index) is some(chain) and not chain.is_empty()
}

// The same wish once one chain has left. The others keep their indexes.
spec fn Wish.without(self, index: Int) -> Wish<Step> {
  if @has_chain(index) { Wish { ..self, chains: @chains.with_item_at(index, []) } } else { self }
}

spec fn Order.wish(self) -> Wish<Step> { Wish { chains: @chains, priority: @priority } }

// This is none unless the request is live.
spec fn Book.wish(self, request: Request) -> Wish<Step>? { (try @order(request)).wish() }

spec fn Book.has_wishes_of(self, before: Book<Step>, changed: Request?) -> Bool {
  every request: Request { request == changed or @wish(request) == before.wish(request) }
}

// A live request needs each job whose chain begins one of its remaining chains.
spec fn Book.needs(self, request: Request, job: [Step]) -> Bool {
  @wish(request) is some(wish)
    and not job.is_empty()
    and any chain in wish.chains { job.is_prefix_of(chain) }
}

spec fn Book.is_needed(self, job: [Step]) -> Bool {
  any request: Request { @needs(request, job) }
}

// Whether this is the highest priority among the live requests that need a job, or none if none
// does.
spec fn Book.is_highest_for(self, job: [Step], priority: Priority?) -> Bool {
  match priority {
    some(highest) => (any request: Request {
      @needs(request, job) and @wish(request)?.priority == highest
    })
      and every request: Request {
        if @needs(request, job) and @wish(request) is some(wish) { wish.priority <= highest }
      }
    none => not @is_needed(job)
  }
}

// Each job that was running, or that a live request needs, is still there with its age, and its
// progress or its output. It may only have been unblocked. The changed job is left to other claims.
spec fn Book.keeps_work<Step: Key + Copy + Owned, Progress: Owned, Output: Owned>(
  self,
  before: Forest<Step, Progress, Output>,
  after: Forest<Step, Progress, Output>,
  changed: JobSlot?,
) -> Bool {
  every slot: JobSlot {
    if slot != changed
        and before.get(slot) is some(was)
        and (was.state is :running(_) or @is_needed(was.chain)) {
      after.get(slot) is some(job)
        and job.is_same_job_as(was)
        and (identical(job.state, was.state)
          or (was.state is :blocked and job.state is :ready(none)))
    }
  }
}

// Just this job has had one more failed try. It waits with exactly this progress, or after the
// third has failed with this reason. But if no live request needs it, it's gone.
spec fn Pool.has_failed_a_try(
  self,
  before: Pool<Step, Progress, Output>,
  slot: JobSlot,
  progress: Progress?,
  reason: Reason,
) -> Bool {
  was = before.forest.get(slot) else return false
  @forest.has_tries_of(before.forest, slot) and match @forest.get(slot) {
    some(job) => @book.is_needed(was.chain)
      and job.is_same_job_as(was)
      and job.failed_tries == was.failed_tries + 1
      and if job.failed_tries < 3 {
        @forest.is_waiting_at(slot, progress)
      } else {
        @forest.has_failed_with(slot, reason)
      }
    none => not @book.is_needed(was.chain)
  }
}

// A run that was called off has ended as just one failed try, with no progress, and with the reason
// that it was called off for.
spec fn Pool.has_ended_called_off_run(
  self,
  before: Pool<Step, Progress, Output>,
  slot: JobSlot,
) -> Bool {
  before.forest.get(slot)?.state is some(:running(some(reason)))
    and @has_failed_a_try(before, slot, none, reason.value)
    and @forest.descends_from(before.forest, slot)
}

// An output is that of the chain's last job. A failure has the step and the reason of one of the
// chain's own jobs, which has failed for good.
spec fn Pool.is_result_of(self, chain: [Step], given: ChainResult<Step, Output>) -> Bool {
  match given {
    :output(output) => @forest.has_output(chain, output)
    :failure(failure) => any slot: JobSlot {
      @forest.get(slot) is some(job)
        and job.chain.is_prefix_of(chain)
        and job.chain.last() == failure.step
        and @forest.has_failed_with(slot, failure.reason)
    }
    :left => chain.is_empty()
  }
}

// Whether one of a chain's jobs has had three failed tries.
spec fn Pool.is_out_of_tries(self, chain: [Step]) -> Bool {
  any slot: JobSlot {
    @forest.get(slot) is some(job) and job.chain.is_prefix_of(chain) and job.failed_tries == 3
  }
}

// A job's priority always equals the highest among the live requests that need it.
pub proof fn Pool.priorities_are_highest(self) {
  claim every slot: JobSlot {
    if @forest.get(slot) is some(job) { @book.is_highest_for(job.chain, job.priority()) }
  } by {
    @job_has_highest(slot)
  }
}

// Two jobs with the same chain are one, so identical jobs can't run at the same time.
pub proof fn Pool.identical_jobs_are_one(self, chain: [Step]) {
  claim every slot: JobSlot {
    every other: JobSlot {
      if @forest.holds(slot, chain) and @forest.holds(other, chain) { slot == other }
    }
  }

  @forest.has_no_twins(chain)
}

// The pool has a job exactly while a live request needs it, or a running job does. So a job stays
// until its last requester leaves, and goes then, or else when that run ends.
pub proof fn Pool.has_just_what_is_needed(self, chain: [Step]) {
  claim (any slot: JobSlot { @forest.holds(slot, chain) })
    == (@book.is_needed(chain) or @forest.leads_to_a_run(chain))

  @serves_requests(chain)
  @keeps_only_what_is_needed(chain)
  @forest.keeps_inputs_of_runs(chain)
}

// No job at or after one that has failed for good is running, or has an output.
pub proof fn Pool.nothing_follows_a_failure(self, chain: [Step]) {
  claim every slot: JobSlot {
    if @forest.holds(slot, chain) and @is_out_of_tries(chain) {
      @forest.get(slot)?.state is some(:blocked | :failed(_))
    }
  } by {
    @forest.follows_done_jobs(slot)
  }
}

// When a called-off run has ended, a chain through its job has no output and no error from that
// run. The only result that it can have is a failure, with the reason that the run was called off
// for.
pub proof fn Pool.gives_only_the_reason(
  self,
  before: Pool<Step, Progress, Output>,
  chain: [Step],
  given: ChainResult<Step, Output>,
) {
  claim every slot: JobSlot {
    if @has_ended_called_off_run(before, slot)
        and @forest.get(slot) is some(job)
        and job.chain.is_prefix_of(chain)
        and @is_result_of(chain, given) {
      given is :failure(why) and before.forest.is_called_off_with(slot, why.reason)
    }
  } by {
    // The jobs before it are done, and those after it are blocked.
    prove every other: JobSlot {
      if other != slot and @forest.get(other) is some(link) and link.chain.is_prefix_of(chain) {
        link.state is :blocked or (link.state is :done(_) and link.chain != chain)
      }
    } by {
      before.forest.follows_done_jobs(slot)
    }
  }
}

// A Request is live in at most one of two pools with different keys. In the other, every call
// treats it as one that has left, so it can't reach anyone else's request.
pub proof fn Pool.shares_no_request(self, other: Pool<Step, Progress, Output>, request: Request) {
  claim if @book.key != other.book.key { not (@is_live(request) and other.is_live(request)) }
}
