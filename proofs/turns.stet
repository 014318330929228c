// Why the queue has just the jobs that could run, each with its priority and its age.
part of forest

pub spec fn Forest.has_input(self, job: Job<Step, Progress, Output>) -> Bool {
  source = job.input else return true
  @get(source) is some(input) and input.state is :done(_)
}

pub spec fn Forest.has_input_of(
  self,
  job: Job<Step, Progress, Output>,
  input: Frozen<Output>?,
) -> Bool {
  source = job.input else return input is none
  @get(source)?.state is some(:done(output)) and identical(input, some(output))
}

// Whether a job lacks only a worker. This doesn't rely on the queue, or on the job's being marked.
pub spec fn Forest.is_ready(self, slot: JobSlot) -> Bool {
  @get(slot) is some(job)
    and @has_input(job)
    and job.state is not :running(_) | :done(_) | :failed(_)
}

pub spec fn Forest.is_more_urgent(self, slot: JobSlot, priority: Int) -> Bool {
  @get(slot)?.priority() is some(own) and own > priority
}

// Whether a job is the most urgent of those that are ready, and the oldest of any that tie.
pub spec fn Forest.is_next(self, slot: JobSlot) -> Bool {
  @is_ready(slot)
    and @get(slot) is some(job)
    and job.priority() is some(priority)
    and every other: JobSlot {
      if @is_ready(other) and @get(other) is some(rival) {
        rival.priority() is some(lower)
          and (lower < priority or (lower == priority and rival.serial >= job.serial))
      }
    }
}

// `lists_ready_jobs` shows that this has each of the ready jobs once.
pub spec fn Forest.ready_jobs(self) -> [JobSlot] { @queue.entries().map(entry => entry.slot) }

pub spec fn Forest.more_urgent_than(self, priority: Int) -> Int {
  @ready_jobs().count(slot => @is_more_urgent(slot, priority))
}

// A job is blocked exactly while its input isn't done.
spec fn Forest.is_staged(self, slot: JobSlot) -> Bool {
  if @get(slot) is some(job) { (job.state is :blocked) != @has_input(job) } else { true }
}

spec fn Forest.is_staged_but(self, unused: JobSlot?) -> Bool {
  opaque
  every slot: JobSlot { slot == unused or @is_staged(slot) }
}

spec fn Forest.is_queued(self) -> Bool {
  opaque
  @queue.is_valid() and every slot: JobSlot {
    if @get(slot) is some(job) and job.state is :ready(_) {
      @queue.entry(slot) is some(entry)
        and entry.serial == job.serial
        and (job.priority() else entry.priority) == entry.priority
    } else {
      @queue.entry(slot) is none
    }
  }
}

// A job is done, and some of its followers have yet to be unblocked.
spec fn Forest.has_finished(
  self,
  before: Forest<Step, Progress, Output>,
  done: JobSlot,
  output: Output,
  blocked: [JobSlot],
) -> Bool {
  @is_done_with(done, output)
    and @descends_from(before, done)
    and @has_tries_of(before, none)
    and (every slot in blocked {
      @get(slot) is some(follower) and follower.input == done and follower.state is :blocked
    })
    and every slot: JobSlot { blocked.has(slot) or @is_staged(slot) }
}

// A job with no priority is either running, or done and upstream of one that is.
proof fn Forest.is_left_over(self, slot: JobSlot) {
  require @is_valid()
  claim if @get(slot) is some(job) and job.priority() is none {
    job.state is :done(_) or (job.state is :running(_) and job.followers.first is none)
  }

  decreases @next_serial - (@get(slot)?.serial else @next_serial)

  @lent_jobs_exist()
  if @get(slot) is some(job) and job.followers.first is some(follower) { @is_left_over(follower) }
}

// Unless a job is blocked, all those before it in its chain are done.
pub proof fn Forest.follows_done_jobs(self, slot: JobSlot) {
  require @is_valid()
  claim if @get(slot) is some(job) and job.state is not :blocked {
    every other: JobSlot {
      if other != slot and @get(other) is some(earlier) and earlier.chain.is_prefix_of(job.chain) {
        earlier.state is :done(_)
      }
    }
  }

  decreases @chain_of(slot).size

  @has_no_twins(@chain_of(slot))
  if @get(slot)?.input is some(source) { @follows_done_jobs(source) }
}

proof fn Forest.queue_is_exact(self) {
  require @is_valid()
  claim every slot: JobSlot {
    if @is_ready(slot) {
      @get(slot) is some(job)
        and job.state is :ready(_)
        and job.priority() is some(priority)
        and @queue.entry(slot) == Entry { priority, serial: job.serial, slot }
    } else {
      @queue.entry(slot) is none
    }
  } by {
    @is_left_over(slot)
  }
}

pub proof fn Forest.lists_ready_jobs(self) {
  require @is_valid()
  claim every slot: JobSlot { @ready_jobs().has(slot) == @is_ready(slot) }
  claim every j in 0..@ready_jobs().size {
    every i in 0..j { @ready_jobs()[i] != @ready_jobs()[j] }
  }
}
