// What always holds of a forest, and the lemmas that keep it so.
part of forest

spec fn Forest.chain_of(self, slot: JobSlot?) -> [Step] {
  if slot is some(held) and @get(held) is some(job) { job.chain } else { [] }
}

spec fn Forest.applies(self, slot: JobSlot, step: Step, input: JobSlot?) -> Bool {
  @get(slot) is some(job) and job.step == step and job.input == input
}

spec fn without(slots: [JobSlot], slot: JobSlot) -> [JobSlot] {
  opaque
  if slots.find(slot) is some(at) { slots.without(at) } else { slots }
}

pub spec fn Forest.is_well_formed(self) -> Bool { @has_chains() and @has_rings() and @has_index() }

// A job's input is an older job, whose chain is one step shorter.
spec fn Forest.has_chains(self) -> Bool {
  opaque
  every slot: JobSlot {
    if @get(slot) is some(job) {
      job.serial < @next_serial and match job.input {
        some(source) => @get(source) is some(input)
          and input.serial < job.serial
          and job.chain == input.chain + [job.step]
        none => job.chain == [job.step]
      }
    }
  }
}

// A job's ring of followers has just the jobs whose input it is.
spec fn Forest.has_rings(self) -> Bool {
  opaque
  (every slot: JobSlot {
    if @get(slot) is some(job) { @jobs.is_ring(job.followers, job.follower_list) }
  })
    and (every slot: JobSlot {
      if @get(slot) is some(job) {
        every follower in job.follower_list { @get(follower) is some(next) and next.input == slot }
      }
    })
    and every slot: JobSlot {
      if @get(slot) is some(job) and job.input is some(source) {
        @get(source) is some(input) and input.follower_list.has(slot)
      }
    }
}

// A job is in the index or is its input's first follower, and no other has its step and input.
spec fn Forest.has_index(self) -> Bool {
  opaque
  (every slot: JobSlot {
    if @get(slot) is some(job) {
      if job.is_indexed {
        @index.get((job.input, job.step)) == slot
      } else {
        job.input is some(source) and @get(source) is some(input) and input.followers.first == slot
      }
    }
  })
    and (every key: (JobSlot?, Step) {
      if @index.get(key) is some(slot) {
        @get(slot) is some(job) and job.is_indexed and key == (job.input, job.step)
      }
    })
    and every slot: JobSlot {
      every other: JobSlot {
        if @get(slot) is some(job) and @applies(other, job.step, job.input) { other == slot }
      }
    }
}

// Only the jobs' states, loans and waiting chains differ.
spec fn Forest.has_shape_of(self, before: Forest<Step, Progress, Output>) -> Bool {
  identical(@index, before.index) and @next_serial == before.next_serial and every slot: JobSlot {
    @jobs.is_linked_as_in(before.jobs, slot) and match @get(slot) {
      some(job) => before.get(slot) is some(was)
        and job.is_same_job_as(was)
        and job.is_indexed == was.is_indexed
        and job.followers == was.followers
        and job.follower_list == was.follower_list
      none => before.get(slot) is none
    }
  }
}

pub spec fn Job.is_same_job_as(self, was: Job<Step, Progress, Output>) -> Bool {
  @chain == was.chain and @step == was.step and @input == was.input and @serial == was.serial
}

proof fn Forest.keeps_shape(self, before: Forest<Step, Progress, Output>) {
  require before.is_well_formed() and @has_shape_of(before)
  claim @is_well_formed()

  prove every slot: JobSlot {
    if @get(slot) is some(job) { @jobs.is_ring(job.followers, job.follower_list) }
  } by {
    if @get(slot) is some(job) {
      @jobs.keeps_ring(before.jobs, job.followers, job.follower_list)
    }
  }
}

// Adding or removing one of an input's followers leaves the other jobs' rings alone.
proof fn Forest.keeps_other_rings(self, before: Forest<Step, Progress, Output>, input: JobSlot?) {
  require before.has_rings()
  require every slot: JobSlot {
    if before.get(slot) is some(job) and job.input is not none and job.input != input {
      @jobs.is_linked_as_in(before.jobs, slot)
    }
  }

  claim every slot: JobSlot {
    if slot != input and before.get(slot) is some(job) {
      @jobs.is_ring(job.followers, job.follower_list)
    }
  }
}

// The jobs that end a chain and then a step are those that apply that step to that chain's job.
proof fn Forest.extends_by_step(self, last: JobSlot?, chain: [Step], step: Step) {
  require @has_chains()
  require every slot: JobSlot { @holds(slot, chain) == (last == slot) }
  require last is not none or chain.is_empty()
  claim every slot: JobSlot { @holds(slot, chain + [step]) == @applies(slot, step, last) }
}

// Each beginning of a job's chain is a job too.
proof fn Forest.has_upstream(self, slot: JobSlot, size: Int) {
  require @has_chains()
  claim if @get(slot) is some(job) and 1 <= size <= job.chain.size {
    any earlier: JobSlot { @holds(earlier, job.chain[..size]) }
  }

  decreases @chain_of(slot).size

  if @get(slot) is some(job) and job.input is some(source) { @has_upstream(source, size) }
}

proof fn removes_one(slots: [JobSlot], slot: JobSlot) {
  require every j in 0..slots.size {
    every i in 0..j { slots[i] != slots[j] }
  }

  claim every other: JobSlot {
    without(slots, slot).has(other) == (slots.has(other) and other != slot)
  }

  claim if slots.size > 0 and slots[0] != slot { without(slots, slot).get(0) == slots[0] }
}

// One job is gone from the arena, the index and its input's ring.
spec fn Forest.has_removed(self, before: Forest<Step, Progress, Output>, gone: JobSlot) -> Bool {
  before.get(gone) is some(removed)
    and @get(gone) is none
    and @next_serial == before.next_serial
    and (every key: (JobSlot?, Step) {
      @index.get(key)
        == if removed.is_indexed and key == (removed.input, removed.step) {
          none
        } else {
          before.index.get(key)
        }
    })
    and (every slot: JobSlot {
      if slot != gone and before.get(slot) is some(was) and was.input != removed.input {
        @jobs.is_linked_as_in(before.jobs, slot)
      }
    })
    and every slot: JobSlot {
      slot == gone or match @get(slot) {
        some(job) => before.get(slot) is some(was)
          and job.is_same_job_as(was)
          and job.is_indexed == was.is_indexed
          and if slot == removed.input {
            job.follower_list == without(was.follower_list, gone)
              and @jobs.is_ring(job.followers, job.follower_list)
          } else {
            job.followers == was.followers and job.follower_list == was.follower_list
          }
        none => before.get(slot) is none
      }
    }
}

proof fn Forest.keeps_shape_without(self, before: Forest<Step, Progress, Output>, gone: JobSlot) {
  require before.is_well_formed() and @has_removed(before, gone)
  require before.get(gone) is some(removed) and removed.followers.first is none
  claim @is_well_formed()

  if before.get(gone) is some(removed) {
    prove every slot: JobSlot {
      if before.get(slot) is some(job) { job.input != gone }
    }

    @keeps_other_rings(before, removed.input)
    if removed.input is some(source) and before.get(source) is some(input) {
      removes_one(input.follower_list, gone)
    }
  }

  prove @has_chains()
}

proof fn Forest.has_no_twin(self, slot: JobSlot, other: JobSlot) {
  require @is_well_formed()
  claim if @get(slot) is some(job) and @holds(other, job.chain) { other == slot }
  decreases @chain_of(slot).size

  if @get(slot)?.input is some(source) and @get(other)?.input is some(twin) {
    @has_no_twin(source, twin)
  }
}

pub proof fn Forest.has_no_twins(self, chain: [Step]) {
  require @is_well_formed()
  claim every slot: JobSlot {
    every other: JobSlot {
      if @holds(slot, chain) and @holds(other, chain) { slot == other }
    }
  } by {
    @has_no_twin(slot, other)
  }
}

// A job that's still there has all the same jobs upstream of it.
pub proof fn Forest.keeps_upstream(
  self,
  before: Forest<Step, Progress, Output>,
  changed: JobSlot?,
  earlier: JobSlot,
  later: JobSlot,
) {
  require @is_well_formed() and before.is_well_formed() and @descends_from(before, changed)
  require before.leads_to(earlier, later) and @get(later) is not none
  claim @leads_to(earlier, later)

  @has_upstream(later, before.chain_of(earlier).size)
  before.has_no_twins(before.chain_of(earlier))
}
