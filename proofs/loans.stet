// How the counts that the ledger keeps follow from the loans that were made.
part of loans

// How many loans a job really has at a priority.
spec fn Ledger.count(self, job: Slot<Tag>, priority: Int) -> Int {
  opaque

  claim result >= 0

  @lent.entry_list().count(entry => entry.value.job == job and entry.value.priority == priority)
}

// How many of them the tree has.
spec fn Ledger.stored(self, job: Slot<Tag>, priority: Int) -> Int {
  opaque

  claim result >= 0

  @counts.get((job.index, priority)) else 0
}

spec fn Ledger.outranked(self, job: Slot<Tag>) -> Int {
  opaque
  @counts.entries().sum(entry => if entry.key.0 == job.index { Int(entry.value) } else { 0 })
}

spec fn Ledger.is_valid(self) -> Bool {
  opaque
  @counts.is_valid() and every entry in @counts.entries() { entry.value > 0 }
}

// A job's Loans and the shared tree count each loan to that job once, between them.
pub spec fn Ledger.agrees_with(self, job: Slot<Tag>, loans: Loans) -> Bool {
  opaque
  @is_valid()
    and loans.outranked == @outranked(job)
    and @count(job, loans.highest) == loans.at_highest
    and (every priority: Int {
      priority == loans.highest or @stored(job, priority) == @count(job, priority)
    })
    and every priority: Int {
      if @stored(job, priority) > 0 { priority < loans.highest and loans.at_highest > 0 }
    }
}

pub spec fn Ledger.differs_only_in(
  self,
  before: Ledger<Tag, Lender>,
  lender: Lender,
  job: Slot<Tag>,
) -> Bool {
  (every other: Lender { other == lender or @loan_by(other) == before.loan_by(other) })
    and every other: Slot<Tag> {
      every loans: Loans {
        if other != job and before.agrees_with(other, loans) { @agrees_with(other, loans) }
      }
    }
}

spec fn Ledger.counts_one_more_than(
  self,
  fewer: Ledger<Tag, Lender>,
  job: Slot<Tag>,
  priority: Int,
) -> Bool {
  every other: Slot<Tag> {
    every level: Int {
      @count(other, level) == fewer.count(other, level) + Int(other == job and level == priority)
    }
  }
}

// The tree is as it was, except that it has `count` loans for this job and priority.
spec fn Ledger.stores(
  self,
  before: Ledger<Tag, Lender>,
  job: Slot<Tag>,
  priority: Int,
  count: Int,
) -> Bool {
  @is_valid()
    and (every other: Slot<Tag> {
      every level: Int {
        @stored(other, level)
          == if other == job and level == priority { count } else { before.stored(other, level) }
      }
    })
    and every other: Slot<Tag> {
      @outranked(other) - before.outranked(other)
        == if other == job { count - before.stored(job, priority) } else { 0 }
    }
}

proof fn Ledger.unpack(self, job: Slot<Tag>, loans: Loans) {
  require @agrees_with(job, loans)
  claim (@outranked(job) == 0) == every priority: Int { @stored(job, priority) == 0 }

  prove every entry in @counts.entries() {
    if entry.key.0 == job.index { @stored(job, entry.key.1) > 0 }
  }
}
