// Keeps the priorities that have been lent to each job, so that when the highest is taken back, the
// next can be found without asking the job's other consumers.
//
// Most jobs have one consumer, or several of the same priority. So a job holds its highest loans
// itself, and only those that are outranked go to a tree that all the jobs share.
part proofs/loans

import sorted { SortedMap }
import ./arena { Slot }

// One job's loans. `highest` means nothing while `at_highest` is 0.
pub type Loans { highest: Int, at_highest: u32, outranked: u32 }

pub fn Loans.new() -> Loans { Loans { highest: 0, at_highest: 0, outranked: 0 } }

pub fn Loans.priority(self) -> Int? {
  if @at_highest > 0 { @highest } else { none }
}

pub data Loan<Tag> { job: Slot<Tag>, priority: Int }

// Counts the outranked loans, by job and then by priority. Only proofs know who made each loan.
pub type Ledger<Tag, Lender: Key> {
  counts: SortedMap<(u32, Int), u32>,
  lent: ProofOnly<SpecMap<Lender, Loan<Tag>>>,
}

// A lender has at most one loan at a time.
pub spec fn Ledger.loan_by(self, lender: Lender) -> Loan<Tag>? { @lent.get(lender) }

// A job's priority is the highest of the loans to it, or none if there are none.
pub proof fn Ledger.priority_is_highest(self, job: Slot<Tag>, loans: Loans) {
  require @agrees_with(job, loans)
  claim every lender: Lender {
    if @loan_by(lender) is some(loan) and loan.job == job {
      loans.priority() is some(highest) and loan.priority <= highest
    }
  }

  claim if loans.priority() is some(priority) {
    any lender: Lender { @loan_by(lender) == Loan { job, priority } }
  }

  prove every lender: Lender {
    if @loan_by(lender) is some(loan) { @count(loan.job, loan.priority) > 0 }
  }
}

// A slot whose job had no loans left can be given to a new job.
pub proof fn Ledger.leaves_no_trace(self, job: Slot<Tag>, loans: Loans) {
  require @agrees_with(job, loans)
  claim if loans.priority() is none { @agrees_with(job, Loans()) }

  @unpack(job, loans)
}

pub fn Ledger.new() -> Ledger<Tag, Lender> {
  claim every job: Slot<Tag> { result.agrees_with(job, Loans()) }
  claim every lender: Lender { result.loan_by(lender) is none }

  Ledger { counts: SortedMap(), lent: proof_only(SpecMap()) }
}

pub fn Ledger.is_empty(self) -> Bool { @counts.is_empty() }

// Returns a job's loans with one more.
internal fn Ledger.lend(
  edit self,
  lender: ProofOnly<Lender>,
  job: Slot<Tag>,
  loans: Loans,
  priority: Int,
) -> Loans {
  proved require @agrees_with(job, loans) and @loan_by(lender) is none
  claim result.priority() == max(loans.priority() else priority, priority)
  claim @agrees_with(job, result) and @loan_by(lender) == Loan { job, priority }
  claim @differs_only_in(old self, lender, job)

  proof @unpack(job, loans)
  @lent = proof_only(@lent.with_entry(lender, Loan { job, priority }))
  prove @counts_one_more_than(old self, job, priority)
  highest = loans.priority() else return Loans { highest: priority, at_highest: 1, outranked: 0 }
  if priority == highest { return Loans { ..loans, at_highest: loans.at_highest + 1 } }
  if priority < highest {
    @add_outranked(job, priority)
    return Loans { ..loans, outranked: loans.outranked + 1 }
  }

  _ = @counts.put((job.index, highest), loans.at_highest)
  prove @stores(old self, job, highest, loans.at_highest)
  Loans { highest: priority, at_highest: 1, outranked: loans.outranked + loans.at_highest }
}

// Returns a job's loans without one that was made earlier.
internal fn Ledger.take_back(
  edit self,
  lender: ProofOnly<Lender>,
  job: Slot<Tag>,
  loans: Loans,
  priority: Int,
) -> Loans {
  proved require @agrees_with(job, loans) and @loan_by(lender) == Loan { job, priority }
  claim @agrees_with(job, result) and @loan_by(lender) is none
  claim @differs_only_in(old self, lender, job)

  proof @unpack(job, loans)
  prove @count(job, priority) > 0
  @lent = proof_only(@lent.without(lender))
  prove (old self).counts_one_more_than(self, job, priority)
  if priority != loans.highest {
    @remove_outranked(job, priority)
    return Loans { ..loans, outranked: loans.outranked - 1 }
  }

  if loans.at_highest > 1 or loans.outranked == 0 {
    return Loans { ..loans, at_highest: loans.at_highest - 1 }
  }

  (highest, at_highest) = @next_below(job, priority)
  _ = @counts.remove((job.index, highest))
  prove @stores(old self, job, highest, 0)
  Loans { highest, at_highest, outranked: loans.outranked - at_highest }
}

fn Ledger.add_outranked(edit self, job: Slot<Tag>, priority: Int) {
  proved require @is_valid()
  claim @stores(old self, job, priority, (old self).stored(job, priority) + 1)

  key = (job.index, priority)
  edit count = @counts.get_or_insert(key, 0)
  prove every other: Slot<Tag> { @outranked(other) == (old self).outranked(other) }
  spec seeded = self
  prove seeded.counts.is_valid() and seeded.counts.get(key) == count
  count += 1
  prove @counts.is_valid()
  prove every other: Slot<Tag> {
    @outranked(other) == seeded.outranked(other) + Int(other == job)
  }

  prove @counts.get(key) == ((old @counts).get(key) else 0) + 1
  prove every other: (u32, Int) {
    other == key or @counts.get(other) == (old @counts).get(other)
  }

  prove every other: Slot<Tag> {
    @outranked(other) == (old self).outranked(other) + Int(other == job)
  }
}

fn Ledger.remove_outranked(edit self, job: Slot<Tag>, priority: Int) {
  proved require @is_valid()
  claim @stores(old self, job, priority, (old self).stored(job, priority) - 1)

  key = (job.index, priority)
  edit count = @counts.get(key) else panic("only what was lent is taken back")
  count -= 1
  prove @counts.is_valid()
  prove @counts.get(key) == ((old @counts).get(key) else 0) - 1
  prove every other: (u32, Int) {
    other == key or @counts.get(other) == (old @counts).get(other)
  }

  prove every other: Slot<Tag> {
    @outranked(other) == (old self).outranked(other) - Int(other == job)
  }

  if count == 0 { _ = @counts.remove(key) }
}

// Returns the highest of a job's outranked priorities, and how many loans have it.
fn Ledger.next_below(self, job: Slot<Tag>, priority: Int) -> (Int, u32) {
  proved require @counts.is_valid()
  claim if any lower: Int { lower < priority and @counts.has((job.index, lower)) } {
    @counts.get((job.index, result.0)) == result.1 and every lower: Int {
      if lower < priority and @counts.has((job.index, lower)) { lower <= result.0 }
    }
  }

  for entry in @counts.iter().less_than((job.index, priority)).descending() {
    return (entry.key.1, entry.value)
  }

  panic("the ledger has each outranked loan")
}
