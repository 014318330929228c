// Keeps the priorities that have been lent to each job, so that when the highest is taken back, the
// next can be found without asking the job's other consumers.
//
// Most jobs have one consumer, or several of the same priority. So a job holds its highest loans
// itself, and only those that are outranked go to a tree that all the jobs share.
import sorted { SortedMap }
import ./arena { Slot }

// One job's loans. `highest` means nothing while `at_highest` is 0.
pub type Loans { highest: Int, at_highest: u32, outranked: u32 }

pub fn Loans.new() -> Loans { Loans { highest: 0, at_highest: 0, outranked: 0 } }

pub fn Loans.priority(self) -> Int? {
  if @at_highest > 0 { @highest } else { none }
}

// Counts the outranked loans, by job and then by priority.
pub type Ledger<Tag> { counts: SortedMap<(u32, Int), u32> }

pub fn Ledger.new() -> Ledger<Tag> { Ledger { counts: SortedMap() } }

pub fn Ledger.is_empty(self) -> Bool { @counts.is_empty() }

// Returns a job's loans with one more.
pub fn Ledger.lend(edit self, job: Slot<Tag>, loans: Loans, priority: Int) -> Loans {
  claim result.priority() == max(loans.priority() else priority, priority)

  highest = loans.priority() else return Loans { highest: priority, at_highest: 1, outranked: 0 }
  if priority == highest { return Loans { ..loans, at_highest: loans.at_highest + 1 } }
  if priority < highest {
    @counts.get_or_insert((job.index, priority), 0) += 1
    return Loans { ..loans, outranked: loans.outranked + 1 }
  }

  _ = @counts.put((job.index, highest), loans.at_highest)
  Loans { highest: priority, at_highest: 1, outranked: loans.outranked + loans.at_highest }
}

// Returns a job's loans without one that was made earlier.
pub fn Ledger.take_back(edit self, job: Slot<Tag>, loans: Loans, priority: Int) -> Loans {
  if priority != loans.highest {
    key = (job.index, priority)
    edit count = @counts.get(key) else panic("only what was lent is taken back")
    count -= 1
    if count == 0 { _ = @counts.remove(key) }
    return Loans { ..loans, outranked: loans.outranked - 1 }
  }

  if loans.at_highest > 1 or loans.outranked == 0 {
    return Loans { ..loans, at_highest: loans.at_highest - 1 }
  }

  (highest, at_highest) = @next_below(job, priority)
  _ = @counts.remove((job.index, highest))
  Loans { highest, at_highest, outranked: loans.outranked - at_highest }
}

// Returns the highest of a job's outranked priorities, and how many loans have it.
fn Ledger.next_below(self, job: Slot<Tag>, priority: Int) -> (Int, u32) {
  for entry in @counts.iter().less_than((job.index, priority)).descending() {
    return (entry.key.1, entry.value)
  }

  panic("the ledger has each outranked loan")
}
