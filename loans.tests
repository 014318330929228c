import ./arena { Arena }

type Jobs {}
type Job = Int where 0 <= it < 3
type Level = Int where -2 <= it <= 2
type Change = lend(Job, Level) | take_back(Job, u8)

test "each job's priority is the highest of its own loans" (changes: List<Change>) {
  var jobs = Arena<Jobs, Loans>(), ledger = Ledger<Jobs, Int>(), model = List.filled(3, List<Int>())
  slots = List.filled_by(3, _ => jobs.add(Loans()))
  for change in changes {
    match change {
      :lend(job, priority) => {
        edit loans = jobs.at(slots[job])
        loans = ledger.lend(proof_only(0), slots[job], loans, priority)
        model[job].push(priority)
      }
      :take_back(job, pick) => if not model[job].is_empty() {
        priority = model[job].remove(Int(pick) % model[job].size)
        edit loans = jobs.at(slots[job])
        loans = ledger.take_back(proof_only(0), slots[job], loans, priority)
      }
    }

    for job, slot in slots { expect jobs.at(slot).priority() == model[job].max() }
    expect ledger.is_empty() == model.all(lent => lent.min() == lent.max())
  }
}
