// Ends a test's task from outside. This isn't a .tests file, since the scripts in test/ use it too.
import tasks

pub type Ending =
  | deadline
  | cancel       // Its waits are canceled, in a task that then carries on.
  | task_cancel  // It has a task of its own, which is canceled.
  | panic
  | cpu_limit

// These let the task run on until it returns, where the others stop it.
pub type Interruption = Ending where it is :deadline | :cancel | :task_cancel

pub const interruptions: List<Interruption> = [:deadline, :cancel, :task_cancel]

// Runs `f` in the caller's unit of work, and interrupts it unless it returns in time.
pub fn interrupt_after(time: Duration, interruption: Interruption, f: concurrent fn()) {
  run_until(time, interruption, f)
}

// Runs `f` as a unit of work of its own, and ends it unless it returns in time.
pub fn end_after(time: Duration, ending: Ending, f: concurrent fn()) {
  limits = if ending is :cpu_limit { tasks.Limits { cpu: :total(100us) } } else { tasks.Limits {} }
  tasks.isolated(limits: limits, () => run_until(time, ending, f)) catch tasks.StopReport(_) {}
}

fn run_until(time: Duration, ending: Ending, f: concurrent fn()) {
  match ending {
    :deadline => tasks.limit_waits(time, f)
    :task_cancel => tasks.cancel_when(() => { _ = tasks.sleep(time) }, f)
    :cancel | :panic | :cpu_limit => tasks.cancel_when(f, () => {
      if tasks.sleep(time) is not :woke { return }
      if ending is :panic { panic("a bug that has nothing to do with the pool") }
      if ending is :cpu_limit {
        loop {}
      }
    })
  }
}
