// Jobs meet drawn mishaps on several cores, and each chain's result is worked out from those alone.
import cores
import sim
import tasks
import upstream { Reason }
import upstream/workers
import ./helpers { Chain, Step, TestResult, failed, made }
import ./recorders { Counters }

// A cancel makes `advance` fail too, but doesn't count.
type Mishap = error | panic | cpu_limit | cancel
type Mishaps = List<Mishap> where it.size <= 5
type Workers = Int where 1 <= it <= 3

const jobs: List<Chain> = [
  [:cutout],
  [:cutout, :red],
  [:cutout, :red, :shadow],
  [:cutout, :blue],
  [:red],
]

// How each of those jobs' first runs end. The run after them finishes.
type Plan = [Mishaps; 5]

locked port Renders = workers.SharedPool<Step, Int, Chain>

// How many runs each job has had, by its index in `jobs`.
locked port Runs = Counters<Int> { add, count }

with Renders = workers.new(), Runs = Counters {}

data Trouble { run: Int }

fn index_of(job: [Step]) -> Int {
  jobs.find_where(each => each == job) else panic("nobody asked for this job")
}

fn attempt(plan: Plan, job: Chain, shut_down: tasks.Notify) -> Chain {
  run = Runs.add(index_of(job))
  _ = tasks.sleep(10ms)
  mishap = plan[index_of(job)].get(run) else return job
  match mishap {
    :error => {}
    :panic => panic("a bug in the decoder")
    :cpu_limit => loop {}
    :cancel => {
      shut_down.wake_all()
      _ = tasks.sleep(forever)
    }
  }

  fail Trouble { run }
}

// Each worker is replaced however it ends.
fn keep_working(plan: Plan) {
  shut_down = tasks.Notify.new()
  while not tasks.is_canceled() {
    tasks.isolated(
      limits: tasks.Limits { cpu: :total(100us) },
      () => tasks.cancel_on_wake(shut_down, () => {
        workers.work(
          Renders,
          (step, input, _) => attempt(plan, (input?.value else []) + [step], shut_down),
        )
      }),
    ) catch tasks.StopReport(_) {}
  }
}

// Returns which of a job's runs is its third failed try.
fn fatal_run(mishaps: Mishaps) -> Int? {
  try List.filled_by(mishaps.size, run => run).filter(run => mishaps[run] is not :cancel).get(2)
}

fn expected_result(plan: Plan, chain: [Step]) -> TestResult {
  for position, step in chain {
    mishaps = plan[index_of(chain[..position + 1])]
    run = fatal_run(mishaps) else continue
    reason: Reason = if mishaps[run] is :error {
      :error("{Trouble { run }}")
    } else {
      :worker_stopped
    }

    return failed(step, reason)
  }

  made(chain)
}

fn expected_runs(plan: Plan, job: Chain) -> Int {
  if expected_result(plan, job[..job.size - 1]) is :failure(_) { return 0 }
  mishaps = plan[index_of(job)]
  (fatal_run(mishaps) else mishaps.size) + 1
}

test "a chain fails exactly when one of its jobs fails three tries" (plan: Plan, count: Workers) {
  sim.allow_panics(plan.sum(mishaps => mishaps.size))
  simulate(
    only: [],
    () => tasks.cancel_when(
      () => tasks.limit_waits(1h, () => {
        catalog = Renders.submit(jobs, 0)
        expected = jobs.map(chain => expected_result(plan, chain))
        tasks.each_index(jobs.size, index => {
          expect workers.wait(Renders, Renders.submit([jobs[index]], index)) == [expected[index]]
        })

        expect workers.wait(Renders, catalog) == expected
        expect not tasks.is_canceled()  // No wait had to be ended by its deadline.
      }),
      () => cores.each(count, _ => keep_working(plan)),
    ),
  )

  for index, job in jobs { expect Runs.count(index) == expected_runs(plan, job) }
  expect Renders.job_count() == 0
}
