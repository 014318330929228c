import upstream { ChainResult, Failure, Pool, Reason, Request, Run }

pub type Step = cutout | red | blue | shadow

// A job's output is the list of steps that made it, so a mixed-up input shows in the result.
pub type Chain = List<Step>
pub type TestPool = Pool<Step, Int, Chain>
pub type TestRun = Run<Step, Int, Chain>
pub type TestResult = ChainResult<Step, Chain>
pub type Outcome = carried_on | yielded | dropped | called_off

pub const night = 0
pub const editor = 9

pub fn chain_of(run: TestRun) -> Chain {
  if run.input is some(input) { input.value + [run.step] } else { [run.step] }
}

pub fn submit(edit pool: TestPool, chains: [Chain], priority: Int) -> Request {
  pool.submit(chains, priority) catch _ { panic("a chain is empty") }
}

pub fn start(edit pool: TestPool) -> TestRun { pool.start() else panic("no job could start") }

pub fn finish(edit pool: TestPool, take run: TestRun) {
  chain = chain_of(run)
  pool.finish(run, chain)
}

// Starts the next job, which has to have this step, and fails that try.
pub fn fail_next(edit pool: TestPool, step: Step, error: Str) {
  run = start(edit pool)
  expect run.step == step
  pool.fail_try(run, :error(error))
}

// Returns the pool's verdict. If that's to carry on, the job is then finished.
pub fn last_checkpoint(edit pool: TestPool, take run: TestRun) -> Outcome {
  match pool.checkpoint(run) {
    :carry_on(same) => {
      finish(edit pool, same)
      :carried_on
    }
    :yielded => :yielded
    :dropped => :dropped
    :called_off => :called_off
  }
}

// Runs jobs one at a time until none can start, and returns their steps.
pub fn drain(edit pool: TestPool) -> List<Step> {
  var steps = List<Step>()
  loop {
    run = pool.start() else return steps
    steps.push(run.step)
    finish(edit pool, run)
  }
}

pub fn made(chain: Chain) -> TestResult { :output(Frozen.of(chain)) }

pub fn failed(step: Step, reason: Reason) -> TestResult { :failure(Failure { step, reason }) }

pub fn output_of<S: Key + Copy + Owned, T: Copy + Owned>(chain: ChainResult<S, T>) -> T {
  :output(output) = chain else panic("the chain failed")
  output.value
}

pub fn collect(edit pool: TestPool, request: Request) -> List<Chain>? {
  (try pool.collect(request)).map(output_of)
}
