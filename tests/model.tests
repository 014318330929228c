// A slow pool that's written from the rules. A job is named by its whole chain, and every priority
// is worked out afresh from the live requests.
import upstream { Reason, Request, Stage, Wait }
import ./helpers { Chain, Outcome, Step, TestResult, failed, made }

pub type State = idle | running | done

pub data Job {
  chain: Chain,
  state: State = :idle,
  progress: Int? = none,
  failed_tries: List<Reason> = [],
  called_off_with: Text? = none,
}

pub data Order {
  request: Request,
  chains: List<Chain>,
  priority: Int,
  left: Set<Int> = Set(),   // These are the indexes of the chains that have left.
  settled: List<Int> = [],  // These are in the order that they settled, and may have left.
  done_for: Size = 0,       // This is how many calls have ended with it done.
  is_reported: Bool = false,
}

fn Order.needs(self, job: [Step]) -> Bool {
  for index, chain in @chains {
    if not @left.has(index) and chain.first_items(job.size) == job { return true }
  }

  false
}

// The jobs are in order of age.
pub data Model { workers: Int, jobs: List<Job> = [], orders: List<Order> = [] }

pub fn Model.job(self, chain: [Step]) -> edit Job {
  @jobs.first_where(job => job.chain == chain) else panic("the model has no such job")
}

pub fn Model.priority_of(self, job: [Step]) -> Int? {
  @orders.filter(order => order.needs(job)).map(order => order.priority).max()
}

// A chain has failed if one of its jobs has had three failed tries.
fn Model.failure_of(self, chain: [Step]) -> TestResult? {
  for position, step in chain {
    if @job(chain[..position + 1]).failed_tries is [_, _, last] { return failed(step, last) }
  }

  none
}

// What a request will collect, if no more tries fail.
pub fn Model.results(self, order: Order) -> List<TestResult> {
  List.filled_by(order.chains.size, index => {
    chain = order.chains[index]
    if order.left.has(index) { TestResult.left } else { @failure_of(chain) else made(chain) }
  })
}

pub fn Model.submit(edit self, order: Order) {
  @orders.push(order)
  for chain in order.chains {
    for size in 1..=chain.size {
      if not @jobs.any(job => job.chain == chain[..size]) {
        @jobs.push(Job { chain: chain[..size] })
      }
    }
  }
}

pub fn Model.call_off(edit self, chain: [Step], error: Str) -> Bool {
  if not @jobs.any(job => job.chain == chain and job.state is :running) { return false }
  if @priority_of(chain) is none or @job(chain).called_off_with is not none { return false }
  @job(chain).called_off_with = error
  true
}

pub fn Model.drop_unneeded(edit self) {
  running = @jobs.filter(job => job.state is :running)
  @jobs = @jobs.filter(job => {
    @priority_of(job.chain) is not none
      or running.any(other => other.chain.first_items(job.chain.size) == job.chain)
  })
}

pub fn Model.age_done_orders(edit self) {
  for index in 0..@orders.size {
    if @waiting_for(@orders[index]).is_empty() { @orders[index].done_for += 1 }
  }
}

// Notes the chains that the last call settled, with the lowest index first.
pub fn Model.note_settled_chains(edit self) {
  for at in 0..@orders.size {
    waiting = @waiting_for(@orders[at]).map(wait => wait.chain)
    for index in 0..@orders[at].chains.size {
      if not waiting.has(index) { @orders[at].settled.push_unique(index) }
    }
  }
}

pub fn Order.next_to_take(self) -> Int? { try @settled.first_where(index => not @left.has(index)) }

pub fn Model.idle_workers(self) -> Int { @workers - @jobs.count(job => job.state is :running) }

fn Model.ready(self) -> List<Job> {
  @jobs.filter(job => {
    input = job.chain[..job.chain.size - 1]
    job.state is :idle
      and @failure_of(job.chain) is none
      and (input.is_empty() or @job(input).state is :done)
  })
}

fn Model.urgency(self, job: Job) -> Int {
  @priority_of(job.chain) else panic("nobody needs the job")
}

pub fn Model.next_to_start(self) -> Job? {
  if @idle_workers() <= 0 { return none }
  highest = try @ready().map(job => @urgency(job)).max()
  try @ready().first_where(job => @urgency(job) == highest)
}

pub fn Model.verdict(self, chain: [Step]) -> Outcome {
  priority = @priority_of(chain) else return :dropped
  if @job(chain).called_off_with is not none { return :called_off }
  more_urgent = @ready().count(job => @urgency(job) > priority)
  if more_urgent > @idle_workers() { :yielded } else { :carried_on }
}

pub fn Model.waiting_for(self, order: Order) -> List<Wait<Step>> {
  var waits = List<Wait<Step>>()
  for index, chain in order.chains {
    if order.left.has(index) or @failure_of(chain) is not none { continue }
    for position, step in chain {
      job = @job(chain[..position + 1])
      stage: Stage = match job.state {
        :done => continue
        :running => :running
        :idle => if job.progress is none { :queued } else { :paused }
      }

      jobs_left = chain.size - position
      waits.push(Wait { chain: index, step, stage, priority: @urgency(job), jobs_left })
      break
    }
  }

  waits
}
