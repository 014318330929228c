// A shared pool's workers take jobs in the right order, and never repeat or lose work.
import cores
import sim
import tasks
import upstream { Wait }
import upstream/workers
import ./helpers { Chain, Step, editor, night, output_of }

const slices = 3
const slice_time = 10ms

locked port Renders = workers.SharedPool<Step, Int, Chain>

// What the workers really did, as they saw it themselves.
locked port Witness = SliceLog { enter, leave, finished }

type SliceLog { active: Set<Chain> = Set(), done: List<(Chain, Int)> = [] }

fn SliceLog.enter(edit self, job: Chain) -> Bool { @active.add(job) }

fn SliceLog.leave(edit self, job: Chain, slice: Int) {
  @active.swap_remove(job)
  @done.push((job, slice))
}

fn SliceLog.finished(self) -> List<(Chain, Int)> { @done }

with Renders = workers.new(), Witness = SliceLog {}

fn advance(step: Step, input: Frozen<Chain>?, edit progress: Int?) -> Chain? {
  job: Chain = if input is some(before) { before.value + [step] } else { [step] }
  slice = progress else 0
  if not Witness.enter(job) { panic("identical jobs ran at the same time") }
  _ = tasks.sleep(slice_time)
  Witness.leave(job, slice)
  progress = slice + 1
  if slice + 1 == slices { job } else { none }
}

fn work() { workers.work(Renders, advance) }

fn render(chain: Chain, priority: Int) -> Chain {
  output_of(workers.wait(Renders, Renders.submit([chain], priority))[0])
}

fn history() -> Text {
  Witness.finished().map(((job, slice)) => "{job[job.size - 1]}{slice}").join(" ")
}

test "the editor waits for one checkpoint, and the night's job loses nothing" {
  sim.set_max_delay(0ms)
  catalog = Renders.submit([[:blue]], night)
  tasks.cancel_when(() => {
    _ = tasks.sleep(15ms)
    expect render([:red], editor) == [:red]
    _ = workers.wait(Renders, catalog)
  }, work)

  expect history() == "blue0 blue1 red0 red1 red2 blue2"
}

test "raising a request displaces the running job, and lowering it lets that job resume" {
  sim.set_max_delay(0ms)
  catalog = Renders.submit([[:blue]], 5)
  sofa = Renders.submit([[:red]], night)
  tasks.cancel_when(() => {
    _ = tasks.sleep(5ms)
    expect Renders.set_priority(sofa, editor)
    _ = tasks.sleep(slice_time)
    expect Renders.set_priority(sofa, night)
    _ = workers.wait(Renders, catalog)
    _ = workers.wait(Renders, sofa)
  }, work)

  expect history() == "blue0 red0 blue1 blue2 red1 red2"
  expect not Renders.set_priority(sofa, editor)
}

test "a request can watch its chain as a worker goes through it" {
  sim.set_max_delay(0ms)
  sofa = Renders.submit([[:cutout, :red]], night)
  queued = Wait { chain: 0, step: Step.cutout, stage: :queued, priority: night, jobs_left: 2 }
  expect Renders.waiting_for(sofa) == [queued]
  tasks.cancel_when(() => {
    _ = tasks.sleep(5ms)
    expect Renders.waiting_for(sofa) == [Wait { ..queued, stage: :running }]
    _ = Renders.submit([[:blue]], editor)
    _ = tasks.sleep(slice_time)
    expect Renders.waiting_for(sofa) == [Wait { ..queued, stage: :paused }]
    _ = tasks.sleep(slice_time * 5)
    expect Renders.waiting_for(sofa)
      == [Wait { ..queued, step: :red, stage: :running, jobs_left: 1 }]
    _ = tasks.sleep(slice_time * slices)
  }, work)

  expect Renders.waiting_for(sofa)?.size == 0
  expect Renders.collect(sofa)?.size == 1
  expect Renders.waiting_for(sofa) is none
}

test "editors who change their minds at the same time leave the highest priority on their cutout" {
  sofas = Step.all.map(step => Renders.submit([[:cutout, step]], night))
  simulate(only: [], () => cores.each(sofas.size, index => {
    for priority in [editor + index, -index, index] {
      expect Renders.set_priority(sofas[index], priority)
      expect Renders.priority_of([:cutout, Step.all[index]]) == priority
      expect Renders.waiting_for(sofas[index]) is some([wait]) and wait.priority >= priority
    }
  }))

  expect Renders.priority_of([:cutout]) == sofas.size - 1
}

test "a finished cutout wakes an idle worker, so its two colors run side by side" {
  sim.set_max_delay(0ms)
  start = Clock.monotonic()
  catalog = Renders.submit([[:cutout, :red], [:cutout, :blue]], night)
  _ = tasks.cancel_when(
    () => workers.wait(Renders, catalog),
    () => tasks.each_index(2, _ => work()),
  )
  expect Clock.monotonic() - start == slice_time * slices * 2
}

test "an idle worker takes over from one that shuts down" {
  sim.set_max_delay(0ms)
  catalog = Renders.submit([[:blue]], night)
  _ = tasks.cancel_when(
    () => workers.wait(Renders, catalog),
    () => {
      _ = tasks.all(
        () => tasks.limit_waits(5ms, work),
        () => {
          _ = tasks.sleep(1ms)
          work()
        },
      )
    },
  )

  expect history() == "blue0 blue1 blue2"
}

data OutOfInk {}

test "workers that are stopped or fail leave their checkpoints, and no longer count as idle" {
  sim.set_max_delay(0ms)
  catalog = Renders.submit([[:blue]], night)
  tasks.limit_waits(5ms, work)
  tasks.limit_waits(5ms, () => workers.work(Renders, (_, _, _) => {
    _ = tasks.sleep(3ms)
    fail OutOfInk {}
  }))

  tasks.cancel_when(() => {
    _ = tasks.sleep(5ms)
    _ = render([:red], editor)
    _ = workers.wait(Renders, catalog)
  }, work)

  expect history() == "blue0 blue1 red0 red1 red2 blue2"
}

// Asks for a chain, thinks better of it, and then asks again.
fn hesitate(chain: Chain, priority: Int) -> Chain {
  first = Renders.submit([chain], priority)
  _ = tasks.sleep(Duration.from_ms(Sim.below(100)))
  expect Renders.cancel(first)
  render(chain, priority)
}

test "with workers on several cores, editors who come and go never repeat the catalog's work" {
  catalog: List<Chain> = [[:cutout, :red], [:cutout, :blue], [:shadow]]
  wanted: List<Chain> = [[:cutout, :red, :shadow], [:cutout, :red, :shadow], [:blue, :red], [:red]]
  simulate(only: [], () => {
    request = Renders.submit(catalog, night)
    tasks.cancel_when(
      () => cores.each(3, _ => work()),
      () => {
        {
          pictures = tasks.map_index(wanted.size, index => hesitate(wanted[index], index + 1))
          expect pictures == wanted
          expect workers.wait(Renders, request).map(output_of) == catalog
        } catch error {
          panic("{error}")
        }
      },
    )
  })

  for job in catalog + [[Step.cutout]] {
    expect Witness.finished().filter(((each, _)) => each == job) == [(job, 0), (job, 1), (job, 2)]
  }

  expect Renders.job_count() == 0
}

test "a request with an empty chain is refused, and the error says which" {
  _ = Renders.submit([[:cutout], []], night) catch error {
    expect "{error}" == "chain 1 of the request has no steps"
    return
  }

  panic("the request was accepted")
}
