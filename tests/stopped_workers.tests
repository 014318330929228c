// A panic or a limit stops a worker, and none of its code runs afterward. The shared pool has to go
// on without it.
import cores
import sim
import tasks
import upstream/workers
import ./endings { Ending, end_after }
import ./helpers { Chain, Step, editor, failed, night, output_of }
import ./sliced_jobs {
  JobStarts, Owners, Renders, Slices, Starts, slice_time, slices, stop_three_workers, wait, work,
}

with Renders = workers.new(), Slices = Owners {}, Starts = JobStarts {}

test "an idle worker takes over from one that panics" {
  sim.allow_panics(1)
  sim.set_max_delay(0ms)
  sofa = Renders.submit([[:red]], editor)
  results = tasks.cancel_when(
    () => tasks.limit_waits(1s, () => workers.wait(Renders, sofa)),
    () => {
      _ = tasks.all(
        () => end_after(15ms, :panic, work),
        () => {
          _ = tasks.sleep(1ms)
          work()
        },
      )
    },
  )

  expect output_of(results[0]) == [:red]
}

fn expect_a_lone_worker_to_yield() {
  sim.set_max_delay(0ms)
  _ = Renders.submit([[:blue]], night)
  tasks.cancel_when(() => {
    _ = tasks.sleep(5ms)
    sofa = Renders.submit([[:red]], editor)
    _ = tasks.sleep(slice_time)
    expect Renders.waiting_for(sofa) is some([red]) and red.stage == :running
  }, work)
}

test "a worker that was stopped while idle doesn't keep a job from yielding" {
  sim.allow_panics(1)
  end_after(1ms, :panic, work)
  expect_a_lone_worker_to_yield()
}

test "the jobs of workers that are stopped together start again at once" {
  sim.allow_panics(1)
  sim.set_max_delay(0ms)
  start = Clock.monotonic()
  catalog = Renders.submit([[:red], [:blue]], night)
  tasks.cancel_when(
    () => wait(catalog),
    () => {
      _ = tasks.all(
        () => end_after(5ms, :panic, () => tasks.each_index(2, _ => work())),
        () => {
          _ = tasks.sleep(1ms)
          tasks.each_index(2, _ => work())
        },
      )
    },
  )

  expect Clock.monotonic() - start == 5ms + slice_time * slices
}

test "idle workers start every new job at once, even if the first to be woken ends just then" {
  sim.allow_panics(1)
  sim.set_max_delay(0ms)
  ending = each(Ending.all)
  simulate(only: [], () => {
    _ = tasks.all(
      () => end_after(5ms, ending, work),
      () => {
        _ = tasks.sleep(1ms)
        tasks.limit_waits(1s, () => tasks.each_index(3, _ => work()))
      },
      () => {
        _ = tasks.sleep(5ms)
        catalog = Renders.submit([[:red], [:blue], [:shadow]], night)
        _ = tasks.sleep(1ms)
        expect Renders.waiting_for(catalog)?.count(job => job.stage is :running) == 3
      },
    )
  })
}

test "the third stop wakes all who wait for the job, even if no worker is left to notice" {
  sim.allow_panics(3)
  sim.set_max_delay(0ms)
  start = Clock.monotonic()
  chains: List<Chain> = [[:red], [:red, :shadow]]
  sofas = chains.map(chain => Renders.submit([chain], editor))
  catalog = Renders.submit([[:blue]], night)
  tasks.cancel_when(
    () => tasks.limit_waits(1h, () => tasks.each_index(sofas.size, index => {
      expect workers.wait(Renders, sofas[index]) == [failed(:red, :worker_stopped)]
    })),
    () => { _ = tasks.all(() => wait(catalog), stop_three_workers) },
  )

  expect Clock.monotonic() - start == 15ms
}

test "a waiter that ends just as the last worker is stopped doesn't keep the news from the others" {
  sim.allow_panics(4)
  sim.set_max_delay(0ms)
  ending = each(Ending.all)
  start = Clock.monotonic()
  sofa = Renders.submit([[:red]], editor)
  catalog = Renders.submit([[:blue]], night)
  simulate(only: [], () => {
    _ = tasks.all(() => end_after(15ms, ending, () => wait(catalog)), stop_three_workers, () => {
      _ = tasks.sleep(1ms)
      expect tasks.limit_waits(1h, () => workers.wait(Renders, sofa))
        == [failed(:red, :worker_stopped)]
    })
  })

  expect Clock.monotonic() - start == 15ms
}

test "a waiter that panics at its worker's third stop doesn't keep the news from the others" {
  sim.allow_panics(4)
  sim.set_max_delay(0ms)
  start = Clock.monotonic()
  sofa = Renders.submit([[:red]], editor)
  catalog = Renders.submit([[:blue]], night)
  simulate(only: [], () => {
    _ = tasks.all(
      () => tasks.isolated(
        () => tasks.cancel_when(
          () => wait(catalog),
          () => {
            stop_three_workers()
            panic("too many restarts")
          },
        )
      ) catch tasks.StopReport(_) {},
      () => {
        _ = tasks.sleep(1ms)
        expect tasks.limit_waits(1h, () => workers.wait(Renders, sofa))
          == [failed(:red, :worker_stopped)]
      },
    )
  })

  expect Clock.monotonic() - start == 15ms
}

type Trouble = unreadable | missing

test "a worker that's stopped after its job has failed isn't taken to be running it" {
  sim.allow_panics(1)
  sofa = Renders.submit([[:red]], editor)
  end_after(1s, :panic, () => workers.work(Renders, (_, _, _) => fail Trouble.unreadable))
  expect Renders.collect(sofa) == [failed(:red, :error("unreadable"))]
}

// A visitor is one unit of work, which may both wait for a sofa and run workers.
data Visitor { wants: Step?, workers: Workers, stays_for_ms: u8, ending: Ending }
type Workers = Int where 0 <= it <= 2
type Visitors = List<Visitor> where it.size <= 4

fn visit(visitor: Visitor) {
  end_after(Duration.from_ms(visitor.stays_for_ms) + 1ms, visitor.ending, () => {
    _ = tasks.all(
      () => tasks.each_index(visitor.workers, _ => work()),
      () => {
        step = visitor.wants else return
        wait(Renders.submit([[:cutout, step]], editor) catch _ { panic("the chain has steps") })
      },
    )
  })
}

test "however others end, one worker finishes the catalog and is left alone" (visitors: Visitors) {
  sim.allow_panics(visitors.size)
  chains: List<Chain> = [[:cutout, :red, :shadow], [:cutout, :blue, :shadow], [:shadow]]
  catalog = Renders.submit(chains, night)
  simulate(only: [], () => cores.each(visitors.size + 1, index => {
    if visitors.get(index) is some(visitor) { visit(visitor) } else { tasks.limit_waits(1h, work) }
  }))

  expect Renders.collect(catalog) == chains.map(chain => Starts.expected_result(chain))
  expect Renders.job_count() == 0
  expect_a_lone_worker_to_yield()
}
