// No task sleeps on in `wait_for_next` while its request has a result to take, has no more or has
// left, however the tasks around it end.
import cores
import sim
import tasks
import upstream { Request }
import upstream/workers { wait_for_next }
import ./endings { Ending, end_after }
import ./helpers { editor, failed, made, night }
import ./recorders { History }
import ./sliced_jobs { JobStarts, Owners, Renders, Slices, Starts, stop_three_workers, wait, work }

// The indexes that uploaders have taken.
locked port Taken = History<Int> { add, all }

with Renders = workers.new(), Slices = Owners {}, Starts = JobStarts {}, Taken = History {}

// Makes a change while three uploaders wait, which has to wake them all.
fn expect_to_wake(uploader: concurrent fn(), change: concurrent fn()) {
  simulate(only: [], () => cores.each(4, index => tasks.limit_waits(1h, () => {
    if index == 0 {
      _ = tasks.sleep(1m)
      change()
    } else {
      uploader()
    }

    expect not tasks.is_canceled()
  })))
}

fn expect_no_more(request: Request) {
  next = wait_for_next(Renders, request) catch error { panic("{error}") }
  expect next is none
}

test "all the uploaders hear that the last chain was withdrawn, even if the request then leaves" {
  catalog = Renders.submit([[:red]], night)
  then_leaves = each(false, true)
  expect_to_wake(
    () => expect_no_more(catalog),
    () => {
      expect Renders.withdraw(catalog, 0)
      if then_leaves {
        expect Renders.cancel(catalog)
        expect wait_for_next(Renders, catalog) fails :request_left
      }
    },
  )
}

test "all the uploaders fail if the request is canceled, or a wait for all of it runs out of time" {
  catalog = Renders.submit([[:red]], night)
  is_timeout = each(false, true)
  expect_to_wake(
    () => { expect wait_for_next(Renders, catalog) fails :request_left },
    () => {
      if is_timeout {
        expect tasks.limit_waits(1s, () => workers.wait(Renders, catalog)) fails :interrupted
      } else {
        expect Renders.cancel(catalog)
      }
    },
  )
}

fn take_one(request: Request) {
  next = wait_for_next(Renders, request) catch _ { none }
  if next is some((index, _)) { Taken.add(index) }
}

test "when one job settles several chains, no uploader sleeps on" {
  // The blue job never ends, since a request that was done would wake them all.
  catalog = Renders.submit([[:red], [:red], [:red], [:blue]], night)
  expect_to_wake(
    () => take_one(catalog),
    () => tasks.limit_waits(10s, () => workers.work(Renders, (step, _, _) => {
      if tasks.sleep(if step is :red { 1s } else { forever }) is :woke { [step] } else { none }
    })),
  )

  expect Taken.all().sorted() == [0, 1, 2]
}

test "a task that waits for the whole request doesn't use up an uploader's wake" {
  sim.set_max_delay(0ms)
  start = Clock.monotonic()
  catalog = Renders.submit([[:red], [:blue]], night)
  tasks.cancel_when(() => {
    _ = tasks.all(
      () => {
        expect workers.wait(Renders, catalog) == [:left, made([:blue])]
      },
      () => {
        _ = tasks.sleep(1ms)
        expect wait_for_next(Renders, catalog) == (0, made([:red]))
        expect Clock.monotonic() - start == 30ms
      },
    )
  }, work)

  expect Clock.monotonic() - start == 60ms
}

// Two results come at 30 ms and one at 60 ms. Some uploaders end at just those times, and three
// stay for one result each. The request is never done, since that would wake them all.
fn expect_prompt_uploads(leavers: [(Ending, Bool)]) {
  sim.allow_panics(leavers.size)
  sim.set_max_delay(0ms)
  catalog = Renders.submit([[:red], [:red], [:blue], [:shadow]], night)
  simulate(only: [], () => {
    _ = tasks.all(
      () => tasks.each_index(leavers.size, index => {
        (ending, is_late) = leavers[index]
        end_after(if is_late { 60ms } else { 30ms }, ending, () => take_one(catalog))
      }),
      () => tasks.limit_waits(65ms, work),
      () => tasks.limit_waits(1s, () => {
        _ = tasks.sleep(1ms)
        tasks.each_index(3, _ => take_one(catalog))
      }),
      () => {
        _ = tasks.sleep(31ms)
        expect Taken.all().sorted() == [0, 1]
        _ = tasks.sleep(30ms)
        expect Taken.all().sorted() == [0, 1, 2]
      },
    )
  })
}

type Leavers = List<(Ending, Bool)> where it.size <= 4

test "an uploader that ends just as it's woken doesn't leave the others asleep" {
  expect_prompt_uploads([(each(Ending.all), each(false, true))])
}

test "however uploaders end, each result is taken once, as soon as it's made" (leavers: Leavers) {
  expect_prompt_uploads(leavers)
}

test "an uploader that's stopped after its wake passes it on, whoever notices the stop" {
  sim.allow_panics(1)
  sim.set_max_delay(0ms)
  catalog = Renders.submit([[:red], [:blue]], night)
  bystander = Renders.submit([[:blue]], night)
  _ = tasks.all(
    () => tasks.isolated(
      () => tasks.cancel_when(
        () => take_one(catalog),
        () => {
          // This worker makes one picture and leaves, without letting another task run.
          tasks.limit_waits(5ms, () => workers.work(Renders, (step, _, _) => {
            _ = as_cleanup(() => tasks.sleep(10ms))
            [step]
          }))

          panic("a bug that has nothing to do with the pool")
        },
      )
    ) catch tasks.StopReport(_) {},
    () => tasks.limit_waits(1s, () => wait(bystander)),
    () => {
      _ = tasks.sleep(1ms)
      tasks.limit_waits(10ms, () => take_one(catalog))
      expect Taken.all().sorted() == [0]
    },
  )
}

test "uploaders get the failure of a job that stopped the last worker, even if one of them ends just then" {
  sim.allow_panics(4)
  sim.set_max_delay(0ms)
  ending = each(Ending.all)
  start = Clock.monotonic()
  sofas = Renders.submit([[:red], [:red, :shadow], [:blue]], editor)
  catalog = Renders.submit([[:blue]], night)
  simulate(only: [], () => {
    _ = tasks.all(
      () => end_after(15ms, ending, () => take_one(catalog)),
      stop_three_workers,
      () => {
        _ = tasks.sleep(1ms)
        taken = tasks.limit_waits(1h, () => tasks.map_index(2, _ => wait_for_next(Renders, sofas)))
        for index in 0..2 { expect taken.has((index, failed(:red, :worker_stopped))) }
      },
    )
  })

  expect Clock.monotonic() - start == 15ms
}
