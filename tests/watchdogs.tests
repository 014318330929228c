// Tasks call off the tries of a shared pool's workers.
import cores
import sim
import tasks
import upstream/workers
import ./endings { end_after }
import ./helpers { Chain, Step, failed, made, night }
import ./recorders { Counter }

locked port Renders = workers.SharedPool<Step, Int, Chain>
locked port Runs = Counter { add, count }

with Renders = workers.new(), Runs = Counter {}

// Keeps calling off the cutout for a minute, and returns how many of those calls succeeded.
fn watch_the_cutout() -> Int {
  var successes = 0
  for _ in 0..120 {
    if Renders.call_off([:cutout], "too slow") { successes += 1 }
    _ = tasks.sleep(500ms)
  }

  successes
}

fn all_but_cutouts(step: Step, _input: Frozen<Chain>?, edit _progress: Int?) -> Chain? {
  _ = tasks.sleep(1s)
  if step is :cutout { none } else { [step] }
}

test "a job that never finishes is called off three times, and its worker goes on to the rest" {
  catalog = Renders.submit([[:cutout], [:red], [:blue]], night)
  simulate(
    only: [],
    () => tasks.cancel_when(
      () => {
        _ = tasks.all(
          () => { expect watch_the_cutout() == 3 },
          () => tasks.limit_waits(1h, () => {
            for index, chain in [failed(:cutout, :error("too slow")), made([:red]), made([:blue])] {
              expect workers.wait_for_next(Renders, catalog) == (index, chain)
            }

            expect workers.wait_for_next(Renders, catalog) is none
          }),
        )
      },
      () => workers.work(Renders, all_but_cutouts),
    ),
  )

  expect Renders.job_count() == 0
}

type RunEnding = checkpoint | output | error | cancel | cancel_with_error | panic | cpu_limit

// How the cutout's first runs end, once they've been called off. The run after them finishes.
type RunEndings = List<RunEnding> where it.size <= 3

data Unreadable {}

fn misbehave(endings: RunEndings, shut_down: tasks.Notify, edit progress: Int?) -> Chain? {
  expect progress is none
  progress = 1
  run = Runs.add()
  ending = endings.get(run) else return [:cutout]

  // Just one of several watchdogs succeeds, and no idle worker starts the job in the meantime.
  successes = tasks.map_index(3, _ => Renders.call_off([:cutout], "try {run}"))
  expect successes.count(is_called_off => is_called_off) == 1
  _ = tasks.sleep(1s)
  expect Runs.count() == run + 1
  match ending {
    :checkpoint => {}
    :output => return [:shadow]
    :error => fail Unreadable {}
    :cancel | :cancel_with_error => {
      shut_down.wake_all()
      _ = tasks.sleep(forever)
      if ending is :cancel_with_error { fail Unreadable {} }
    }
    :panic => panic("a bug in the decoder")
    :cpu_limit => loop {}
  }

  none
}

// Nothing replaces this worker, so three that end leave nobody to notice what the last one did.
fn work_until_ended(endings: RunEndings) {
  shut_down = tasks.Notify.new()
  tasks.isolated(
    limits: tasks.Limits { cpu: :total(100us) },
    () => tasks.cancel_on_wake(shut_down, () => {
      workers.work(Renders, (_, _, progress) => misbehave(endings, shut_down, edit progress))
    }),
  ) catch tasks.StopReport(_) {}
}

fn expect_a_try_for_each(endings: RunEndings) {
  sim.allow_panics(endings.size)
  expected = if endings.size == 3 { failed(:cutout, :error("try 2")) } else { made([:cutout]) }
  sofa = Renders.submit([[:cutout]], night)
  catalog = Renders.submit([[:cutout]], night)
  simulate(
    only: [],
    () => tasks.cancel_when(
      () => tasks.limit_waits(1h, () => {
        _ = tasks.all(
          () => { expect workers.wait(Renders, sofa) == [expected] },
          () => {
            expect workers.wait_for_next(Renders, catalog) == (0, expected)
          },
        )

        expect not tasks.is_canceled()  // No wait had to be ended by its deadline.
      }),
      () => {
        cores.each(3, _ => work_until_ended(endings))
        _ = tasks.sleep(forever)
      },
    ),
  )

  expect Runs.count() == min(endings.size + 1, 3)
  expect Renders.job_count() == 0
}

test "however a called-off run ends, it's one failed try and leaves nothing" (endings: RunEndings) {
  expect_a_try_for_each(endings)
}

test "however a third called-off run ends, those who wait for its job are woken" {
  expect_a_try_for_each(List.filled(3, each(RunEnding.all)))
}

fn work_without_checkpoints() {
  workers.work(Renders, (_, _, _) => {
    _ = tasks.sleep(forever)
    none
  })
}

test "a job can't be called off once its worker has been stopped" {
  sim.allow_panics(1)
  _ = Renders.submit([[:cutout]], night)
  end_after(1s, :panic, work_without_checkpoints)
  expect not Renders.call_off([:cutout], "too slow")
}

test "a job can't be called off once the only task that waited for it has been stopped" {
  sim.allow_panics(1)
  sofa = Renders.submit([[:cutout]], night)
  tasks.cancel_when(() => {
    end_after(1s, :panic, () => {
      _ = workers.wait(Renders, sofa) catch _ {}
    })

    expect not Renders.call_off([:cutout], "too slow")
    expect Renders.job_count() == 1
  }, work_without_checkpoints)
}
