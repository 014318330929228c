// A program with two pools of the same type can hand one of them what came from the other.
import sim
import tasks
import upstream/workers
import ./helpers {
  Outcome, Step, TestPool, TestRun, collect, drain, editor, finish, night, output_of, start, submit,
}

locked port Prints = workers.SharedPool<Step, Int, Step>
locked port Previews = workers.SharedPool<Step, Int, Step>

with Prints = workers.new(), Previews = workers.new()

fn print_everything() {
  tasks.limit_waits(1s, () => workers.work(Prints, (step, _, _) => step))
}

test "waiting at the wrong pool doesn't take someone else's picture" {
  catalog = Prints.submit([[:blue]], night)
  sofa = Previews.submit([[:red]], editor)
  print_everything()
  expect workers.wait(Prints, sofa) fails :request_left
  expect output_of(workers.wait(Prints, catalog)[0]) == :blue
}

fn new_pool() -> TestPool { TestPool.new(1, key: tasks.Notify.new()) }

test "every call treats another pool's Request as one that has left" {
  var pool = new_pool(), other = new_pool()
  catalog = pool.submit([[:blue]], night)
  sofa = other.submit([[:red]], editor)
  _ = drain(edit pool)
  expect not pool.is_live(sofa) and not pool.is_done(sofa)
  expect pool.waiting_for(sofa) is none
  expect not pool.set_priority(sofa, editor)
  expect pool.collect(sofa) is none
  expect pool.take_next(sofa) is none
  expect not pool.withdraw(sofa, 0)
  expect not pool.cancel(sofa)

  expect pool.priority_of([:blue]) == night
  expect pool.next_done() == catalog
  expect collect(edit pool, catalog) == [[:blue]]
}

test "two pools' runs can't be swapped, so that each gets the other's picture" {
  sim.allow_panics(1)
  expect tasks.isolated(() => {
    var pool = new_pool(), other = new_pool()
    sofa = submit(edit pool, [[:red]], editor)
    _ = submit(edit other, [[:blue]], night)
    red = start(edit pool)
    blue = start(edit other)
    finish(edit pool, blue)
    finish(edit other, red)
    collect(edit pool, sofa)
  }) fails tasks.StopReport { reason: :panic, .. }
}

type RunCall = checkpoint | give_back | fail_try | finish

fn hand_in(edit pool: TestPool, take run: TestRun, call: RunCall) -> TestRun? {
  match call {
    :checkpoint => match pool.checkpoint(run) {
      :carry_on(same) => return same
      :yielded | :dropped | :called_off => {}
    }
    :give_back => pool.give_back(run)
    :fail_try => pool.fail_try(run, :error("unreadable"))
    :finish => finish(edit pool, run)
  }

  none
}

test "every call refuses another pool's Run, whatever they're running" (mine: Step, theirs: Step) {
  sim.allow_panics(1)
  call = each(RunCall.all)
  verdict = each(Outcome.all)  // This is what a checkpoint would tell the pool's own run.
  expect tasks.isolated(() => {
    var pool = new_pool(), other = new_pool()
    catalog = submit(edit pool, [[mine]], night)
    _ = submit(edit other, [[theirs]], night)
    own = start(edit pool)
    stray = start(edit other)
    if verdict is :yielded { _ = submit(edit pool, Step.all.map(step => [step]), editor) }
    if verdict is :dropped { expect pool.cancel(catalog) }
    if verdict is :called_off { expect pool.call_off([mine], "too slow") }
    kept = hand_in(edit pool, stray, call)
    expect false  // That call has to be the one that panics.

    // A Run can't be dropped, even here.
    pool.give_back(own)
    if take kept is some(run) { other.give_back(run) }
  }) fails tasks.StopReport { reason: :panic, .. }
}
