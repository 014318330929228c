# upstream

This is a Stet package that runs shared jobs in order of urgency. It's for a program that renders catalog pictures all night, where an editor who is waiting for one sofa shouldn't have to queue behind them.

You submit a *request*, which has a priority and a list of *chains*. A chain is a list of *steps*, such as cutout → recolor → shadow. Each step is a *job* that works on the output of the one before, and chains that begin alike share those jobs. A request lends its priority to every job that it needs, until it's collected or canceled. A running job yields at its next *checkpoint* when something more urgent needs its worker.

## Rendering a catalog
Make a project with `stet new . tool empty`, and run `stet add DIR shop/upstream`, where DIR is this folder. In your package.stet, write `may use tasks`, indented, below the package's entry. Then put this in src/main.stet:

```stet
import cores
import tasks
import shop/upstream/pictures { Picture, Progress, Step }
import shop/upstream/workers

locked port Renders = workers.SharedPool<Step, Progress, Picture>

fn ask() {
  chains = List.filled_by(10_000, sofa => pictures.chain(sofa, [:cutout, :shadow]))
  catalog = Renders.submit(chains, 0)

  // This shares the catalog's last cutout, and lends it a priority of 10.
  urgent = Renders.submit([pictures.chain(9999, [:cutout, :recolor(:red), :shadow])], 10)
  if workers.wait(Renders, urgent) is [:output(sofa)] { Console.print("{sofa.value}") }
  made = workers.wait(Renders, catalog).count(chain => chain is :output(_))
  Console.print("The catalog has {made} pictures.")
  tasks.cancel_siblings()  // This stops the workers.
}

fn main() {
  with Renders = workers.new() {
    // `ask` runs on core 0, where a worker would hold it up at each of its waits.
    _ = tasks.all(
      () => cores.each(4, core => if core > 0 { workers.work(Renders, pictures.advance) }),
      ask,
    )
  }
}
```

`stet run` prints the editor's red sofa, and then counts the catalog:

```text

    RRRRRRRRRRRRRRRR
    RRRRRRRRRRRRRRRR::
  RRRRRRRRRRRRRRRRRRRR
  RRRRRRRRRRRRRRRRRRRR::
   ||::::::::::::::||:::
     ::              ::

The catalog has 10000 pictures.
```

**Keep the workers off the thread that requesters use.** `main`'s own tasks run on core 0, so this puts its workers on the other three. An editor, an uploader or a watchdog that shares a thread with a worker stands still after each of its own waits, until that worker's next checkpoint.

For jobs of your own, choose a `Step` type that can be a Map's key, the `Progress` that a checkpoint saves, and an `Output`. Then write a function like `pictures.advance`, which works up to the next checkpoint, and returns the output once there is one. **Put everything that affects an output in its step,** since equal steps on the same input are one job.

A requester can also call `set_priority`, `cancel`, or `waiting_for`, which says what holds each chain up. `stet doc workers.stet` and `stet doc upstream.stet` describe every call.

## Saving pictures as they come
`wait` returns nothing until the whole request is done, and the pool holds every job's output until then. A large catalog should have an uploader that calls `workers.wait_for_next` in a loop, as examples/saving.stet does. That takes one chain's index and result as soon as it has an output or has failed, and returns none when no chains remain. `withdraw` gives up a chain without its result. Either way, the jobs that only that chain needed are dropped, and `wait` gives `:left` in its place.

- **Collect or cancel every request.** It keeps its jobs and outputs in memory, and stays live even with no chains left.
- **Results pile up behind a slow uploader,** since the workers don't slow down. Give it a thread with no worker, or even a fast one will fall behind. Several uploaders may share a request. Each result goes to just one of them, and is never handed over again.
- **A `wait` beside an uploader collects the pictures that the uploader hasn't reached.** So don't call it just to learn that the catalog is done.
- **A request outlives a task that's stopped in `wait_for_next`,** so someone else must hold its Request to cancel it. The same goes for a task that's canceled or runs out of time there. A `wait` that ends in any of those ways cancels its request.

## When a job fails
A job gets three tries, however many requests share it. A try fails when `advance` fails, when a panic or a limit *stops* its worker, or when you call it off. The third fails the job for good, along with every chain through it, and the other chains carry on. Such a chain's result is `:failure(why)`, with the step and the reason for its last try. The pool keeps an error as text, so it has to be `Shown`.

**All three tries may come at once,** so a disk that's briefly away can fail a whole catalog in milliseconds. The job in examples/outage.stet pauses for 100 ms before it reports a failure. That outlasts an outage of up to 200 ms, unless the job has already had a failed try or the outage causes a panic. But a pausing job keeps its worker, so urgent work may wait for one more pause, and a bad photograph takes three.

**A job that hangs until its worker's deadline uses no try,** and can hold up the catalog forever. It needs a time limit on its own waits, such as `tasks.limit_waits`, and should fail when that runs out.

If a job keeps passing checkpoints without finishing, `Renders.call_off(chain, "too slow")` makes its current run a failed try, and throws that run's work away. **The job is still running until its worker reports or is stopped,** so this can't free a worker whose `advance` never returns.

**A request can fail without a try of its own.** If a job's last requester leaves while it runs, a new request may take that run over, and then inherits its tries and its calling off.

## When a worker is stopped or canceled
A stopped worker's job starts again from the beginning. To restart the worker too, call `workers.work` inside `tasks.isolated` in a loop, as examples/bad_photographs.stet does.

- **Give each worker its own `isolated` call,** since a stop counts against every job that's running inside it, whichever task caused it. Its limits cover the worker's whole life, so a `:total` limit on CPU time will in the end stop a good job.
- **A stop counts as a try even if the worker had already been canceled.**
- **A stopped job may start again before the old run's cleanups have run.** So a cleanup mustn't release something that the new run could be using.
- **An isolated worker copies large values with the pool locked.** It copies a job's output when it finishes, and its progress when it leaves the worker or resumes.

A worker that's only canceled, or reaches its deadline, gives its job back without using a try, even if `advance` fails. If `advance` saw the cancel and returns an output, that could be half a picture, so the job starts again. **Progress is still trusted,** so only count a row as drawn once it really is.

## Running your own loop
The shared pool above is built on `upstream.Pool`, which only makes the decisions. It has no threads and no clock, so it fits any event loop. You `start` a run, ask `checkpoint` whether it may go on, and end it with `finish`, `fail_try` or `give_back`. `stet run examples/night_shift.stet` does that, and prints each decision. A plain Pool knows nothing of a worker's cancel, and keeps what `finish` is given.

**If a program has several plain Pools, give each a key,** as in `Pool.new(4, key: tasks.Notify.new())`. Two without keys take each other's Requests and Runs for their own, which may give the wrong output, or run a job twice at once.

## Speed
In test/scale.stet, with a million requests in a plain Pool, it takes about 0.2 µs to submit a chain of three steps, and 0.1 µs to start, checkpoint and finish a job. In a shared pool, 10,000 uploaders are as quick as one, though each stop makes it look through all its workers and waiters once.

## What's proved, and what's only tested
The proofs are about a plain `Pool` of the simulated pictures, after any series of calls that return. The code is the same for your own types, but isn't proved for them, and your program has nothing to prove. **The shared pool passes its calls on to a Pool, but its own code is only tested.**

SPEC.md's promises are proved:
- **A job's priority always equals the highest among the live requests that need it.**
- **Identical jobs never run at the same time.** They're one job, and `start` never hands out a job that's running.
- **A job is dropped only when its last requester leaves.** If it's running then, it and its inputs stay until that run ends.
- **A job that yields resumes from its checkpoint,** with exactly the progress that it had.

So are these:
- `start` hands out the most urgent job that's ready, whenever a worker is idle. A run doesn't carry on past a checkpoint if the more urgent ready jobs outnumber the idle workers.
- A job's priority is worked out again only when a priority that's lent to it changes.
- A result that's handed over is its own chain's, and is never handed over twice. Taking or withdrawing one chain loses no other.
- That result is a failure exactly when one of the chain's jobs has had three failed tries. Neither that job nor one after it is started.
- A run that's called off keeps none of its work, and counts as exactly one failed try, if its job is still needed.

rules.stet and the claims in upstream.stet state these exactly, along with the finer points. They don't rule out a call that never ends, or a panic, which in a shared pool's own calls would end the program. The pool checks its indexes, its counts and the Runs that it's given as it goes, and panics if one is wrong.

The rest is only tested:
- Generated runs compare a plain Pool with a slow model. They check that results come at all and in order, that the oldest job wins a tie, and that a checkpoint which says `:dropped` really ends the run. They also check `waiting_for`, `next_done`, and the counts of jobs, requests and workers.
- The shared pool runs under simulated schedules and on real threads. That checks its locking, its waits and wakes, who yields, and what it does about callers that are stopped or canceled.
- A change of priority, a failure, calling off, a take and a withdrawal each have a budget of work that's too small to visit the jobs and tasks around them. Other tests check that a checkpoint which carries on copies no picture, and that nothing is kept for a request that has left.
- The simulated pictures, the examples and the program on this page are run and checked too.

NOTES.md has the pool's finer rules, and AGENTS.md is a guide to the code.
