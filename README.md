# upstream

A pool for shared image-processing jobs, in which an urgent request lends its priority to everything it needs, and takes it back when it's canceled.

A request is a list of chains, such as cutout → recolor → shadow. Chains that begin alike share those jobs. Each job has the priority of the most urgent request that needs it, and a running job yields at its next checkpoint when something more urgent is waiting.

## Getting started
Add the package with `stet add DIR shop/upstream`. To use its `workers` module, also write `may use tasks`, indented, below its entry in your package.stet. This program renders a catalog on three threads, while an editor waits for one sofa:

```stet
import cores
import tasks
import shop/upstream/pictures { Picture, Progress, Step }
import shop/upstream/workers

locked port Renders = workers.SharedPool<Step, Progress, Picture>

fn ask() {
  chains = List.filled_by(10_000, sofa => pictures.chain(sofa, [:cutout, :shadow]))
  catalog = Renders.submit(chains, 0)

  // This shares the catalog's last cutout, and lends it a priority of 10.
  urgent = Renders.submit([pictures.chain(9999, [:cutout, :recolor(:red), :shadow])], 10)
  Console.print("{workers.wait(Renders, urgent)[0].value}")
  Console.print("The catalog has {workers.wait(Renders, catalog).size} pictures.")
  tasks.cancel_siblings()  // This stops the workers.
}

fn main() {
  with Renders = workers.new() {
    _ = tasks.all(() => cores.each(3, _ => workers.work(Renders, pictures.advance)), ask)
  }
}
```

It's in examples/threads.stet. To see each decision that a pool makes, try `stet run examples/night_shift.stet`, which drives one by hand.

| Module | What it has |
|-|-|
| upstream | `Pool`, which makes the decisions. It has no threads and no clock, so it fits any event loop. |
| upstream/workers | A pool that threads and tasks share, with `work` for its workers and `wait` for its requesters. |
| upstream/pictures | Simulated cutout, recoloring and shadow jobs. |

For jobs of your own, choose three types: a `Step` that can be a Map's key, the `Progress` that a checkpoint saves, and an `Output`. Then write a function like `pictures.advance`, which does the work up to the next checkpoint. Put everything that affects an output in its step, since equal steps on the same input are one job.

## The pool's calls
| A requester calls | To |
|-|-|
| `submit(chains, priority)` | Add a request. Any Int is a priority, and a higher one is more urgent. |
| `set_priority(request, priority)` | Make it more or less urgent. |
| `waiting_for(request)` | Get each chain's first unfinished job, with its priority, whether it's queued, paused or running, and how many jobs are left. |
| `collect(request)` | Get each chain's output, and leave. A plain Pool's `next_done()` says which requests can. |
| `cancel(request)` | Leave without them. |

A request keeps its jobs and their outputs in memory until it leaves, so collect or cancel each one.

| A worker calls | To |
|-|-|
| `start()` | Get a `Run` of the most urgent job that's ready, with its `step`, `input` and `progress`. |
| `checkpoint(run)` | Hear `:carry_on(run)`, `:yielded` or `:dropped`. |
| `finish(run, output)` | End the job. |
| `give_back(run)` | Stop for now, and keep the progress. |

The compiler won't let a `Run` be copied or forgotten. `workers.work` makes these four calls for you. It returns a job to the pool if `advance` fails, but can't after a panic, so have `advance` put code that might panic inside `tasks.isolated`.

## Speed
A change of priority walks up a chain, and stops at the first job whose priority stays the same. Each job on the way takes logarithmic time at most, however many requests share it. These times are from test/scale.stet, on one core, with a million requests and 2.25 million jobs in the pool. The whole script peaks at 360 MB.

| Call | Time |
|-|-:|
| Submit a chain of three steps | 0.2 µs |
| Submit an urgent one for scattered jobs, and cancel it | 1.6 µs |
| Start a job, pass a checkpoint and finish | 0.08 µs |
| Collect a request | 0.2 µs |
| Cancel the most urgent of a million requests that share one job | 0.3 µs |

## What's proved, and what's tested
These are proved for a Pool of the simulated pictures, for each call that returns:
- A checkpoint that says to carry on changes nothing, and one that yields saves exactly the run's progress.
- `start` hands out exactly the progress that's saved with the job.
- A job isn't dropped while it's marked as running, or while it has a priority. That it has the right priority is only tested.
- A request is refused exactly when one of its chains is empty, and a refusal changes nothing.

That `start` doesn't hand out a job that's already running is checked on every call. Indexes and counts are checked at run time too.

The rest is only tested. Generated runs compare the pool, after every call, with a slow model that works everything out afresh. They cover each job's priority, that identical jobs are shared and never run together, when jobs yield or are dropped, that progress survives from a yield to the next start, how many jobs a change touches, and what each request is waiting for. The shared pool is tested under simulated schedules and on real threads.
