# upstream

A pool for shared image-processing jobs, in which an urgent request lends its priority to everything it needs, and takes it back when it's canceled.

A request is a list of chains, such as cutout → recolor → shadow. Chains that begin alike share those jobs. Each job has the priority of the most urgent request that needs it, and a running job yields at its next checkpoint when something more urgent is waiting.

## Getting started
Add the package with `stet add DIR shop/upstream`. To use its `workers` module, also write `may use tasks`, indented, below its entry in your package.stet. This program renders a catalog on three threads, while an editor waits for one sofa:

```stet
import cores
import tasks
import shop/upstream/pictures { Picture, Progress, Step }
import shop/upstream/workers

locked port Renders = workers.SharedPool<Step, Progress, Picture>

fn ask() {
  chains = List.filled_by(10_000, sofa => pictures.chain(sofa, [:cutout, :shadow]))
  catalog = Renders.submit(chains, 0)

  // This shares the catalog's last cutout, and lends it a priority of 10.
  urgent = Renders.submit([pictures.chain(9999, [:cutout, :recolor(:red), :shadow])], 10)
  if workers.wait(Renders, urgent) is [:output(sofa)] { Console.print("{sofa.value}") }
  made = workers.wait(Renders, catalog).count(chain => chain is :output(_))
  Console.print("The catalog has {made} pictures.")
  tasks.cancel_siblings()  // This stops the workers.
}

fn main() {
  with Renders = workers.new() {
    // `ask` runs on core 0, where a worker would hold it up at each of its waits.
    _ = tasks.all(
      () => cores.each(4, core => if core > 0 { workers.work(Renders, pictures.advance) }),
      ask,
    )
  }
}
```

**Keep the workers off the thread that requesters use.** `main`'s own tasks run on core 0, so this starts four cores and puts workers on three. A thread changes tasks only when one waits, so an editor, an uploader or a watchdog that shares one with a worker stands still after each of its own waits, until that worker's next checkpoint. The extra thread is mostly asleep, and doesn't need a processor of its own.

That program is examples/threads.stet. To see each decision that a pool makes, try `stet run examples/night_shift.stet`, which drives one by hand.

| Module | What it has |
|-|-|
| upstream | `Pool`, which makes the decisions. It has no threads and no clock, so it fits any event loop. |
| upstream/workers | A pool that threads and tasks share, with `work` for its workers and `wait` and `wait_for_next` for its requesters. |
| upstream/pictures | Simulated cutout, recoloring and shadow jobs. |

For jobs of your own, choose three types: a `Step` that can be a Map's key, the `Progress` that a checkpoint saves, and an `Output`. Then write a function like `pictures.advance`, which does the work up to the next checkpoint. Put everything that affects an output in its step, since equal steps on the same input are one job.

## Saving pictures as they come
`wait` gives nothing until the last picture is made, and the pool holds every job's output until then. A large catalog should take each chain as it *settles*, which is when it has an output or has failed. These functions are from examples/saving.stet:

```stet
fn save_pictures(catalog: Request, folder: Path) {
  while workers.wait_for_next(Renders, catalog) is some((index, chain)) {
    match chain {
      :output(picture) => io.save("{folder}/{index}.txt", "{picture.value}")
      :failure(why) => Console.print("Chain {index} failed at its {why.step.effect}: {why.reason}")
      :left => panic("a chain that has left is never taken")
    }
  }
}

fn render_catalog(folder: Path) {
  chains = List.filled_by(20, sofa => pictures.chain(sofa, [:cutout, :shadow]))
  catalog = Renders.submit(chains, 0)
  _ = Renders.withdraw(catalog, 13)  // This sofa has been discontinued.
  save_pictures(catalog, folder)
  _ = Renders.cancel(catalog)  // A request stays live, even with no chains left.
}
```

A chain that's taken or withdrawn has *left*. Its priority is taken back, and the jobs that only it needed are dropped, just as on a cancel. The other chains keep their indexes, and `wait` and `collect` give `:left` in its place.

**Give the uploader a thread with no worker,** as that example's `main` and the one above do. Taking and saving one picture takes several waits, and beside a worker each of them can last until a checkpoint. If jobs compute for 20 ms at a stretch, even a fast uploader then falls behind, and the pool holds most of the catalog.

**Results also pile up if the uploader really is slow.** The workers don't slow down, and a chain holds its intermediate pictures too until it's taken. To keep up, several tasks may call `wait_for_next` for one request. Each result goes to just one of them, and is then that task's to save, since the pool won't hand it over again.

| `wait_for_next` | When |
|-|-|
| Returns a chain's index and result | One has settled. They come in the order that they did so, and the lowest index first in a tie. |
| Returns none | The request has no remaining chains. |
| Fails with `NoResult.request_left` | The request was canceled or collected. |
| Fails with `NoResult.interrupted` | The task was canceled or ran out of time. It has taken nothing, and the request stays live, where `wait` would cancel it. |

## When a job fails
A try fails when `advance` fails, when a panic or a limit stops the worker, when a plain Pool's worker calls `fail_try`, or when it's called off. Otherwise, yielding, `give_back` and canceling a worker never count. After its first two failed tries a job goes back in line, with the progress that the try left, unless it was stopped or called off. The third fails it for good, along with every chain that goes through it, and the other chains carry on.

A request is done when each of its remaining chains has an output or has failed, and `wait` and `collect` say which. A failure has the `step` that failed, and the `reason` for its last try, which is `:error(text)` or `:worker_stopped`. This reports a catalog's failures:

```stet
fn render_catalog(chains: [List<Step>]) {
  var made = 0
  for index, chain in workers.wait(Renders, Renders.submit(chains, 0)) {
    match chain {
      :output(_) => made += 1
      :failure(why) => Console.print("Chain {index} failed at its {why.step.effect}: {why.reason}")
      :left => {}  // This catalog doesn't take or withdraw any chains.
    }
  }

  Console.print("The catalog has {made} pictures.")
}
```

`work` goes on when `advance` fails. It keeps the error's text, so the error has to be `Shown`, as variants and `data` records usually are. A panic or a limit does stop it, and its job starts again from the beginning. To restart a stopped worker, run each one like this:

```stet
fn keep_working() {
  while not tasks.is_canceled() {
    tasks.isolated(() => workers.work(Renders, advance)) catch tasks.StopReport(stop) {
      Log.line("restarting a worker: {stop}")
    }
  }
}
```

A stop counts against every job that's running inside that `isolated` call, so give each worker its own. Its limits cover the worker's whole life, so a `:total` limit on CPU time will in the end stop a good job. Both functions are in examples/bad_photographs.stet.

Such a worker has its own heap, so a job's output is copied when it finishes, and its progress when it leaves a worker or resumes. The pool is locked during those copies. A checkpoint that says to carry on copies nothing.

The count of tries belongs to the job, whoever needs it. While the pool holds a failed job, a new chain through it fails at once. Once its last requester has left, a new request gets three fresh tries.

## Outlasting a brief outage
**All three tries may come at once.** The pool doesn't wait between them, and can't tell an outage from a bad photograph. So if every job fails while a disk is away, a whole catalog can fail for good in a few milliseconds. To get through that, have a job pause before it reports a failure. This is from examples/outage.stet, where `draw` does the real work:

```stet
const pause = 100ms

// The pool may try a job again at once, so the job spaces out its own tries.
fn advance(step: Step, input: Frozen<Picture>?, edit progress: Progress?) -> Picture? {
  draw(step, input, edit progress) catch error {
    _ = tasks.sleep(pause)
    fail error
  }
}
```

- **Its limit** is an outage of two pauses, which is 200 ms here, or less for a job that has already had a failed try. A longer one fails about one job for each worker every three pauses. It doesn't help if the outage causes a panic.
- **Its cost** is that a pausing job keeps its worker and reaches no checkpoint. If no other worker can take an urgent job, that waits for up to one more pause. A photograph that really is bad uses three pauses of a worker's time before anyone hears of it.

A longer pause raises both.

## When a worker is canceled
A *stretch* of work is one call of `advance`. It *sees* its worker's cancel or deadline if that cuts one of its waits short, or if it learns of it by asking, as with `tasks.is_canceled()`. A time limit that the job puts on one of its own waits doesn't count.

| The stretch | Then |
|-|-|
| Saw it, and returns an output | That could be half a picture, so it's thrown away. The job goes back in line with its age and priority, and starts from the beginning. |
| Didn't see it, and returns an output | The output is kept, even if it's late. |
| Returns none, or fails | The job goes back in line with its progress. |

None of these is a failed try. But if the run was called off, it counts as one and keeps nothing, as the next section says.

**Progress is still trusted,** even from a stretch that was cut short, and the next worker resumes from it. So only count a row as drawn once it really is. A plain Pool knows nothing of cancels, and keeps what `finish` is given.

## Calling off a try
A job that keeps passing checkpoints without finishing holds its worker. The pool has no clock, so you decide when it has gone on too long, and name it by its chain, as for `priority_of`:

```stet
is_called_off = Renders.call_off(pictures.chain(13, [:cutout]), "too slow")
```

That returns true if the job is running, a live request needs it, and its run hasn't been called off already. Otherwise it changes nothing. It calls off whichever run the job has at that moment, for every request that shares it, and doesn't wait for the worker.

The run's next checkpoint says `:called_off`, and a shared pool's worker then goes on to its next job. If the worker finishes, fails, gives the run back or is stopped instead, whatever it hands in is thrown away. Either way it's one failed try, with your text as its error, so the job starts again from the beginning, or fails for good if that was its third.

**The job is still running until its worker reports or is stopped,** since identical jobs never run at the same time. So an idle worker doesn't get it before then, and calling off can't free a worker whose `advance` never returns.

## The pool's calls
| A requester calls | To |
|-|-|
| `submit(chains, priority)` | Add a request. Any Int is a priority, and a higher one is more urgent. |
| `set_priority(request, priority)` | Make it more or less urgent. |
| `waiting_for(request)` | Get each chain's first unfinished job, with its priority, whether it's queued, paused or running, and how many jobs are left. Only the remaining chains that aren't settled are listed. |
| `take_next(request)` | Get the index and result of the next settled chain, which then leaves. It returns none if there's none yet, or the request has left. |
| `withdraw(request, index)` | Let one chain leave without its result, settled or not. It says whether it did. |
| `collect(request)` | Get each chain's output, failure or `:left`, and leave. A plain Pool's `next_done()` says which requests can. |
| `cancel(request)` | Leave without them. |
| `call_off(chain, text)` | Make the current run of that chain's last job a failed try. It says whether it did. |

A request keeps its remaining chains' jobs and outputs in memory, and stays live even with no chains left, so collect or cancel each one.

| A worker calls | To |
|-|-|
| `start()` | Get a `Run` of the most urgent job that's ready, with its `step`, `input` and `progress`. |
| `checkpoint(run)` | Hear `:carry_on(run)`, `:yielded`, `:dropped` or `:called_off`. |
| `finish(run, output)` | End the job. |
| `fail_try(run, :error(text))` | Count a failed try, and keep the progress for the next. |
| `give_back(run)` | Stop for now, and keep the progress. |

The compiler won't let a `Run` be copied or forgotten. `workers.work` does all this for you.

If a program has several plain Pools, give each a key, as in `Pool.new(4, key: tasks.Notify.new())`. A pool then treats another's Request as one that has left, and panics if it's given another's Run. Two pools without keys can't tell, and would take each other's for their own. A shared pool always has one.

## Speed
A change of priority walks up a chain, and stops at the first job whose priority stays the same. Each job on the way takes logarithmic time at most, however many requests share it. These times are from test/scale.stet, on one core, with a million requests and 2.25 million jobs in the pool. The whole script peaks at 400 MB.

| Call | Time |
|-|-:|
| Submit a chain of three steps | 0.2 µs |
| Submit an urgent one for scattered jobs, and cancel it | 1.6 µs |
| Start a job, pass a checkpoint and finish | 0.08 µs |
| Collect a request | 0.2 µs |
| Cancel the most urgent of a million requests that share one job | 0.3 µs |
| Fail a job for good, for each of a million requests that share it | 0.05 µs |
| Start a job, call it off and stop at a checkpoint | 0.15 µs |
| Run a chain's jobs and take it, in one request of a million chains | 0.4 µs |
| Withdraw one of those chains, in a scattered order | 1 µs |

test/uploads.stet takes the pictures of 1,000 products in four colors as they come. Each is a megabyte, and it uses about 13 MB. test/saving.stet saves such pictures to real files, beside jobs that compute for 20 ms, and peaks at about 14 MB for 100 products or for 300. In test/large_pictures.stet, three restarting workers draw six pictures of 96 MB in 0.2 to 0.6 s, with 4,000 checkpoints in each.

A ready job wakes just one idle worker on each thread, and a result just one of its request's uploaders. So in test/many_uploaders.stet, 10,000 uploaders are as quick as one. After a panic or a limit has stopped a caller, its next call looks through the workers and waiters once, which takes about 5 ns for each.

## What's proved, and what's tested
The proofs are about a plain `Pool` of the simulated pictures, after any series of calls that return. The code is the same for other types, but isn't proved for them, and a program that imports it has nothing to prove. **The shared pool passes its calls on to a Pool, but its own code is only tested.**

Below, a job is *needed* while it's in a remaining chain of a live request. It's *ready* when it lacks only a worker.

| Rule | What's proved | Where it's stated |
|-|-|-|
| Priorities | Each job's priority is the highest among the live requests that need it, and that's what `priority_of` returns. | rules.stet |
| Requests | Only `submit`, `set_priority`, `cancel`, `collect`, `take_next` and `withdraw` change a request, and each changes just its own. A request is refused exactly when one of its chains is empty, and a refusal changes nothing. A Request that has left never names a later one. | upstream.stet |
| Several pools | A Request is never live in two pools with different keys. | rules.stet |
| Results | When `collect` returns results, each chain gets its own, in order. That's `:left` if the chain has left. It's a failure if one of the chain's jobs has had three failed tries, with that job's step and last reason. Otherwise it's the output of the chain's last job. | `collect` |
| Taking | When `take_next` returns a result, it's a remaining chain's own, with that chain's index. Just that chain leaves, so it's never handed over again, and no other is lost. If it returns none, nothing changes. | `take_next`, proved.stet |
| Withdrawing | `withdraw` succeeds exactly when the request is live and that chain remains. Then just that chain leaves, and otherwise nothing changes. | `withdraw` |
| Tries | A new job has no failed tries. A needed job gets one more when its run is given to `fail_try`, is reported lost with its worker, or ends after being called off. Nothing else changes the count. A job has failed for good exactly when it has three. | upstream.stet, rules.stet |
| Calling off | `call_off` succeeds exactly when the chain's job is running, is needed and isn't already called off. Just that run is then called off, and stays so until it ends. Otherwise nothing changes. | `call_off`, `start` |
| Called-off runs | If its job is still needed, a called-off run ends as exactly one failed try, whichever call it's given to. Its output, progress and error are thrown away. The job waits to start from the beginning, or after a third try fails with the text that `call_off` was given. | upstream.stet, rules.stet |
| Failed jobs | `start` never hands out a job that has failed for good, or any job after one. The other rows hold for those jobs too. | `start` |
| Sharing | Identical chains are one job, and `start` never hands out a job that's running. So identical jobs never run at the same time. | rules.stet, `start` |
| Dropping | The pool has a job exactly while it's needed, running, or upstream of a running job. So it stays until its last requester leaves, and goes then, or when that run ends. | rules.stet |
| Resuming | A needed job keeps exactly its run's progress after a yield, a `give_back` or a `fail_try` that isn't its last try, and exactly its output after `finish`, unless the run was called off. No other call changes those while it's needed. `start` hands out that progress, with the job's own step and input. | upstream.stet |
| Order | `start` returns a run exactly when a worker is idle and a job is ready. It's the most urgent of the ready jobs. | `start`, `can_start` |
| Yielding | A needed run that isn't called off yields exactly when the more urgent ready jobs outnumber the idle workers, or there are more runs than `workers`. Otherwise it carries on, and nothing changes. A checkpoint says `:dropped` exactly when the job isn't needed. | `checkpoint` |
| Affected jobs | A job's priority is worked out again only when a request or a following job changes the priority that it lends to that job. | `replace_loan` in forest.stet |

They rest on proofs of the arena, the sparse list, the loan ledger and the ready queue. The lemmas are in proofs/, and `stet doc forest.stet --code` prints a file without its proofs.

**Checked at run time.** The proofs don't rule out a call that never ends, or a panic, which in a shared pool's own calls would end the program. As it runs, the pool checks:
- Its indexes and counts.
- That a chain which is taken hasn't already left, and that one which fails goes through the failed job.
- That a Run has this pool's key, and that `finish`, `fail_try` and `give_back` are given a job that's running. Two pools without keys can't tell their Runs or Requests apart, so mixing them up may give the wrong output, or run a job twice at once.

**Only tested:**
- That results come at all: when a request is done, so that `collect` returns them, and that `take_next` gives each settled chain, in the order that they settled.
- That a checkpoint which says `:dropped` really ends the run, and so frees its worker and drops the job.
- That the oldest job starts first in a tie, that no call changes `workers`, and what `waiting_for`, `next_done` and the counts of jobs and requests return. For these and the two points above, generated runs compare the pool, after every call, with a slow model that works everything out afresh.
- How much work a change of priority, a failure, calling off, a take or a withdrawal costs. tests/affected.tests gives each a budget of steps that's too small to visit the 50,000 jobs, chains or requests around it, in pools of a dozen shapes. That counts all the work, and doesn't rely on `jobs_touched`.
- The shared pool. Its locking, its two waits, its wake-ups, its count of workers, what it does about callers that are stopped, which endings it counts as failed tries, which outputs it throws away after a cancel, the loop that reaches each checkpoint, and who yields when several runs reach one together are tested under simulated schedules and on real threads.
- That a result costs the same however many tasks are waiting. tests/crowds.tests gives it a budget too.
- That a checkpoint which says to carry on copies no picture. tests/large_pictures.tests counts the bytes.
- That a shared pool keeps nothing for a request that has left. workers.tests looks inside one, and test/editor.stet watches its memory over a million requests.
- That the programs here let their requesters run while the workers compute. test/layouts.sh tries each `main` in this page and the examples.
- The simulated pictures, and the job that outlasts an outage, with its limit and its cost.
