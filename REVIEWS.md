# Reviews

## 2027-01-08, at 1900461
One bug was found, and it's about speed. No wrong picture, lost result or missed wake-up was found, apart from the known gaps listed last.

### What was tried
All of it ran in optimized programs that import the package.
- A shared pool on five threads, for 100 catalogs of 3,000 chains that share their first jobs. Nine workers failed, panicked and ran out of time at random. Six editors submitted, changed priorities, called off, timed out and panicked, while four uploaders competed and chains were withdrawn. Each output was checked against its chain. Every chain left exactly once, no job ran twice at once or got another's progress, and no job was left over.
- A chain of a million steps, a million identical chains, a million followers of one job, keys that differ only in their high bits, and 1,000 chains that share 1,000 steps. Each was submitted, raised, lowered, run and taken in under a second.
- The lowest and highest Int as a priority and as an index, and calling off an empty chain.
- Restarted workers with a limit of 64 MB or 50 ms of CPU time, making 3,000 pictures of a megabyte. All were made.
- The same jobs with and without `tasks.isolated`, at several sizes, which found the bug.

### Bug: with the README's restarting workers, large pictures take minutes and not a fraction of a second
**Input.** Three threads each run README.md's `keep_working`. A job draws a 24-megapixel picture, as 4,000 rows of 24,000 bytes. Like `pictures.advance`, it keeps the rows so far as its progress, and has a checkpoint after each. A step is a product and its number of rows.

```stet
locked port Renders = workers.SharedPool<(Int, Int), List<u8>, List<u8>>

fn advance(step: (Int, Int), _input: Frozen<List<u8>>?, edit progress: List<u8>?) -> List<u8>? {
  var drawn = progress.take() else []
  drawn.grow_by(24_000, 7)
  if drawn.size == step.1 * 24_000 { return drawn }
  progress = drawn
  none
}
```

One request asks for `List.filled_by(6, product => [(product, 4000)])`, and waits. Nothing fails, panics or yields.

**Right answer.** About as fast as when each thread calls `workers.work` directly. `keep_working` is the README's way to survive a bad photograph, and it warns of no such cost. A checkpoint that says to carry on has nothing to save, and the README times a whole job at 0.08 µs.

**What it did.** The pictures were all made, but it took two minutes. The time grows with the square of a picture's rows.

| Pictures | Rows in each | `workers.work` directly | `keep_working` |
|-:|-:|-:|-:|
| 3 | 500 | 4 ms | 0.9 s |
| 3 | 1,000 | 5 ms | 3.1 s |
| 3 | 2,000 | 9 ms | 16 s |
| 1 | 4,000 | 8 ms | 28 s |
| 6 | 4,000 | 184 ms | 120 s |

### Known gaps, for the owner to decide
The project's own pages or comments name each of these, so none counts as a bug. Each was tried, and could hurt a user.
1. **A short outage can fail the whole night.** A job's three tries may come at once. When `advance` failed for its first 100 ms, as if a disk were briefly away, all 10,000 chains of a catalog had failed for good within 6 ms. Should a retry wait?
2. **Two plain Pools without keys give out each other's pictures,** and no key is the default. Each got one request, for jobs 1 and 2. Collecting the first pool's Request from the second gave job 2's output, with no error.
3. **A canceled worker can hand in half a picture.** An `advance` that stopped drawing when its sleep was canceled returned 9 rows of 100, and the request collected that as its output. The comment on `work` warns of this, but README.md doesn't.
4. **Calling off doesn't free a job that hangs between checkpoints.** With one worker whose `advance` slept forever, `call_off` returned true. Two seconds later that job was still running, and the next was still queued. This is the open question in NOTES.md.
5. **A good job can fail for stops that weren't its fault.** With two workers in one `isolated` call, one job's three panics failed the other for good too. And three workers in turn that were canceled, and then stopped by `stop_after_cancel`, failed a good job, though README.md says that canceling never counts.
6. **A new request can fail without a try of its own.** A job's third run was called off, and its only request was canceled. A new request for it came before the worker reported, and collected the old call's error, though that run finished.
7. **Many uploaders on one request are slow.** With a task in `wait_for_next` for each chain, and results coming one at a time, 1,000 chains took 0.06 s and 10,000 took 4.9 s.

### What's called proved
One sentence said more than its claims. No claim says that a checkpoint which answers `:dropped` ends the run. In a copy where it left the job running, and so held its worker forever, `stet prove` still passed, though 11 tests failed. The committed code does end the run, and README.md now calls that only tested.

## 2027-01-08, a second look, at 2acc2ea
One more bug was found, and it's about memory. No wrong picture, lost result or missed wake-up was found. The code hasn't changed since the review above, so its bug is still open.

### What was tried
All of it ran in optimized programs that import the package.
- Uploaders beside workers that compute, where test/uploads.stet has workers that sleep. This found the bug.
- Progress that holds an open file, through 100 changes of shift on three threads. All 30 jobs read their whole file.
- Progress that has a cleanup, under panics, call-offs and timeouts. Each of 10,614 values was cleaned up exactly once.
- An uploader that a CPU limit stopped 250 times. It held each result in a value with a cleanup, and counted all three million.
- `wait_for_next` inside `tasks.within`, while another job's workers panicked. It wasn't cut short.
- Jobs that wait on a second shared pool, for 200,000 chains.
- 40,000 editors waiting at once, and 4,000 workers on 100,000 chains. Each took about a second or less.
- 100 urgent requests against a busy catalog on four threads. Each needed 100 ms of work, and the slowest took 110 ms.
- Steps, progress and outputs that are themselves optional, and steps such as "", "a" → "b" and "ab".
- README.md's first program, copied into a new project and released.

### Bug: the README's way to save pictures as they come holds gigabytes, though saving is fast enough
**Input.** Take `main` and the loop of `save_pictures` from examples/saving.stet, which have three worker threads and one uploader. Ask for the catalog of test/uploads.stet, which is 1,000 products as cutout → recolor → shadow in four colors. Each job computes for 20 ms, with no checkpoint, and makes a megabyte. Nothing fails or yields.

```stet
fn advance(_step: Step, _input: Frozen<List<u8>>?, edit _progress: Int?) -> List<u8>? {
  start = Clock.monotonic()
  while Clock.monotonic() - start < 20ms {}
  List.filled(1 << 20, u8(7))
}
```

**Right answer.** Tens of megabytes, whatever the catalog's size. A chain settles every 15 ms, and `io.save` needs about 3 ms for it. README.md gives 13 MB for this catalog. The ticket that added `wait_for_next` asked it to take "a result as soon as there is one", because 905 MB for 100 products was too much.

**What it did.** Every picture was saved, but memory grew with the catalog, to 742 MB for 100 products and 7.4 GB for 1,000.

| Uploader | Peak for 100 products | For 1,000 |
|-|-:|-:|
| One that calls `io.save`, as in README.md | 742 MB | 7,397 MB |
| Two of those, as many as test/uploads.stet has | 517 MB | 5,150 MB |
| Four of those | 29 MB | not tried |
| One of those, with the three workers on cores 1 to 3, and none on core 0 | 11 MB | 15 MB |
| One that only computes for 2 ms on each picture | 281 MB | 2,772 MB |
| The same, but calling `take_next` until it's empty after each wait | 17 MB | 21 MB |

The last two rows use no disk, and differ only in the call that takes the results. With `io.save`, calling `take_next` didn't help.

README.md does warn that results pile up if they're taken more slowly than they're made, and its advice to add uploaders works if there are enough. This is counted as a bug because one uploader has time to spare, and nothing tells a user that the example's own layout holds it back.

### More known gaps, for the owner to decide
These follow from rules in README.md or NOTES.md, so none counts as a bug. Each was tried, and could hurt a user.

8. **A job that hangs until its worker's deadline blocks the catalog forever.** One worker was restarted 50 times under `tasks.limit_waits`. The same job waited and failed each time, none of that counted as a try, and the good job behind it never started.
9. **A `wait` beside an uploader takes the pictures that the uploader hasn't reached.** Of 100 pictures, the uploader got 34 and then failed with `request_left`, and `wait` got 66. A caller who waits only to learn that the night is over would throw those away.
10. **An editor who panics in `wait_for_next` leaves the request behind for good,** if nobody else has its Request. Its 1,000 jobs stayed in the pool at priority 10, and no call can cancel it.
11. **A retry often starts before the stopped run has been cleaned up.** With 184 panics on four threads, a job's new progress was logged before the old one's cleanup 128 times. A cleanup that releases something by the job's step would release the new run's.
