// One worker makes results one at a time, and a task waits for each. That mustn't take much longer
// than if one uploader took them all. Nor may a result be lost when half of the tasks end as they
// wait.
import cores
import tasks
import upstream { Request }
import upstream/workers
import ../tests/endings { Ending, end_after }
import ../tests/recorders { History }

const chains = 10_000

locked port Renders = workers.SharedPool<Int, Int, Int>

fn advance(product: Int, _input: Frozen<Int>?, edit _progress: Int?) -> Int? {
  _ = tasks.sleep(20us)
  product
}

// Returns the indexes that it took.
fn upload(catalog: Request, count: Int) -> List<Int> {
  var indexes = List<Int>()
  for _ in 0..count {
    (index, chain) = workers.wait_for_next(Renders, catalog) else panic("a result was lost")
    if chain != :output(Frozen.of(index)) { panic("it's the wrong picture") }
    indexes.push(index)
  }

  indexes
}

fn time_to_upload(uploaders: Int) -> Duration {
  start = Clock.monotonic()
  catalog = Renders.submit(List.filled_by(chains, product => [product]), 0)
  taken = tasks.cancel_when(
    () => tasks.map_index(uploaders, _ => upload(catalog, chains / uploaders)).flatten(),
    () => workers.work(Renders, advance),
  )

  time = Clock.monotonic() - start
  Console.print("{uploaders.with_noun("uploader", "uploaders")} took {time}.")
  if taken.sorted() != List.filled_by(chains, index => index) { panic("a result was repeated") }
  _ = Renders.cancel(catalog)
  time
}

locked port Taken = History<Int> { add, all }

fn upload_all(catalog: Request) {
  while workers.wait_for_next(Renders, catalog) is some((index, _)) { Taken.add(index) }
}

// The uploaders have two threads, and the worker has a third.
fn lose_half(ending: Ending) {
  with Taken = History {} {
    catalog = Renders.submit(List.filled_by(chains, product => [product]), 0)
    start = Clock.monotonic()
    cores.each(3, core => {
      if core == 2 {
        return tasks.cancel_when(
          () => workers.work(Renders, advance),
          () => {
            while Renders.job_count() > 0 and tasks.sleep(10ms) is :woke {}
          },
        )
      }

      tasks.each_index(chains / 2, task => {
        if task % 2 == 0 {
          return end_after(100us * task, ending, () => upload_all(catalog) catch _ {})
        }

        if tasks.within(60s, () => upload_all(catalog)) is not :whole(_) {
          panic("an uploader slept on")
        }
      })
    })

    Console.print("With half of them ended by a {ending}, they took {Clock.monotonic() - start}.")
    if Taken.all().sorted() != List.filled_by(chains, index => index) {
      panic("a result was lost or repeated")
    }
  }
}

// Other scripts run beside this one, so it compares the best of several rounds.
fn main() {
  with Renders = workers.new() {
    var one = forever, many = forever
    for _ in 0..3 {
      one = min(one, time_to_upload(1))
      many = min(many, time_to_upload(chains))
    }

    if many > one * 2 { panic("many uploaders are slow") }
    for ending in [Ending.cancel, :deadline, :panic] { lose_half(ending) }
  }
}
