// Three restarting workers, as in examples/bad_photographs.stet, draw six pictures of 96 MB. A job
// keeps its rows so far as its progress, and has a checkpoint after each.
import cores
import tasks
import upstream/workers

const row_size = 24_000
const rows = 4000
const time_limit = 2s

locked port Renders = workers.SharedPool<Int, List<u8>, List<u8>>

fn advance(_product: Int, _input: Frozen<List<u8>>?, edit progress: List<u8>?) -> List<u8>? {
  var drawn = progress.take() else []
  drawn.grow_by(row_size, 7)
  if drawn.size == rows * row_size { return drawn }
  progress = drawn
  none
}

fn keep_working() {
  while not tasks.is_canceled() {
    tasks.isolated(() => workers.work(Renders, advance)) catch tasks.StopReport(stop) {
      Log.line("restarting a worker: {stop}")
    }
  }
}

fn is_drawn_in_time() -> Bool {
  start = Clock.monotonic()
  catalog = Renders.submit(List.filled_by(6, product => [product]), 0)
  results = tasks.limit_waits(time_limit, () => workers.wait(Renders, catalog)) catch :interrupted {
    return false
  }

  time = Clock.monotonic() - start
  Console.print("Six pictures of {rows} rows took {time}.")
  if results.count(chain => chain is :output(picture) and picture.size == 96_000_000) != 6 {
    panic("a picture is unfinished")
  }

  time < time_limit
}

// Other scripts run beside this one, so it takes the best of three rounds.
fn ask() {
  for _ in 0..3 {
    if is_drawn_in_time() { return tasks.cancel_siblings() }
  }

  panic("the pictures took over two seconds")
}

fn main() {
  with Renders = workers.new() {
    _ = tasks.all(() => cores.each(4, core => if core > 0 { keep_working() }), ask)
  }
}
