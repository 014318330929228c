// Three threads render a catalog while its disk is briefly away. One photograph is unreadable.
import cores
import tasks
import upstream/pictures { Picture, Progress, Step }
import upstream/workers

locked port Renders = workers.SharedPool<Step, Progress, Picture>
locked port Photographs = Archive { check }

// This stands in for a disk.
type Archive { back_at: MonotonicTime }
type PhotographError = disk_away | unreadable

fn Archive.check(self, product: Int) fails PhotographError {
  if Clock.monotonic() < @back_at { fail :disk_away }
  if product == 10 { fail :unreadable }
}

fn draw(step: Step, input: Frozen<Picture>?, edit progress: Progress?) -> Picture? {
  Photographs.check(step.product)
  pictures.advance(step, input, edit progress)
}

const pause = 100ms

// The pool may try a job again at once, so the job spaces out its own tries.
fn advance(step: Step, input: Frozen<Picture>?, edit progress: Progress?) -> Picture? {
  draw(step, input, edit progress) catch error {
    _ = tasks.sleep(pause)
    fail error
  }
}

fn ask() {
  catalog = Renders.submit(List.filled_by(10_000, sofa => pictures.chain(sofa, [:cutout])), 0)
  results = workers.wait(Renders, catalog)
  for index, chain in results {
    if chain is :failure(why) { Console.print("Chain {index} failed: {why.reason}") }
  }

  Console.print("The catalog has {results.count(chain => chain is :output(_))} pictures.")
  tasks.cancel_siblings()  // This stops the workers.
}

fn main() {
  with Renders = workers.new(), Photographs = Archive { back_at: Clock.monotonic() + 100ms } {
    // `ask` runs on core 0, where a worker would hold it up at each of its waits.
    _ = tasks.all(() => cores.each(4, core => if core > 0 { workers.work(Renders, advance) }), ask)
  }
}
