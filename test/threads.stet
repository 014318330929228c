// Editors come and go while real threads render a catalog. Each job counts its own slices, so one
// that was restarted, run twice or left behind shows in the total.
import cores
import tasks
import upstream { ChainResult }
import upstream/pictures { Step }
import upstream/workers
import ../tests/recorders { Counter }

const products = 100_000
const slices = 10
const editors = 4
const visits = 500

// A job's progress is the number of slices that it has done, and its output is its chain's total.
locked port Renders = workers.SharedPool<Step, Int, Int>
locked port Slices = Counter { add, count }

fn advance(_step: Step, input: Frozen<Int>?, edit progress: Int?) -> Int? {
  _ = Slices.add()
  progress = (progress else 0) + 1
  if progress == slices { (input?.value else 0) + slices } else { none }
}

fn sofa(product: Int) -> List<Step> { pictures.chain(product, [:cutout, :recolor(:red), :shadow]) }

fn is_finished(chain: ChainResult<Step, Int>) -> Bool {
  chain is :output(total) and total.value == 3 * slices
}

fn edit_sofas(editor: Int) {
  for visit in 0..visits {
    chain = sofa(products - 1 - visit)
    _ = Renders.cancel(Renders.submit([chain], 100))
    results = workers.wait(Renders, Renders.submit([chain], 1 + editor))
    if not is_finished(results[0]) { panic("an editor got an unfinished sofa") }
  }
}

fn ask() {
  start = Clock.monotonic()
  catalog = Renders.submit(List.filled_by(products, product => sofa(product)), 0)
  tasks.each_index(editors, editor => edit_sofas(editor))
  Console.print("The editors were done after {Slices.count()} slices.")
  results = workers.wait(Renders, catalog)
  Console.print("The catalog took {Slices.count()} slices, in {Clock.monotonic() - start}.")
  if not results.all(is_finished) { panic("a picture is unfinished") }
  if Slices.count() != products * 3 * slices { panic("work was repeated or skipped") }
  if Renders.job_count() != 0 { panic("jobs were left behind") }
  tasks.cancel_siblings()
}

fn main() {
  with Renders = workers.new(), Slices = Counter {} {
    _ = tasks.all(() => cores.each(4, _ => workers.work(Renders, advance)), ask)
  }
}
