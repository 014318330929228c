// Three threads render a catalog in which one photograph can't be read, and another causes a panic.
import cores
import tasks
import upstream/pictures { Picture, Progress, Step }
import upstream/workers

locked port Renders = workers.SharedPool<Step, Progress, Picture>

type PhotographError = unreadable | missing

fn advance(step: Step, input: Frozen<Picture>?, edit progress: Progress?) -> Picture? {
  if step.product == 10 { fail PhotographError.unreadable }
  if step.product == 20 { panic("a bug in the decoder") }
  pictures.advance(step, input, edit progress)
}

fn keep_working() {
  while not tasks.is_canceled() {
    tasks.isolated(() => workers.work(Renders, advance)) catch tasks.StopReport(stop) {
      Log.line("restarting a worker: {stop}")
    }
  }
}

fn render_catalog(chains: [List<Step>]) {
  var made = 0
  for index, chain in workers.wait(Renders, Renders.submit(chains, 0)) {
    match chain {
      :output(_) => made += 1
      :failure(why) => Console.print("Chain {index} failed at its {why.step.effect}: {why.reason}")
      :left => {}  // This catalog doesn't take or withdraw any chains.
    }
  }

  Console.print("The catalog has {made} pictures.")
}

fn ask() {
  render_catalog(List.filled_by(100, sofa => pictures.chain(sofa, [:cutout, :shadow])))
  tasks.cancel_siblings()  // This stops the workers.
}

fn main() {
  with Renders = workers.new() {
    // `ask` runs on core 0, where a worker would hold it up at each of its waits.
    _ = tasks.all(() => cores.each(4, core => if core > 0 { keep_working() }), ask)
  }
}
