// Three threads render a catalog, while an editor waits for one sofa.
import cores
import tasks
import upstream/pictures { Picture, Progress, Step }
import upstream/workers

locked port Renders = workers.SharedPool<Step, Progress, Picture>

fn ask() {
  chains = List.filled_by(10_000, sofa => pictures.chain(sofa, [:cutout, :shadow]))
  catalog = Renders.submit(chains, 0)

  // This shares the catalog's last cutout, and lends it a priority of 10.
  urgent = Renders.submit([pictures.chain(9999, [:cutout, :recolor(:red), :shadow])], 10)
  if workers.wait(Renders, urgent) is [:output(sofa)] { Console.print("{sofa.value}") }
  made = workers.wait(Renders, catalog).count(chain => chain is :output(_))
  Console.print("The catalog has {made} pictures.")
  tasks.cancel_siblings()  // This stops the workers.
}

fn main() {
  with Renders = workers.new() {
    // `ask` runs on core 0, where a worker would hold it up at each of its waits.
    _ = tasks.all(
      () => cores.each(4, core => if core > 0 { workers.work(Renders, pictures.advance) }),
      ask,
    )
  }
}
