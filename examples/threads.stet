// Three threads render a catalog, while an editor waits for one sofa.
import cores
import tasks
import upstream/pictures { Picture, Progress, Step }
import upstream/workers

locked port Renders = workers.SharedPool<Step, Progress, Picture>

fn ask() {
  chains = List.filled_by(10_000, sofa => pictures.chain(sofa, [:cutout, :shadow]))
  catalog = Renders.submit(chains, 0)

  // This shares the catalog's last cutout, and lends it a priority of 10.
  urgent = Renders.submit([pictures.chain(9999, [:cutout, :recolor(:red), :shadow])], 10)
  Console.print("{workers.wait(Renders, urgent)[0].value}")
  Console.print("The catalog has {workers.wait(Renders, catalog).size} pictures.")
  tasks.cancel_siblings()  // This stops the workers.
}

fn main() {
  with Renders = workers.new() {
    _ = tasks.all(() => cores.each(3, _ => workers.work(Renders, pictures.advance)), ask)
  }
}
