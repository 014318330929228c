// Three threads render a catalog, and each picture is saved in tmp/catalog as soon as it's made.
import cores
import io
import tasks
import upstream { Request }
import upstream/pictures { Picture, Progress, Step }
import upstream/workers

locked port Renders = workers.SharedPool<Step, Progress, Picture>

fn save_pictures(catalog: Request, folder: Path) {
  while workers.wait_for_next(Renders, catalog) is some((index, chain)) {
    match chain {
      :output(picture) => io.save("{folder}/{index}.txt", "{picture.value}")
      :failure(why) => Console.print("Chain {index} failed at its {why.step.effect}: {why.reason}")
      :left => panic("a chain that has left is never taken")
    }
  }
}

fn render_catalog(folder: Path) {
  chains = List.filled_by(20, sofa => pictures.chain(sofa, [:cutout, :shadow]))
  catalog = Renders.submit(chains, 0)
  _ = Renders.withdraw(catalog, 13)  // This sofa has been discontinued.
  save_pictures(catalog, folder)
  _ = Renders.cancel(catalog)  // A request stays live, even with no chains left.
}

fn ask() {
  io.make_folders("tmp/catalog")
  render_catalog("tmp/catalog")
  tasks.cancel_siblings()  // This stops the workers.
}

fn main() {
  with Renders = workers.new() {
    // `ask` runs on core 0, where a worker would hold it up at each of its waits.
    _ = tasks.all(
      () => cores.each(4, core => if core > 0 { workers.work(Renders, pictures.advance) }),
      ask,
    )
  }
}
