// Real threads make a catalog of pictures of a megabyte, and two uploaders take each as it comes.
// To hold every picture until the end would take 9 GB.
import cores
import runtime
import tasks
import upstream { Request }
import upstream/pictures { Color, Step }
import upstream/workers

const chains = 4000
const picture_size = 1 << 20

// This is half of what the finished pictures take, which leaves room for uploaders that fall
// behind.
const allowed_memory = chains * picture_size / 2

locked port Renders = workers.SharedPool<Step, Int, List<u8>>

fn advance(step: Step, _input: Frozen<List<u8>>?, edit _progress: Int?) -> List<u8>? {
  _ = tasks.sleep(1ms)
  List.filled(picture_size, mark(step.product))
}

fn mark(product: Int) -> u8 { u8(1 + product % 255) }

// Returns the indexes that it took.
fn upload(catalog: Request) -> List<Int> {
  var indexes = List<Int>(), peak = 0
  while workers.wait_for_next(Renders, catalog) is some((index, chain)) {
    if not (chain is :output(picture) and picture[0] == mark(index / 4)) {
      panic("it's the wrong picture")
    }

    indexes.push(index)
    peak = max(
      peak,
      runtime.read(:resident) else panic("this machine doesn't report a process's memory"),
    )
    if peak > allowed_memory { panic("the pool kept pictures that had been taken") }
  }

  Console.print("An uploader took {indexes.size} pictures, and saw a peak of {peak >> 20} MB.")
  indexes
}

fn ask() {
  catalog = Renders.submit(
    List.filled_by(chains, index => pictures.chain(index / 4, [
      :cutout,
      :recolor(Color.all[index % 4]),
      :shadow,
    ])),
    0,
  )

  taken = tasks.map_index(2, _ => upload(catalog)).flat_map(indexes => indexes)
  if taken.sorted() != List.filled_by(chains, index => index) {
    panic("a picture was lost or repeated")
  }

  if Renders.job_count() != 0 { panic("jobs were left behind") }
  tasks.cancel_siblings()
}

fn main() {
  with Renders = workers.new() {
    _ = tasks.all(() => cores.each(3, _ => workers.work(Renders, advance)), ask)
  }
}
