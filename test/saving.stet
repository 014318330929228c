// Saves a catalog to real files, with its threads arranged as in README.md. Each job computes for
// 20 ms without a checkpoint, and makes a megabyte. The uploader is fast enough to keep up.
// There are 100 products, unless an argument gives another number.
import cores
import io
import runtime
import tasks
import upstream/pictures { Color, Step }
import upstream/workers

const picture_size = 1 << 20
const allowed_memory = 100_000_000

locked port Renders = workers.SharedPool<Step, Int, List<u8>>

fn advance(_step: Step, _input: Frozen<List<u8>>?, edit _progress: Int?) -> List<u8>? {
  start = Clock.monotonic()
  while Clock.monotonic() - start < 20ms {}
  List.filled(picture_size, 7)
}

// Returns the most memory that it saw in use.
fn save_catalog(products: Size, folder: Path) -> Int {
  chains = List.filled_by(products * 4, index => pictures.chain(index / 4, [
    :cutout,
    :recolor(Color.all[index % 4]),
    :shadow,
  ]))

  catalog = Renders.submit(chains, 0)
  var peak = 0
  while workers.wait_for_next(Renders, catalog) is some((index, chain)) {
    :output(picture) = chain else panic("a chain has no picture")
    resident = runtime.read(:resident) else panic("this machine doesn't report a process's memory")
    peak = max(peak, resident)
    io.save("{folder}/{index}", picture.value)
  }

  for index in 0..chains.size {
    if io.stat("{folder}/{index}")?.size != picture_size { panic("a picture wasn't saved") }
  }

  peak
}

fn ask() {
  products = if Env.args() is [count] {
    Size(count.to_int() else panic("it takes a number"))
  } else {
    100
  }

  peak = io.with_temp_folder(folder => save_catalog(products, folder))
  Console.print("Saving {products} products peaked at {peak / 1_000_000} MB.")
  if peak >= allowed_memory { panic("pictures piled up") }
  tasks.cancel_siblings()
}

fn main() {
  with Renders = workers.new() {
    // `ask` runs on core 0, where a worker would hold it up at each of its waits.
    _ = tasks.all(() => cores.each(4, core => if core > 0 { workers.work(Renders, advance) }), ask)
  }
}
