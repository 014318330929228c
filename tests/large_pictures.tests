// A restarting worker has a heap of its own, so whatever it passes to the pool is copied.
import sim
import tasks
import upstream/workers
import ./helpers { editor, night, output_of }
import ./recorders { History }

type Pixels = List<u8>

locked port Renders = workers.SharedPool<Pixels, Pixels, Pixels>

// Each row that was drawn, by its product and its number.
locked port Rows = History<(u8, Int)> { add, all }

with Renders = workers.new(), Rows = History {}

type Kind = plain | restarting

fn work(kind: Kind, advance: concurrent fn(Pixels, Frozen<Pixels>?, edit Pixels?) -> Pixels?) {
  match kind {
    :plain => workers.work(Renders, advance)
    :restarting => tasks.isolated(() => workers.work(Renders, advance)) catch stop {
      panic("{stop}")
    }
  }
}

const height = 4000

// A row is one byte here. The editor asks for product 2 during row 1,000 of product 1.
fn draw_a_row(step: Pixels, _input: Frozen<Pixels>?, edit progress: Pixels?) -> Pixels? {
  var drawn = progress.take() else []
  drawn.push(step[0])
  Rows.add((step[0], drawn.size))
  if step[0] == 1 and drawn.size == 1000 {
    _ = Renders.submit([[[2]]], editor) catch _ { panic("the chain has a step") }
  }

  if drawn.size == height { return drawn }
  progress = drawn
  none
}

fn rows(product: u8, first: Int, last: Int) -> List<(u8, Int)> {
  List.filled_by(last - first + 1, offset => (product, first + offset))
}

test "a restarting worker yields at the very row, and resumes with the rows that it had" {
  catalog = Renders.submit([[[1]]], night)
  results =
    tasks.cancel_when(() => workers.wait(Renders, catalog), () => work(:restarting, draw_a_row))

  expect results.map(output_of) == [List.filled(height, u8(1))]
  expect Rows.all() == rows(1, 1, 1000) + rows(2, 1, height) + rows(1, 1001, height)
}

const large = 100_000

// Returns the bytes that are allocated for a chain of two jobs, each with this many checkpoints.
// The steps, the second job's input and the progress are all large.
fn cost_of_checkpoints(kind: Kind, checkpoints: u8) -> Int {
  sofa = Renders.submit([List.filled(2, List.filled(large, u8(0)))], editor)
  sim.bytes_allocated(
    () => tasks.cancel_when(
      () => { expect workers.wait(Renders, sofa).size == 1 },
      () => work(kind, (step, _, progress) => {
        if step.size != large {
          _ = tasks.sleep(forever)
          return none
        }

        var drawn = progress.take() else List.filled(large, u8(0))
        if drawn[0] == checkpoints { return drawn }
        drawn[0] += 1
        progress = drawn
        none
      }),
    )
  )
}

test "two hundred checkpoints that say to carry on don't copy even one picture between them" {
  kind = each(Kind.all)
  is_alone = each(true, false)
  if not is_alone { _ = Renders.submit([[[1]]], night) }
  expect cost_of_checkpoints(kind, 100) - cost_of_checkpoints(kind, 0) < large
}
