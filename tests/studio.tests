// Helpers that drive a plain Pool of the simulated pictures by hand.
import upstream { ChainResult, Failure, Pool, Run }
import upstream/pictures { Effect, Picture, Progress, Step }
import ./helpers { Outcome }

pub type Studio = Pool<Step, Progress, Picture>
pub type Render = Run<Step, Progress, Picture>

pub const red = Effect.recolor(:red)
pub const blue = Effect.recolor(:blue)

pub fn cutout(product: Int, then: [Effect] = []) -> List<Step> {
  pictures.chain(product, [Effect.cutout] + then)
}

// Starts the next job, which has to be this chain's last, with this many rows drawn.
pub fn start(edit pool: Studio, chain: [Step], rows: Int? = none) -> Render {
  run = pool.start() else panic("no job could start")
  expect run.step == chain.last() and run.progress?.size == rows
  expect run.input == picture_of(chain[..chain.size - 1])
  run
}

pub fn draw_two_rows(edit run: Render) {
  for _ in 0..2 {
    expect pictures.advance(run.step, run.input, edit run.progress) is none
  }
}

pub fn draw_the_rest(step: Step, input: Frozen<Picture>?, take drawn: Progress?) -> Picture {
  var progress = drawn
  loop {
    if pictures.advance(step, input, edit progress) is some(picture) { return picture }
  }
}

pub fn finish(edit pool: Studio, take run: Render) {
  picture = draw_the_rest(run.step, run.input, run.progress)
  pool.finish(run, picture)
}

// Runs the last job of each chain from its beginning. They have to come in this order.
pub fn make(edit pool: Studio, chains: [List<Step>]) {
  for chain in chains {
    run = start(edit pool, chain)
    finish(edit pool, run)
  }
}

pub fn stop_at_checkpoint(edit pool: Studio, take run: Render) -> Outcome {
  match pool.checkpoint(run) {
    :carry_on(_) => panic("the run should have been told to stop")
    :yielded => :yielded
    :dropped => :dropped
    :called_off => :called_off
  }
}

pub fn made(chain: [Step]) -> ChainResult<Step, Picture> {
  :output(picture_of(chain) else panic("the chain is empty"))
}

pub fn failed_cutout(product: Int, error: Str) -> ChainResult<Step, Picture> {
  :failure(Failure { step: Step { product, effect: :cutout }, reason: :error(error) })
}

// A chain's output, worked out without a pool.
fn picture_of(chain: [Step]) -> Frozen<Picture>? {
  var picture: Frozen<Picture>? = none
  for step in chain { picture = Frozen.of(draw_the_rest(step, picture, none)) }
  picture
}
