// Drives a Pool by hand, with one worker, and prints each decision. The catalog is under way when
// an editor asks for one sofa, has a change of heart, and asks for another.
import upstream { Pool, Request }
import upstream/pictures { Picture, Progress, Step }

type Renders = Pool<Step, Progress, Picture>

const night = 0
const editor = 10

fn main() {
  var pool = Renders.new(1)
  chains = [1, 2, 3].map(sofa => pictures.chain(sofa, [:cutout, :shadow]))
  catalog = pool.submit(chains, night)
  Console.print("The catalog asks for sofas 1 to 3.")
  work(edit pool, rows: 3)

  green = pool.submit([pictures.chain(2, [:cutout, :recolor(:green)])], editor)
  Console.print("An editor asks for sofa 2 in green. The catalog is waiting for:")
  print_waits(pool, catalog)
  work(edit pool, rows: 2)

  _ = pool.cancel(green)
  red = pool.submit([pictures.chain(3, [:cutout, :recolor(:red), :shadow])], editor)
  Console.print("The editor cancels, and asks for sofa 3 in red. The catalog is waiting for:")
  print_waits(pool, catalog)
  work(edit pool, rows: 21)
  if pool.collect(red) is some([:output(sofa)]) { Console.print("The editor gets:\n{sofa.value}") }

  work(edit pool, rows: 100)
  if pool.collect(catalog) is some(results) {
    made = results.count(chain => chain is :output(_))
    Console.print("The catalog gets {made} pictures, and {pool.job_count()} jobs are left.")
  }
}

// Draws up to a number of rows, and then gives its job back so that the story can go on.
fn work(edit pool: Renders, rows: Int) {
  var rows_left = rows
  while rows_left > 0 {
    var run = pool.start() else return
    Console.print("  > {name(run.step)} runs from row {run.progress?.size else 0}")
    loop {
      rows_left -= 1
      if pictures.advance(run.step, run.input, edit run.progress) is some(picture) {
        pool.finish(run, picture)
        break
      }

      if rows_left == 0 { return pool.give_back(run) }
      match pool.checkpoint(run) {
        :carry_on(same) => run = same
        :yielded | :dropped | :called_off => break
      }
    }
  }
}

fn print_waits(pool: Renders, request: Request) {
  waits = pool.waiting_for(request) else panic("the request is live")
  for wait in waits {
    Console.print("  {name(wait.step)}, {wait.stage} at priority {wait.priority}")
  }
}

fn name(step: Step) -> Text { "sofa {step.product}'s {step.effect}" }
