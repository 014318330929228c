#!/bin/sh
# People copy `main` from README.md and the examples, so each one that starts threads has to let its
# requester run while the workers compute. This gives each of them jobs that never wait, and that
# end only when the requester says so.
set -eu
mkdir -p tmp/layouts
for source in $(grep -l 'cores\.each' README.md examples/*.stet) test/saving.stet; do
  echo "$source"
  program=tmp/layouts/main.stet
  cat > "$program" <<'PROGRAM'
import cores
import tasks
import upstream/workers

locked port Renders = workers.SharedPool<Int, Int, Int>

fn advance(step: Int, _input: Frozen<Int>?, edit _progress: Int?) -> Int? {
  start = Clock.monotonic()
  while Renders.priority_of([step]) is not none {
    if Clock.monotonic() - start > 30s { panic("a worker kept the requester from running") }
  }

  step
}

fn keep_working() { workers.work(Renders, advance) }

fn ask() {
  catalog = Renders.submit(List.filled_by(100, product => [product]), 0)
  while Renders.waiting_for(catalog)?.count(wait => wait.stage is :running) != 3 {
    _ = tasks.sleep(1ms)
  }

  _ = tasks.sleep(10ms)
  _ = Renders.cancel(catalog)
  tasks.cancel_siblings()
}

PROGRAM
  # Each main keeps its threads, but gets the jobs above and no other ports.
  sed -n '/^fn main/,/^}/p' "$source" |
    sed 's/pictures\.advance/advance/; s/workers\.new(), .* {$/workers.new() {/' >> "$program"
  stet run "$program"
done
