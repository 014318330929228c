#!/bin/sh
# A program that imports the package mustn't have to prove it again for its own types, which is slow
# and may fail. It would have to if a `pub` function here had a `proved require`.
set -eu
package=$PWD
project=$(mktemp -d)
trap 'rm -rf "$project"' EXIT
cd "$project"
stet new . tool empty
stet add "$package" shop/upstream
rm -f src/*.tests
cat > src/main.stet <<'PROGRAM'
import shop/upstream { Pool }

fn main() {
  var pool = Pool<Text, F64, Map<Text, F64>>.new(1)
  request = pool.submit([["cutout"], ["cutout"], ["shadow"]], 4)
  _ = pool.withdraw(request, 2)
  _ = pool.set_priority(request, 5)
  Console.print("priority {pool.priority_of(["cutout"]) else 0}")
  first = pool.start() else return
  pool.fail_try(first, :error("unreadable"))
  second = pool.start() else return
  Console.print("called off {pool.call_off(["cutout"], "too slow")}")
  pool.give_back(second)
  run = pool.start() else return
  :carry_on(same) = pool.checkpoint(run) else return
  pool.finish(same, Map())
  Console.print("took {pool.take_next(request)?.0 else -1}")
  Console.print("outputs {pool.collect(request)?.count(chain => chain is :output(_)) else 0}")
}
PROGRAM
stet prove
test "$(stet run src/main.stet)" = "priority 5
called off true
took 0
outputs 1"
