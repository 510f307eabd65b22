#!/bin/sh
# Compares a stale Ref with a current one to the same object, in a project that imports the package.
# That has to be refused: either the compiler says that they can't be compared, or it panics.
set -e
package=$PWD
project=$(mktemp -d)
trap 'rm -rf "$project"' EXIT

cd "$project"
stet new . tool empty
stet add "$package" local/thinreserve

status=0

# Runs the program on standard input.
expect_refusal() {
  cat > src/main.stet
  if stet run src/main.stet > output.txt 2>&1 ||
    ! grep -Eq 'error: (not-comparable|unmet-trait)|Panic at .*Ref' output.txt; then
    echo "$1 wasn't refused: $(cat output.txt)"
    status=1
  fi
}

# The seventh step collects.
for at_start in 'heap.root(0) == start' 'start == heap.root(0)'; do
  expect_refusal "$at_start" <<END
import local/thinreserve { Collector }

fn main() {
  var heap = Collector.new(1000)
  last = heap.allocate(links: 1, data: 7)
  heap.push_root(last)
  for _ in 1..10 { heap.set_root(0, heap.allocate_from([heap.root(0)], [0; 7])) }
  heap.set_link(last, 0, heap.root(0))

  start = heap.root(0)
  for _ in 0..1000 {
    _ = heap.allocate(links: 0, data: 98)
    heap.set_root(0, heap.link(heap.root(0) else return, 0))
    if $at_start { return }
  }

  Console.print("a ring of 10 objects didn't end in 1000 steps")
}
END
done

exit $status
