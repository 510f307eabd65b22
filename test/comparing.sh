#!/bin/sh
# Compares a current Ref with a stale one, or another heap's, in a project that imports the package.
# That has to be refused: either the compiler says that they can't be compared, or it panics.
set -e
package=$PWD
project=$(mktemp -d)
trap 'rm -rf "$project"' EXIT

cd "$project"
stet new . tool empty
stet add "$package" local/thinreserve

status=0
program=src/main.stet

# Runs the program on standard input.
expect_refusal() {
  cat > $program
  if output=$(stet run $program 2>&1) ||
    ! echo "$output" | grep -Eq 'error: (not-comparable|unmet-trait)|Panic at .*Ref'; then
    echo "$1 wasn't refused: $output"
    status=1
  fi
}

# Prints a program that compares a and b, given their type, their values and the comparison.
comparison() {
  cat <<END
import local/thinreserve { Collector, $1 }

data Shown { value: $1 }
type Hidden { value: $1 }
type Case = with_value($1) | without
type Action { run: fn(Int) -> Int }

fn are_equal<T: Equal>(a: T, b: T) -> Bool { a == b }

fn ignore(number: Int, _value: $1) -> Int { number }

fn main() {
  var heap = Collector.new(1000, id: 1), other = Collector.new(1000, id: 2)
  stale = heap.allocate_from([], [111])
  handle = heap.make_handle(stale, :strong, tag: 0)
  heap.collect()
  current = heap.target(handle) else return
  foreign = other.allocate_from([], [111])
  _ = (current, foreign)

  (a, b) = ($2)
  Console.print("{$3}")
}
END
}

# These are the language's ways of comparing. Each has to work on handles, and to refuse these Refs.
while read -r way; do
  comparison Handle 'handle, handle' "$way" > src/main.stet
  [ "$(stet run src/main.stet < /dev/null)" = true ] || { echo "$way failed on handles"; status=1; }
  for pair in 'current, stale' 'stale, current' 'current, foreign' 'foreign, current'; do
    expect_refusal "$way, for $pair," <<END
$(comparison Ref "$pair" "$way")
END
  done
done <<END
a == b
not (a != b)
some(a) == some(b)
(a, 1) == (b, 1)
[a] == [b]
Frozen.of(a) == Frozen.of(b)
Shown { value: a } == Shown { value: b }
Hidden { value: a } == Hidden { value: b }
Case.with_value(a) == Case.with_value(b)
Action { run: ignore(_, a) } == Action { run: ignore(_, b) }
are_equal(a, b)
[a].has(b)
Set.of([a]).has(b)
Map.of_pairs([(a, 1)]).has(b)
END

# The package's own demo and tests can't compare Refs either.
cd "$package"
mkdir -p tmp
program=tmp/comparing.stet
expect_refusal 'a == b, inside the package,' <<END
$(comparison Ref 'current, stale' 'a == b' | sed 's#local/##')
END
rm $program

exit $status
