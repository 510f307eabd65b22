#!/bin/sh
# Builds the README's code in a project of its own, which grants the package nothing, and checks
# that it prints what the README shows.
set -e
package=$PWD
project=$(mktemp -d)
trap 'rm -rf "$project"' EXIT

cd "$project"
stet new . tool empty
stet add "$package" local/thinreserve

# Each import starts another program.
for number in 1 2 3; do
  awk -v number=$number '
    /^```/ { is_code = /^```stet/; next }
    is_code && /^import/ { program++ }
    is_code && program == number' "$package/README.md" > src/main.stet
  stet build src/main.stet -o tmp/example
  tmp/example >> tmp/example.txt
done

awk '/^```/ { is_output = /^```text/; next } is_output' "$package/README.md" |
  diff - tmp/example.txt
