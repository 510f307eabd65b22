#!/bin/sh
# Builds the README's code in a project of its own, which grants the package nothing.
set -e
package=$PWD
project=$(mktemp -d)
trap 'rm -rf "$project"' EXIT

cd "$project"
stet new . tool empty
stet add "$package" local/thinreserve

awk '/^```/ { is_code = !is_code; next } is_code' "$package/README.md" > src/main.stet
stet build src/main.stet -o tmp/example
tmp/example > tmp/example.txt
diff - tmp/example.txt <<END
#3: predicted 176, reserved 220, 200 of 2768 survived, all copied
the last is 4900
END
