#!/bin/sh
# Builds the README's code in a project of its own, which grants the package nothing.
set -e
package=$PWD
project=$(mktemp -d)
trap 'rm -rf "$project"' EXIT

cd "$project"
stet new . tool empty
stet add "$package" local/thinreserve

# Each import starts another program.
for number in 1 2 3; do
  awk -v number=$number '
    /^```/ { is_code = !is_code; next }
    is_code && /^import/ { program++ }
    is_code && program == number' "$package/README.md" > src/main.stet
  stet build src/main.stet -o tmp/example
  tmp/example >> tmp/example.txt
done

diff - tmp/example.txt <<END
#3: predicted 176, reserved 220, 200 of 2768 survived, all copied
the last is 4900
10 steps, 10 objects
#51: predicted 50, reserved 63, 50 of 245050 survived, all copied, cleared 4900 handles
1 record is left, and the screen shares it: true
END
