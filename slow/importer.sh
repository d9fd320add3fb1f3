#!/bin/sh
# Runs and proves the README's examples in a new project. An importer proves many of this package's
# claims again, without its saved proofs, so one that only just passes here can fail there.
set -eu
package=$(cd "$(dirname "$0")/.." && pwd)
folder=$(mktemp -d)
trap 'rm -rf "$folder"' EXIT

stet new "$folder/user" tool empty
cd "$folder/user"
stet add "$package" memory/pagereturn
rm -f src/main.tests

# Takes the example's number, and what it should print.
try_example() {
  awk -v wanted="$1" '/^```$/ { inside = 0 } inside; /^```stet/ { inside = ++seen == wanted }' \
    "$package/README.md" > src/main.stet
  test "$(stet run src/main.stet)" = "$2"
  stet prove --fresh
}

try_example 1 "hello
2048000 bytes
0 faults
1 cleared"
try_example 2 "144 pages
112 dirty
0 copied"
try_example 3 "0 dirty
500 returned"

# The examples don't reach every claim, and an importer may ask for them all.
stet prove deps
