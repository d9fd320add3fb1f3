#!/bin/sh
# Runs and proves the README's example in a new project. An importer proves many of this package's
# claims again, without its saved proofs, so one that only just passes here can fail there.
set -eu
package=$(cd "$(dirname "$0")/.." && pwd)
folder=$(mktemp -d)
trap 'rm -rf "$folder"' EXIT

stet new "$folder/user" tool empty
cd "$folder/user"
stet add "$package" memory/pagereturn
rm -f src/main.tests
sed -n '/^```stet/,/^```$/p' "$package/README.md" | grep -v '^```' > src/main.stet
test "$(stet run src/main.stet)" = "hello
2048000 bytes
0 faults
1 cleared"
stet prove --fresh
