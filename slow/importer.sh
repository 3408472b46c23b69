#!/bin/sh
# Checks that a program that imports this package can be released. Its release proves the package's
# claims again, without proofs/found/ and by a shorter search, so they can pass here and fail there.
# Run this from the project's top after changing a proof. It takes several minutes the first time,
# or with --fresh.
set -eu

package=$(pwd)
program=$(mktemp -d)
trap 'rm -rf "$program"' EXIT
cd "$program"
stet new . tool empty
stet add "$package" local/crosswire

# The README's example.
sed -n '/^```stet$/,/^```$/p' "$package/README.md" | grep -v '^```' > src/main.stet
stet release "$@"
test "$(out/main)" = "row 1, column 5
12 34 56 78"
