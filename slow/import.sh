#!/bin/sh
# Adds the package to a new project, runs the README's example there, and proves the claims again.
# An importer doesn't get proofs/found/, so a proof that leans on it would fail only here.
# It takes a minute or two.
set -eu

package=$(cd "$(dirname "$0")/.." && pwd)
project=$(mktemp -d)
trap 'rm -rf "$project"' EXIT
cd "$project"

stet new . tool empty > /dev/null
stet add "$package" local/workgate > added.txt 2>&1 || { cat added.txt; exit 1; }
if grep -i -E 'panic|unproved' added.txt; then
  echo "An importer is warned of panics." >&2
  exit 1
fi

sed -n '/^```stet$/,/^```$/p' "$package/README.md" | grep -v '^```' > src/main.stet
sed -n '/^This prints:$/,/^[^ T]/s/^    //p' "$package/README.md" > expected.txt
test -s expected.txt
stet run > printed.txt
diff expected.txt printed.txt

stet prove deps
